// The ways that the bear can lie, which cells each one covers, and which are a single move apart.
import ./den { Cell, Direction }

pub type Part = back | belly | leg | paw | tail | ear | brow | eye | muzzle | nose

pub type Pose = sprawled | paws_south | paws_north | curled

pub type Offset = Int where -1 <= it <= 1

// `across` and `down` count his shuffles east and south from the hollow in the middle of the den.
pub data Posture { pose: Pose, faces_east: Bool = false, across: Offset = 0, down: Offset = 0 }

// How he lay down in the autumn.
pub const first = Posture { pose: :sprawled }

const shape_columns = 22
const shape_rows = 12
const cells_per_shuffle = 2

// One shape for each Pose, in its order, with the head to the west. `part_for` reads the letters.
const shapes: [[Str; 12]; 4] = [
  [
    "..ppp............ppp..",
    "..pplll.........llpp..",
    "...lllllbbbbbbbllll...",
    "ee...eebbbbbbbbbbbbb..",
    "ehhhhhebbuuuuuuubbbbb.",
    "hhhhhhhbuuuuuuuuubbbbt",
    "hyhhhyhbuuuuuuuuubbbbt",
    "hhmnmhhbbuuuuuuubbbbb.",
    ".hmmmhbbbbbbbbbbbbbb..",
    "...lllllbbbbbbbllll...",
    "..pplll.........llpp..",
    "..ppp............ppp..",
  ],
  [
    ".........bbbbbbbb.....",
    ".ee...eebbbbbbbbbbb...",
    ".ehhhhhebbbbbbbbbbbb..",
    ".hhhhhhhbbbbbbbbbbbbb.",
    ".hyhhhyhbbbbbbbbbbbbbt",
    ".hhmnmhhbbbbbbbbbbbbbt",
    "..hmmmhbbbuuuuubbbbbb.",
    "...bbbbbbuuuuuuubbbbb.",
    "...lllllluuuuuuulllll.",
    "..lllllll.uuuu.llllll.",
    ".pplll.ll.....lll.lll.",
    ".ppp..ppp....ppp..ppp.",
  ],
  [
    ".ppp..ppp....ppp..ppp.",
    ".pplll.ll.....lll.lll.",
    "..lllllll.uuuu.llllll.",
    "....llllluuuuuuulllll.",
    ".ee...eebuuuuuuubbbbb.",
    ".ehhhhhebbuuuuubbbbbb.",
    ".hhhhhhhbbbbbbbbbbbbbt",
    ".hyhhhyhbbbbbbbbbbbbbt",
    ".hhmnmhhbbbbbbbbbbbbb.",
    "..hmmmhbbbbbbbbbbbbb..",
    ".....bbbbbbbbbbbbbb...",
    ".........bbbbbbbb.....",
  ],
  [
    "........bbbbbbb.......",
    ".....bbbbbbbbbbbb.....",
    "...bbbbbbbbbbbbbbbb...",
    "..eebbbeebbbbbbbbbbb..",
    "..ehhhhhebbbbbbbbbbb..",
    "..hhhhhhhbbbbbbbbbbbb.",
    "..hyhhhyhbuuubbbbbbbb.",
    "..hhmnmhhuuuullbbbbbb.",
    "...hmmmhlluullllbbbbt.",
    "...pplllllpplllllbbtt.",
    "....ppllllpplllllbb...",
    ".......bbbbbbbbb......",
  ],
]

table part_for(letter: u8) -> Part? {
  'b'  => :back
  'u'  => :belly
  'l'  => :leg
  'p'  => :paw
  't'  => :tail
  'e'  => :ear
  'h'  => :brow
  'y'  => :eye
  'm'  => :muzzle
  'n'  => :nose
  else => none
}

// Returns the part of him that lies on a cell, if any does.
pub fn Posture.part_at(self, cell: Cell) -> Part? {
  left = (den.columns - shape_columns) / 2 + @across * cells_per_shuffle
  top = (den.rows - shape_rows) / 2 + @down * cells_per_shuffle
  if not (left <= cell.column < left + shape_columns and top <= cell.row < top + shape_rows) {
    return none
  }

  from_head = if @faces_east { left + shape_columns - 1 - cell.column } else { cell.column - left }
  part_for(shapes[Int(@pose)][cell.row - top][from_head])
}

pub fn Posture.covers(self, cell: Cell) -> Bool { @part_at(cell) is not none }

pub fn Posture.fits(self) -> Bool { den.walls.all(wall => not @covers(wall)) }

// Returns the postures that are one move away, whether or not they fit. He can shuffle or roll, and
// he can turn around only while he's curled up.
pub fn Posture.neighbors(self) -> List<Posture> {
  var found = Direction.all.filter_map(direction => @shuffled(direction))
  for pose in rolls_from(@pose) { found.push(Posture { ..self, pose }) }
  if @pose is :curled { found.push(Posture { ..self, faces_east: not @faces_east }) }
  found
}

fn Posture.shuffled(self, direction: Direction) -> Posture? {
  across = try Offset.of(@across + direction.across)
  down = try Offset.of(@down + direction.down)
  Posture { ..self, across, down }
}

table rolls_from(pose: Pose) -> [Pose; 2] {
  :sprawled or :curled       => [:paws_south, :paws_north]
  :paws_south or :paws_north => [:sprawled, :curled]
}
