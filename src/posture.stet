// The ways that the bear can lie, which cells each one covers, and which are a single move apart.
import ./den { Cell, Direction }

pub type Part = back | belly | leg | paw | tail | ear | brow | eye | muzzle | nose

pub type Pose = sprawled | paws_south | paws_north | curled

pub type Offset = Int where -1 <= it <= 1

// `across` and `down` count his shuffles east and south from the hollow in the middle of the den.
pub data Posture { pose: Pose, faces_east: Bool = false, across: Offset = 0, down: Offset = 0 }

// How he lay down in the autumn.
pub const first = Posture { pose: :sprawled }

const shape_columns = 22
const shape_rows = 12
const cells_per_shuffle = 2

// One shape for each Pose, in its order, with the head to the west. `part_for` reads the letters.
const shapes: [[Str; 12]; 4] = [
  [
    "..ppp............ppp..",
    "..pplll.........llpp..",
    "...lllllbbbbbbbllll...",
    "ee...eebbbbbbbbbbbbb..",
    "ehhhhhebbuuuuuuubbbbb.",
    "hhhhhhhbuuuuuuuuubbbbt",
    "hyhhhyhbuuuuuuuuubbbbt",
    "hhmnmhhbbuuuuuuubbbbb.",
    ".hmmmhbbbbbbbbbbbbbb..",
    "...lllllbbbbbbbllll...",
    "..pplll.........llpp..",
    "..ppp............ppp..",
  ],
  [
    ".........bbbbbbbb.....",
    ".ee...eebbbbbbbbbbb...",
    ".ehhhhhebbbbbbbbbbbb..",
    ".hhhhhhhbbbbbbbbbbbbb.",
    ".hyhhhyhbbbbbbbbbbbbbt",
    ".hhmnmhhbbbbbbbbbbbbbt",
    "..hmmmhbbbuuuuubbbbbb.",
    "...bbbbbbuuuuuuubbbbb.",
    "...lllllluuuuuuulllll.",
    "..lllllll.uuuu.llllll.",
    ".pplll.ll.....lll.lll.",
    ".ppp..ppp....ppp..ppp.",
  ],
  [
    ".ppp..ppp....ppp..ppp.",
    ".pplll.ll.....lll.lll.",
    "..lllllll.uuuu.llllll.",
    "....llllluuuuuuulllll.",
    ".ee...eebuuuuuuubbbbb.",
    ".ehhhhhebbuuuuubbbbbb.",
    ".hhhhhhhbbbbbbbbbbbbbt",
    ".hyhhhyhbbbbbbbbbbbbbt",
    ".hhmnmhhbbbbbbbbbbbbb.",
    "..hmmmhbbbbbbbbbbbbb..",
    ".....bbbbbbbbbbbbbb...",
    ".........bbbbbbbb.....",
  ],
  [
    "........bbbbbbb.......",
    ".....bbbbbbbbbbbb.....",
    "...bbbbbbbbbbbbbbbb...",
    "..eebbbeebbbbbbbbbbb..",
    "..ehhhhhebbbbbbbbbbb..",
    "..hhhhhhhbbbbbbbbbbbb.",
    "..hyhhhyhbuuubbbbbbbb.",
    "..hhmnmhhuuuullbbbbbb.",
    "...hmmmhlluullllbbbbt.",
    "...pplllllpplllllbbtt.",
    "....ppllllpplllllbb...",
    ".......bbbbbbbbb......",
  ],
]

table part_for(letter: u8) -> Part? {
  'b'  => :back
  'u'  => :belly
  'l'  => :leg
  'p'  => :paw
  't'  => :tail
  'e'  => :ear
  'h'  => :brow
  'y'  => :eye
  'm'  => :muzzle
  'n'  => :nose
  else => none
}

// Returns the part of him that lies on a cell, if any does.
pub fn Posture.part_at(self, cell: Cell) -> Part? {
  left = (den.columns - shape_columns) / 2 + @across * cells_per_shuffle
  top = (den.rows - shape_rows) / 2 + @down * cells_per_shuffle
  if not (left <= cell.column < left + shape_columns and top <= cell.row < top + shape_rows) {
    return none
  }

  from_head = if @faces_east { left + shape_columns - 1 - cell.column } else { cell.column - left }
  part_for(shapes[Int(@pose)][cell.row - top][from_head])
}

pub fn Posture.covers(self, cell: Cell) -> Bool { @part_at(cell) is not none }

pub fn Posture.fits(self) -> Bool {
  claim result == every cell: Cell {
    if @covers(cell) { den.is_floor(cell) }
  }

  prove every cell: Cell {
    if @covers(cell) { den.is_floor(cell) or den.walls.has(cell) }
  } by {
    den.walls_are_complete(cell)
  }

  den.walls.all(wall => not @covers(wall))
}

// Returns the postures that are one move away, whether or not they fit. He can shuffle or roll, and
// he can turn around only while he's curled up.
pub fn Posture.neighbors(self) -> List<Posture> {
  claim every other: Posture { result.has(other) == is_one_move(self, other) }
  claim every later in 0..result.size {
    every earlier in 0..later {
      tie_rank(self, result[earlier]) <= tie_rank(self, result[later])
    }
  }

  var found = Direction.all.filter_map(direction => @shuffled(direction))
  for pose in rolls_from(@pose) { found.push(Posture { ..self, pose }) }
  if @pose is :curled { found.push(Posture { ..self, faces_east: not @faces_east }) }
  found
}

// A move is a shuffle, a roll onto or off his side, or a turn while he's curled, and never two of
// those at once.
pub spec fn is_one_move(from: Posture, to: Posture) -> Bool {
  shuffles = (to.across - from.across).abs() + (to.down - from.down).abs()
  if to.pose != from.pose {
    shuffles == 0 and to.faces_east == from.faces_east and is_on_side(to) != is_on_side(from)
  } else if to.faces_east != from.faces_east {
    shuffles == 0 and from.pose is :curled
  } else {
    shuffles == 1
  }
}

// Of two moves that are as good as each other, he takes the one with the lower rank.
pub spec fn tie_rank(from: Posture, to: Posture) -> Int {
  if to.down < from.down { return 0 }
  if to.across > from.across { return 1 }
  if to.down > from.down { return 2 }
  if to.across < from.across { return 3 }
  if to.pose != from.pose { 4 } else { 5 }
}

spec fn is_on_side(lying: Posture) -> Bool { lying.pose is :paws_south | :paws_north }

fn Posture.shuffled(self, direction: Direction) -> Posture? {
  across = try Offset.of(@across + direction.across)
  down = try Offset.of(@down + direction.down)
  Posture { ..self, across, down }
}

table rolls_from(pose: Pose) -> [Pose; 2] {
  :sprawled or :curled       => [:paws_south, :paws_north]
  :paws_south or :paws_north => [:sprawled, :curled]
}
