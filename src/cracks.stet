// The cracks in the den, what comes in through them, and the moss that stops them up.
import ./comfort { Nuisance }
import ./den { Cell, Direction }
import ./posture { Posture }
import ./weather { Weather }

// A crack in a wall lets in a draft. One with no wall is in the roof, and drips on its cell.
pub table Crack | cell: Cell                   | wall: Direction? {
  north_west    | Cell { column: 9, row: 0 }   | :north
  north_east    | Cell { column: 20, row: 0 }  | :north
  east          | Cell { column: 27, row: 6 }  | :east
  south_east    | Cell { column: 18, row: 17 } | :south
  south_west    | Cell { column: 9, row: 17 }  | :south
  west          | Cell { column: 0, row: 7 }   | :west
  roof_west     | Cell { column: 10, row: 9 }  | none
  roof_east     | Cell { column: 19, row: 8 }  | none
}

// The plan numbers the cracks from 1.
pub fn Crack.number(self) -> Int { Int(self) + 1 }

// Returns the crack that a vole can reach. The roof is too high unless she's standing on the bear.
pub fn within_reach(from: Cell, lying: Posture) -> Crack? {
  Crack.all.first_where(
    crack => from.distance(crack.cell) <= 1 and (crack.wall is not none or lying.covers(from))
  )
}

const draft_length = 6
const windward_draft_length = 7
const drip_strength = 6
const thaw_drip_strength = 12

// Returns what comes in while the crack is open.
pub fn Crack.nuisances(self, outside: Weather) -> List<Nuisance> {
  wall =
    @wall else return drip(@cell, if outside is :thaw { thaw_drip_strength } else { drip_strength })
  draft(@cell, wall, if outside.wind == wall { windward_draft_length } else { draft_length })
}

// A draft spreads and weakens as it blows away from the wall.
fn draft(mouth: Cell, wall: Direction, length: Int) -> List<Nuisance> {
  var found = List<Nuisance>()
  for depth in 1..=length {
    middle = mouth.toward(wall, -depth)
    spread = min(depth / 2, 2)
    for aside in -spread..=spread {
      cell = Cell {
        column: middle.column + wall.down * aside,
        row: middle.row + wall.across * aside,
      }

      found.push(Nuisance { kind: :draft, cell, strength: length + 1 - depth })
    }
  }

  found
}

// A drip splashes the four cells around it.
fn drip(cell: Cell, strength: Int) -> List<Nuisance> {
  splashes = Direction.all.map(way => Nuisance {
    kind: :drip,
    cell: cell.toward(way),
    strength: strength / 3,
  })

  [Nuisance { kind: :drip, cell, strength }] + splashes
}

pub type Moss { plugs: [Bool; 8], pub readonly is_carried: Bool }
  // There are always five tufts, so at least three cracks are open.
  claim @plugs.count(is_plugged => is_plugged) + (if @is_carried { 1 } else { 0 }) == 5

pub fn Moss.new() -> Moss {
  Moss { plugs: [false, true, true, false, true, true, true, false], is_carried: false }
}

pub fn Moss.plugs_up(self, crack: Crack) -> Bool { @plugs[Int(crack)] }

pub fn Moss.open_cracks(self) -> List<Crack> { Crack.all.filter(crack => not @plugs_up(crack)) }

// Returns the drafts and drips that come through the open cracks.
pub fn Moss.lets_in(self, outside: Weather) -> List<Nuisance> {
  @open_cracks().flat_map(crack => crack.nuisances(outside))
}

// She can pull a tuft out if she has none, and push one in if she has.
pub fn Moss.can_move(self, crack: Crack) -> Bool { @plugs_up(crack) != @is_carried }

// Moves a tuft from the crack to the vole, or from the vole to the crack.
pub fn Moss.move(edit self, crack: Crack) {
  require @can_move(crack)

  swap(edit @plugs[Int(crack)], edit @is_carried)
}
