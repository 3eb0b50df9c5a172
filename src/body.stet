// The vole's warmth, hunger and bruises.
import ./comfort { Nuisance }
import ./den { Cell }
import ./posture { Posture }

pub const max_warmth = 100
pub const max_belly = 300
pub const fatal_bruises = 3

const seed_worth = 45
const hunger_awake = 3
const hunger_asleep = 1

pub type Warmth = Int where 0 <= it <= max_warmth
pub type Belly = Int where 0 <= it <= max_belly
pub type Bruises = Int where 0 <= it <= fatal_bruises

pub data Body { warmth: Warmth = max_warmth, belly: Belly = max_belly, bruises: Bruises = 0 }

pub fn Body.is_cold(self) -> Bool { @warmth * 3 < max_warmth }

pub fn Body.is_starving(self) -> Bool { @belly * 3 < max_belly }

pub fn Body.warm_by(edit self, change: Int) { @warmth = (@warmth + change).clamp(0, max_warmth) }

pub fn Body.grow_hungry(edit self, is_asleep: Bool) {
  @belly = max(@belly - (if is_asleep { hunger_asleep } else { hunger_awake }), 0)
}

pub fn Body.has_room_for_seed(self) -> Bool { @belly + seed_worth <= max_belly }

pub fn Body.eat_seed(edit self) {
  require @has_room_for_seed()

  @belly += seed_worth
}

// The heat that he gives at each distance, where 0 is on top of him.
const heat_by_distance = [11, 6, 3, 1]
const den_chill = 5
const nest_chill = 1

// Returns how much warmth she gains in a turn on this cell, which is negative if she loses it.
pub fn warming(cell: Cell, lying: Posture, nuisances: [Nuisance]) -> Int {
  claim if result >= 0 { is_near(cell, lying) }

  // The nest slows the cold, whatever blows in.
  claim if cell == den.nest { result >= -1 }

  heat(cell, lying) - chill(cell, nuisances)
}

pub spec fn is_near(cell: Cell, lying: Posture) -> Bool {
  any fur: Cell {
    lying.covers(fur) and -3 <= fur.column - cell.column <= 3 and -3 <= fur.row - cell.row <= 3
  }
}

fn heat(cell: Cell, lying: Posture) -> Int {
  claim result == 0 or (result > 0 and is_near(cell, lying))

  for distance, given in heat_by_distance {
    for row in cell.row - distance..=cell.row + distance {
      for column in cell.column - distance..=cell.column + distance {
        if lying.covers(Cell { column, row }) { return given }
      }
    }
  }

  0
}

fn chill(cell: Cell, nuisances: [Nuisance]) -> Int {
  claim result > 0

  if cell == den.nest { return nest_chill }
  var total = den_chill
  for nuisance in nuisances {
    if nuisance.cell == cell and nuisance.kind is :draft | :drip {
      total += nuisance.strength.ceil_div(2)
    }
  }

  total
}
