// Games for tests to start from, which would take long to reach by playing.
import ../bear { Bear }
import ../body { Body }
import ../comfort
import ../cracks { Crack, Moss }
import ../den { Cell }
import ../game { Game, add_itch, arranged }
import ../seeds { Cache, Seeds }
import ../weather { Weather, Winter }
import ./situations

// Returns a new game in which she's in the nest and he's like this.
pub fn at_home_with(sleeper: Bear) -> Game { arranged(Game.new(1), bear: sleeper) }

pub fn standing_with(sleeper: Bear, vole: Cell) -> Game {
  arranged(Game.new(1), vole: vole, bear: sleeper)
}

// Returns a new game in which she has eaten every seed in the nest.
pub fn with_empty_nest() -> Game {
  var left = Seeds.new()
  while left.pantry > 0 { left.eat_from_pantry() }
  arranged(Game.new(1), seeds: left)
}

// Returns a new game in which she has dug one seed.
pub fn having_dug(cache: Cache) -> Game {
  var left = Seeds.new()
  left.dig(cache)
  arranged(Game.new(1), seeds: left)
}

// Returns a new game that's at the first turn of a week with this weather.
pub fn in_week_of(outside: Weather) -> Game {
  start = Game.new(1)
  week = start.winter.by_week.find(outside) else panic("every winter has {outside.title}")
  arranged(start, turn: week * weather.turns_per_week)
}

// Returns the first winter whose second week has this weather.
pub fn before_week_of(outside: Weather) -> Game {
  var seed: u32 = 0
  while Winter.new(seed).by_week[1] != outside { seed += 1 }
  Game.new(seed)
}

// Returns a game in which she's freezing, on the last turn before a north wind.
pub fn as_the_week_ends(sleeper: Bear, vole: Cell) -> Game {
  arranged(
    before_week_of(:north_wind),
    turn: 99,
    vole: vole,
    body: Body { warmth: 20 },
    bear: sleeper,
  )
}

// Returns moss that leaves just these cracks open.
pub fn moss_leaving(open: [Crack]) -> Moss {
  var moss = Moss.new()
  while Crack.all.first_where(it => moss.plugs_up(it) == open.has(it) and moss.can_move(it))
      is some(crack) {
    moss.move(crack)
  }

  moss
}

pub type Itch {
  column: Int where 1 <= it <= 26,
  row: Int where 5 <= it <= 16,
  strength: Int where 1 <= it <= 12,
}

pub fn add_itches(edit state: Game, itches: [Itch]) {
  for itch in itches {
    add_itch(edit state, Cell { column: itch.column, row: itch.row }, itch.strength)
  }
}

pub type AnyState {
  winter: u32,
  week: Int where 0 <= it <= 9,
  sleeper: u16,
  is_still: Bool,
  opening: Int where 0 <= it <= 125,
  itches: List<Itch>,
  nips: Int where 0 <= it <= 12,
}

// Returns a game at the start of some week, with him, the moss and his itches in any state at all.
pub fn in_any_state(chosen: AnyState) -> Game {
  sleepers = if chosen.is_still {
    situations.fitting_postures().map(lying => Bear.new(lying))
  } else {
    bear.every_stir()
  }

  var sleeper = sleepers[Int(chosen.sleeper) % sleepers.size]
  if sleeper.covers(den.doorstep) {
    for _ in 0..chosen.nips { sleeper.nip() }
  }

  var state = arranged(
    Game.new(chosen.winter),
    turn: chosen.week * 100,
    bear: sleeper,
    moss: moss_leaving(situations.openings()[chosen.opening]),
  )
  add_itches(edit state, chosen.itches)
  state
}

// Returns each way that he can be at rest in this weather, with her at a crack that she can work,
// having just left an itch this strong where she stands.
pub fn itching_at_a_crack(outside: Weather, strength: comfort.Strength) -> List<(Game, Crack)> {
  var found = List<(Game, Crack)>()
  start = in_week_of(outside)
  for from in situations.resting_situations(outside).keys() {
    for crack in from.workable() {
      for vole in den.cells.filter(cell => cell.distance(crack.cell) <= 1) {
        if from.lying.part_at(vole) is none | some(:back) { continue }
        var state =
          arranged(start, vole: vole, bear: Bear.new(from.lying), moss: moss_leaving(from.open))
        add_itch(edit state, vole, strength)
        found.push((state, crack))
      }
    }
  }

  found
}
