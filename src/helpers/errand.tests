// A search for a way to take a real vole on an errand, with moss as her only tool. It can change a
// game only by playing it, so she walks, leaves footsteps, gets cold and hungry, and has to keep
// out of his way.
import ./situations { Moves, Situation }
import ../cracks { Crack }
import ../den { Cell }
import ../game { Action, Game }
import ./robot
import ../seeds { Cache }
import ../weather { Weather }

pub type Errand = dig(Cache) | go_home

pub fn all() -> List<Errand> { Cache.all.map(cache => Errand.dig(cache)) + [Errand.go_home] }

// Returns the cell that he has to be coaxed off.
pub fn Errand.cell(self) -> Cell {
  match self {
    :dig(cache) => cache.cell
    :go_home => den.doorstep
  }
}

fn Errand.last_action(self) -> Action {
  match self {
    :dig(_) => :work
    :go_home => :walk(:south)
  }
}

// Takes a turn, and returns whether she's still alive and unhurt.
fn survives(edit state: Game, action: Action) -> Bool {
  state.play(action) catch _ { return false }
  state.outcome() is none and state.body.bruises == 0
}

// Waits on a cell, or walks toward it, unless she has to dodge.
fn approach(state: Game, cell: Cell) -> Action {
  robot.with_care(state, if state.vole == cell { :wait } else { robot.walk_to(state, cell) })
}

fn after_reaching(start: Game, crack: Crack) -> Game? {
  var state = start
  while cracks.within_reach(state.vole, state.bear.posture) != crack {
    if state.vole == crack.cell or not survives(edit state, approach(state, crack.cell)) {
      return none
    }
  }

  state
}

// She can work a crack as soon as she gets there, or once he lies still.
fn after_working(start: Game, crack: Crack) -> List<Game> {
  var found = List<Game>(), state = after_reaching(start, crack) else return []
  for waits in [false, true] {
    if waits and state.bear.stir is none { break }
    while waits and state.bear.stir is not none {
      if not survives(edit state, approach(state, state.vole)) { return found }
    }

    var worked = state
    if survives(edit worked, :work) { found.push(worked) }
  }

  found
}

// An itch from a footstep is gone after this many turns, and then he has no more reason to move.
const patience = 3

// Walks to the errand's cell, waits there for as long as he goes on shifting, and does the job.
fn after_finishing(start: Game, errand: Errand) -> Game? {
  var state = start, still_turns = 0
  while state.vole != errand.cell() or state.bear.covers(errand.cell()) {
    still_turns = if state.vole == errand.cell() and state.bear.stir is none {
      still_turns + 1
    } else {
      0
    }

    if still_turns > patience or not survives(edit state, approach(state, errand.cell())) {
      return none
    }
  }

  if survives(edit state, errand.last_action()) { state } else { none }
}

// `needed` only tells the search what to try first.
pub type Search { errand: Errand, outside: Weather, needed: Map<Situation, Int> }

pub fn Search.new(errand: Errand, outside: Weather) -> Search {
  Search { errand, outside, needed: Moves.new(outside).needed_to_clear([errand.cell()]) }
}

const turns_per_move = 25

fn Search.moves_left(self, state: Game) -> Int {
  @needed.get(robot.situation(state).settled(@outside)) else panic("moss alone can't do it")
}

// Returns the game just after she has done the errand, or none if no way was found.
pub fn Search.run(self, start: Game) -> Game? {
  var untried: List<(Game, Int)> = [(start, @moves_left(start))]
  var soonest = Map<(Situation, Crack), Int>()
  while untried.find_min_by(((state, left)) => state.turn + left * turns_per_move) is some(best) {
    (state, left) = untried.swap_remove(best)
    is_worth_trying = left == 0 or not state.bear.covers(@errand.cell())
    if is_worth_trying and after_finishing(state, @errand) is some(done) { return done }
    for crack in Crack.all.filter(it => state.moss.can_move(it)) {
      for next in after_working(state, crack) {
        key = (robot.situation(next), crack)
        if soonest.get(key) is some(turn) and turn <= next.turn { continue }
        soonest[key] = next.turn
        untried.push((next, @moves_left(next)))
      }
    }
  }

  none
}
