// Ways to play on from a game, to see what would come of it.
import ../body { Body }
import ../cracks { Crack }
import ../den { Direction }
import ../game { Action, Game, arranged }

// Returns the game after one more turn, or none if the action is refused.
pub fn after(state: Game, action: Action) -> Game? {
  var next = state
  next.play(action) catch _ { return none }
  next
}

// Whether some way of walking gets her through his stir unhurt. However cold or hungry
// she is, only the time that it takes counts.
pub fn can_get_clear(state: Game) -> Bool {
  if not state.bear.threatens(state.vole) { return true }
  Direction.all.any(way => {
    var next = arranged(state, body: Body {})
    next.play(:walk(way)) catch _ { return false }
    next.body.bruises == 0 and can_get_clear(next)
  })
}

// Takes a real turn, but first puts back the calendar and her body, so that the weather holds and
// she stays alive.
fn play_in_fixed_week(edit state: Game, action: Action) {
  state = arranged(state, turn: state.turn / 100 * 100, body: Body {})
  state.play(action)
}

// She only waits, until he has lain still for longer than any itch lasts. Returns his moves.
pub fn wait_until_he_rests(edit state: Game) -> Int {
  var moves = 0, still_turns = 0
  while still_turns < 15 {
    before = state.bear
    play_in_fixed_week(edit state, :wait)
    if state.bear.posture != before.posture { moves += 1 }
    still_turns = if state.bear == before { still_turns + 1 } else { 0 }
  }

  moves
}

// Moves the moss in a real turn, by putting her at the crack just for that turn. Returns false if
// she couldn't reach it from anywhere, as happens to one in the roof when he isn't under it.
pub fn work_at(edit state: Game, crack: Crack) -> Bool {
  beside = den.cells.first_where(
    cell => den.is_floor(cell) and cracks.within_reach(cell, state.bear.posture) == crack
  ) else return false
  var worked = arranged(state, vole: beside)
  play_in_fixed_week(edit worked, :work)
  state = arranged(worked, vole: state.vole)
  true
}

// Waits through the last turn of the week.
pub fn see_new_week(edit state: Game) {
  state = arranged(state, turn: state.turn / 100 * 100 + 99, body: Body {})
  state.play(:wait)
}
