// Ways to play on from a game, to see what would come of it.
import ../den { Direction }
import ../game { Action, Game }

// Returns the game after one more turn, or none if the action is refused.
pub fn after(state: Game, action: Action) -> Game? {
  var next = state
  next.play(action) catch _ { return none }
  next
}

// Whether some way of walking gets her through his stir unhurt. However cold or hungry
// she is, only the time that it takes counts.
pub fn can_get_clear(state: Game) -> Bool {
  if not state.bear.threatens(state.vole) { return true }
  Direction.all.any(way => {
    var next = game.refreshed(state)
    next.play(:walk(way)) catch _ { return false }
    next.body.bruises == 0 and can_get_clear(next)
  })
}
