// What stops the vole while she scurries. News does too, which is for the app to notice.
import ./cracks
import ./den { Direction }
import ./game { Game }
import ./seeds

// Whether she stops after this step.
pub fn stops(before: Game, after: Game, way: Direction) -> Bool {
  is_next_refused(after, way)
    or (seeds.cache_at(after.vole) is some(cache) and after.seeds.left_in(cache) > 0)
    or (can_move_moss(after) and not can_move_moss(before))
    or (after.vole == den.doorstep and way is :east | :west)
    or after.body.is_cold()
    or after.body.is_starving()
}

fn is_next_refused(game: Game, way: Direction) -> Bool {
  var next = game
  next.play(:walk(way)) catch _ { return true }
  false
}

fn can_move_moss(game: Game) -> Bool {
  cracks.within_reach(game.vole, game.bear.posture) is some(crack) and game.moss.can_move(crack)
}
