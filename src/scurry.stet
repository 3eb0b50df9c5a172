// What stops the vole while she scurries. News does too, which is for the app to notice.
import ./den { Cell, Direction }
import ./game { Game }
import ./seeds

// Whether she stops after a step.
pub fn stops(before: Game, after: Game, way: Direction) -> Bool {
  // She stops for just these reasons.
  spec has_reason = not after.allows(:walk(way))
    or (any cache: seeds.Cache { cache.cell == after.vole and after.seeds.left_in(cache) > 0 })
    or (would_move_moss(after) and not would_move_moss(before))
    or (after.vole == den.doorstep and way.down == 0)
    or (after.bear.threatens(den.doorstep) and not before.bear.threatens(den.doorstep))
    or after.body.warmth <= 33
    or after.body.belly <= 99
  claim if before.outcome() is none { result == has_reason }

  is_next_refused(after, way)
    or after.seeds.stocked_cache_at(after.vole) is not none
    or (can_move_moss(after) and not can_move_moss(before))
    or (after.vole == den.doorstep and way is :east | :west)
    or after.is_door_newly_threatened(before)
    or after.body.is_cold()
    or after.body.is_starving()
}

spec fn would_move_moss(game: Game) -> Bool {
  game.allows(:work) and seeds.cache_at(game.vole) is none
}

fn is_next_refused(game: Game, way: Direction) -> Bool {
  var next = game
  next.play(:walk(way)) catch _ { return true }
  false
}

fn can_move_moss(game: Game) -> Bool {
  job = game.job() catch _ { return false }
  job is :move_moss(_)
}

// Whether the next step would bruise her, or leave her too few turns to get off his marks.
pub fn is_unsafe(game: Game, way: Direction) -> Bool {
  game.outcome() is none and is_too_late(game, game.vole.toward(way))
}

// Whether a step onto this cell would leave her no time to get off the marks, even into the nest.
fn is_too_late(game: Game, cell: Cell) -> Bool {
  stir = game.bear.stir else return false
  steps_left = stir.turns_left - 1
  can_get_home = not game.is_door_blocked() and cell.steps_to(den.nest) <= steps_left
  game.bear.threatens(cell)
    and not can_get_home
    and not game.bear.is_safety_within(steps_left, cell)
}
