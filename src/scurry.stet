// Everything that stops the vole while she scurries.
import ./den { Cell, Direction }
import ./events
import ./game { Game }
import ./seeds

pub type Stop = refusal | news | cache | moss | doorstep | door | cold | hunger | marks

// Only the marks keep her from trying a step. If her first is refused, she's told why as usual.
pub fn stop_before_step(game: Game, way: Direction) -> Stop? {
  if game.outcome() is none and is_too_late(game, game.vole.toward(way)) { :marks } else { none }
}

// Returns why she stops after trying a step, or none if she goes on.
pub fn stop_after_step(before: Game, after: Game, way: Direction) -> Stop? {
  // Apart from the marks, she stops for just these reasons.
  spec has_reason = not after.allows(:walk(way))
    or is_news(before, after)
    or (any cache: seeds.Cache { cache.cell == after.vole and after.seeds.left_in(cache) > 0 })
    or (would_move_moss(after) and not would_move_moss(before))
    or (after.vole == den.doorstep and way.down == 0)
    or (after.bear.threatens(den.doorstep) and not before.bear.threatens(den.doorstep))
    or after.body.warmth <= 33
    or after.body.belly <= 99
  claim if before.outcome() is none { (result is some(stop) and stop is not :marks) == has_reason }

  // A step that was refused has changed nothing, so this stops her then too.
  if after.outcome() is not none or after.obstacle(way) is not none { return :refusal }
  if not events.between(before, after).is_empty() { return :news }
  if after.seeds.stocked_cache_at(after.vole) is not none { return :cache }
  if can_move_moss(after) and not can_move_moss(before) { return :moss }
  if after.vole == den.doorstep and way is :east | :west { return :doorstep }
  if after.is_door_newly_threatened(before) { return :door }
  if after.body.is_cold() { return :cold }
  if after.body.is_starving() { return :hunger }

  // The marks come last, since she's told of them only if nothing else stops her.
  stop_before_step(after, way)
}

fn can_move_moss(game: Game) -> Bool {
  job = game.job() catch _ { return false }
  job is :move_moss(_)
}

// Whether a step onto this cell would bruise her, or leave her no time to get off the marks, even
// into the nest.
fn is_too_late(game: Game, cell: Cell) -> Bool {
  stir = game.bear.stir else return false

  // The step onto the cell uses up one of the turns before he moves.
  steps_left = stir.turns_left - 1
  can_get_home = not game.is_door_blocked() and cell.steps_to(den.nest) <= steps_left
  game.bear.threatens(cell)
    and not can_get_home
    and not game.bear.is_safety_within(steps_left, cell)
}

spec fn would_move_moss(game: Game) -> Bool {
  game.allows(:work) and seeds.cache_at(game.vole) is none
}

spec fn is_news(before: Game, after: Game) -> Bool {
  before.body.bruises < after.body.bruises
    or before.moss.is_carried != after.moss.is_carried
    or (before.seeds.cheeks > 0 and after.vole == den.nest)
    or before.winter.on_turn(before.turn) != after.winter.on_turn(after.turn)
    or any cache: seeds.Cache {
      left = after.seeds.left_in(cache)
      left != before.seeds.left_in(cache)
        or (left > 0 and before.bear.covers(cache.cell) and not after.bear.covers(cache.cell))
    }
}
