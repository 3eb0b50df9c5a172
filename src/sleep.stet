// What wakes the vole while she sleeps in the nest.
import ./den
import ./game { Game }

pub type Alarm = game_over | door | cold | last_seed | hunger | new_week

// Returns what wakes her after a turn of sleep, if anything does.
pub fn alarm(before: Game, after: Game) -> Alarm? {
  // She's woken if there's any reason to be, and the reason that's given is true.
  claim match result {
    some(reason) => is_true(reason, before, after)
    none => every reason: Alarm { not is_true(reason, before, after) }
  }

  if after.outcome() is not none { return :game_over }
  if after.is_door_threatened() { return :door }
  if after.body.is_cold() { return :cold }
  if after.seeds.pantry == 0 and before.seeds.pantry > 0 { return :last_seed }
  if after.body.is_starving() { return :hunger }
  if after.has_week_turned(before) { :new_week } else { none }
}

// Whether a danger began during this turn of sleep, with the winter still going on.
pub fn is_startling(before: Game, after: Game) -> Bool {
  after.outcome() is none
    and (after.is_door_newly_threatened(before)
      or (after.body.is_cold() and not before.body.is_cold())
      or (after.body.is_starving() and not before.body.is_starving()))
}

spec fn is_true(reason: Alarm, before: Game, after: Game) -> Bool {
  match reason {
    :game_over => after.outcome() is not none
    :door => after.bear.threatens(den.doorstep)
    :cold => after.body.warmth <= 33
    :last_seed => before.seeds.pantry > 0 and after.seeds.pantry == 0
    :hunger => after.body.belly <= 99
    :new_week => before.turn / 100 != after.turn / 100
  }
}
