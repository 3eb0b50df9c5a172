import ./bear
import ./helpers/setups
import ./helpers/turns

test "at each turn of every stir, a step is too late just if no walk could then get her clear" {
  set_time_limit(120s)
  turns_left = each(1..=bear.stir_turns)
  for sleeper in bear.every_stir().filter(it => it.stir?.turns_left == turns_left) {
    for cell in den.cells.filter(cell => sleeper.threatens(cell)) {
      way = Direction.all.first_where(way => den.is_floor(cell.toward(way, -1)))
        else panic("it can't be reached")
      state = setups.standing_with(sleeper, cell.toward(way, -1))
      var next = copy state
      next.play(:walk(way))
      expect is_too_late(state, cell) == (next.body.bruises > 0 or not turns.can_get_clear(next))
    }
  }
}
