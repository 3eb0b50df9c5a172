import ./helpers/setups { AnyState }
import ./helpers/turns
import ./posture

fn settled(state: Game) -> Outlook {
  var ahead = Outlook.of(state)
  ahead.settle()
  ahead
}

fn check_against_waiting(start: Game) {
  var state = start
  moves = turns.wait_until_he_rests(edit state)
  expect settled(start) == Outlook { ..Outlook.of(state), moves }
}

test "he's at rest as the winter begins" { expect settled(Game.new(1)) == Outlook.of(Game.new(1)) }

test "he comes to rest where waiting would leave him, after as many moves" (chosen: AnyState) {
  check_against_waiting(setups.in_any_state(chosen))
}

test "any stir finishes, and counts as a move" {
  for sleeper in bear.every_stir() {
    check_against_waiting(setups.at_home_with(sleeper))
    expect settled(setups.at_home_with(sleeper)).moves >= 1
  }
}

test "his soreness counts until he's clear of the doorstep" {
  for sleeper in bear.every_way_across_the_door() {
    var state = setups.at_home_with(sleeper)
    while state.is_shut_in() {
      check_against_waiting(state)
      state.play(:tickle)
    }
  }
}

test "today's weather lasts, however near the new week is" {
  var state = Game.new(1)
  for _ in 0..99 { state.play(:wait) }
  expect settled(state).bear == Bear.new(posture.first) and settled(state).moves == 0
  state.play(:wait)
  expect settled(state).bear.posture != posture.first
}
