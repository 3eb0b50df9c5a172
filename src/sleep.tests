fn sleep_until_woken(edit state: Game) -> Alarm {
  loop {
    before = state
    state.play(:sleep)
    if alarm(before, state) is some(woke) { return woke }
  }
}

test "the cold wakes her in time" {
  var state = Game.new(1)
  expect sleep_until_woken(edit state) == :cold and state.body.warmth == 33
}

test "the last seed wakes her, and so does a new week" {
  var state = Game.new(1)
  for _ in 0..5 { state.play(:walk(:north)) }
  for _ in 0..40 { state.play(:wait) }
  for _ in 0..5 { state.play(:walk(:south)) }
  expect sleep_until_woken(edit state) == :last_seed
  expect sleep_until_woken(edit state) == :new_week and state.turn == 100
}
