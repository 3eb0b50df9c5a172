test "he complains of the worst thing first" {
  game = Game.new(1)
  expect complaints(game) == [
    "Draft on his leg", "Drip on his belly", "Draft on his back", "Draft on his ear",
    "Drip on his back",
  ]
}

test "she's only advised to sleep while that's wise" {
  var state = Game.new(1)
  expect hint(state).contains("Press z")
  while not state.body.is_cold() { state.play(:sleep) }
  expect hint(state) == "" and warning(state) == "You're freezing. Climb onto the bear."
}
