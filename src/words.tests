test "he complains of the worst thing first" {
  game = Game.new(1)
  expect complaints(game) == [
    "Draft on his leg", "Drip on his belly", "Draft on his back", "Draft on his ear",
    "Drip on his back",
  ]
}
