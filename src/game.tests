test "a step takes a turn, and bumping into a wall doesn't" {
  var game = Game.new()
  expect game.play(:walk(:west)) fails :wall
  game.play(:walk(:north))
  expect game.vole == den.doorstep and game.turn == 1
}
