test "a step takes a turn, and bumping into a wall doesn't" {
  var game = Game.new()
  expect game.play(:walk(:west)) fails :wall
  game.play(:walk(:north))
  expect game.vole == den.doorstep and game.turn == 1
}

test "she can climb over him" {
  var game = Game.new()
  for _ in 0..8 { game.play(:walk(:north)) }
  expect game.bear.part_at(game.vole) == :belly
}

test "she can't get in or out while he lies on the doorstep" {
  bear = Posture { pose: :curled, down: 1 }
  var inside = Game { ..Game.new(), bear }
  expect inside.play(:walk(:north)) fails :door_blocked
  var outside = Game { ..Game.new(), bear, vole: den.doorstep }
  expect outside.play(:walk(:south)) fails :door_blocked
}
