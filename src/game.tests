test "a step takes a turn, and bumping into a wall doesn't" {
  var game = Game.new()
  expect game.play(:walk(:west)) fails :wall
  game.play(:walk(:north))
  expect game.vole == den.doorstep and game.turn == 1
}

test "she can climb over him" {
  var game = Game.new()
  for _ in 0..8 { game.play(:walk(:north)) }
  expect game.bear.posture.part_at(game.vole) == :belly
}

test "she can't get in or out while he lies on the doorstep" {
  sleeper = Bear.new(posture.Posture { pose: :curled, down: 1 })
  var inside = Game { ..Game.new(), bear: sleeper }
  expect inside.play(:walk(:north)) fails :door_blocked
  var outside = Game { ..Game.new(), bear: sleeper, vole: den.doorstep }
  expect outside.play(:walk(:south)) fails :door_blocked
}

fn Game.wait_for(edit self, turns: Int) {
  for _ in 0..turns { @play(:wait) }
}

test "he lies still until moss is moved, and then gets his face out of the draft" {
  var game = Game { ..Game.new(), vole: Cell { column: 1, row: 7 } }
  game.wait_for(10)
  expect game.bear == Bear.new(posture.first)

  game.play(:work)
  expect game.moss.is_carried and game.bear.stir is not none
  game.wait_for(5)
  expect game.bear.posture == posture.Posture { pose: :sprawled, down: 1 }
}

test "moss can't be moved without a crack, a tuft or room for it" {
  var game = Game.new()
  expect game.play(:work) fails :nothing_here
  game.vole = Cell { column: 18, row: 16 }
  expect game.play(:work) fails :no_moss
  game.vole = Cell { column: 9, row: 16 }
  game.play(:work)
  game.vole = Cell { column: 1, row: 7 }
  expect game.play(:work) fails :already_plugged
}
