// Being warned that he'll block the door, and nipping her way out when he has.
import ../app { App }
import ../comfort
import ../den
import ../helpers/keyboard { game_after, screen_after, shut_in_by_his_back, type_keys }

test "the panel warns of the door while the warning under the map is about something else" {
  var shown = App.new(1)
  screen = type_keys(edit shown, " KLJKHKhJt")
  expect screen.contains("You're starving. Find a seed.") and not screen.contains("lie across")
  expect screen.contains("Moves in 5") and screen.contains("south wind in 32 turns")
  expect screen.contains("Will block your door!") and not screen.contains("Blocking")
  waited = type_keys(edit shown, "....")
  expect waited.contains("Will block your door!") and waited.contains("south wind in 28 turns")
  blocked = type_keys(edit shown, ".")
  expect blocked.contains("Blocking your door!") and not blocked.contains("Will block")
  expect blocked.contains("south wind in 27 turns")
}

test "shut in by his back, she can get out by pressing t" {
  shut_in = game_after(shut_in_by_his_back())
  expect shut_in.turn == 63 and shut_in.vole == den.nest
  expect shut_in.bear.posture.part_at(den.doorstep) == :back
  expect screen_after(shut_in_by_his_back())
    .contains("You're shut in. Press t to nip him until he moves, or z to sleep.")
  expect game_after(shut_in_by_his_back() + "t.....k").vole == den.doorstep
}

test "one nip gets his back off the door, and she's clear before he comes back" {
  var shown = App.new(1)
  nipped = type_keys(edit shown, " " + shut_in_by_his_back() + "t")
  expect nipped.contains("Nip on his back") and nipped.contains("Moves in 5")
  expect nipped.contains("He's about to move off your door. Leave as soon as he does.")
  moved = type_keys(edit shown, ".....")
  expect moved.contains("Flat on his back") and not shown.game.is_door_blocked()
  expect not moved.contains("Nip")
  _ = type_keys(edit shown, "k")
  expect shown.game.bear.threatens(den.doorstep) and shown.game.bear.stir?.turns_left == 5
  _ = type_keys(edit shown, "kkkkk")
  expect shown.game.is_door_blocked() and shown.game.body.bruises == 0
}

fn shut_in_by_his_paw() -> Text { "{"k".repeat(16)}lll {"j".repeat(15)}hh hj..." }

test "it takes three nips to outweigh a discomfort of 25, however long she waits between them" {
  var shown = App.new(1)
  _ = type_keys(edit shown, " " + shut_in_by_his_paw())
  start = shown.game
  expect start.is_shut_in() and start.bear.posture.part_at(den.doorstep) == :paw
  for key in ("tt" + ".".repeat(each(0, 20))).chars {
    _ = type_keys(edit shown, "{key}")
    expect shown.game.bear.posture == start.bear.posture and shown.game.bear.stir is none
  }

  stirring = type_keys(edit shown, "t")
  expect stirring.contains("Nip on his paw") and stirring.contains("Moves in 5")
  expect type_keys(edit shown, ".....").contains("Flat on his back")
  expect not shown.game.is_door_blocked()
  expect comfort.discomfort(shown.game.bear.posture, shown.game.nuisances())
    == comfort.discomfort(start.bear.posture, shown.game.nuisances()) + 25
}
