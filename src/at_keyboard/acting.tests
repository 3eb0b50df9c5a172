// The keys that take a turn, and what she's told when one is refused.
import ../game { Action, Game }
import ../helpers/keyboard { first_turn, game_after, screen_after, type_keys }
import ../helpers/reading { message, messages, panel, turns_left }

test "arrows, hjkl and wasd all walk" {
  screen = screen_after(each("\x1b[A\x1b[D\x1b[D\x1b[C", "khhl", "waad"))
  expect screen.contains("~@==") and screen.contains("()")
}

test "each key does what the README says" {
  // She's on his belly, under the crack in the roof that she has opened.
  there = "kkk" + "h".repeat(7) + "kkkkk "
  (keys, action) = each(
    ("\x1b[Akw", Action.walk(:north)),
    ("\x1b[Cld", Action.walk(:east)),
    ("\x1b[Bjs", Action.walk(:south)),
    ("\x1b[Dha", Action.walk(:west)),
    (" \r ", Action.work),
    ("ttt", Action.tickle),
    ("...", Action.wait),
  )
  var expected = game_after(there)
  for _ in 0..3 { expected.play(action) }
  expect game_after(there + keys) == expected
}

fn message_after(keys: Str) -> Text { message(screen_after(keys)) }

test message_after {
  "j"        => "The earth is frozen hard."
  " "        => "There's nothing to do here."
  "t"        => "Climb onto him first."
  "kkkkkt"   => "The fur on his back is too thick. Try a paw, an ear or his nose."
  "kll "     => "You have no moss. Pull some out of another crack."
  "kkkklll " => "Your seeds are right here, under all this bear."
}

test "with the door clear, t in the nest is refused and takes no turn" {
  expect message_after("t") == "Climb onto him first." and game_after("t") == Game.new(1)
}

test "she digs until her cheeks are full, and is then no longer offered space" {
  var shown = first_turn()
  expect turns_left(type_keys(edit shown, "KKL .....lJ")) == 71
  for dug in 1..=8 {
    screen = type_keys(edit shown, " ")
    expect message(screen) == "You dig up a seed." and turns_left(screen) == 71 - dug
  }

  full = type_keys(edit shown, " ")
  expect message(full) == "Your cheeks are full. Take the seeds home to your nest."
  expect not messages(full).contains("Space") and turns_left(full) == 63
  expect panel(full).has("Cheeks ● ● ● ● ● ●") and panel(full).has("Buried 40")
  expect shown.game.seeds.eaten == 2
}
