// The help page, quitting, and starting another winter.
import extra/term_ui as ui
import ../app { App }
import ../game { Game }
import ../helpers/keyboard { first_turn, render, turn_of_sleep, type_keys }
import ../helpers/reading { message, turns_left }

test "the help comes first, fits the screen, and comes back without taking a turn" {
  var shown = App.new(1)
  page = type_keys(edit shown, "")
  expect page.contains("Press space to go on.") and not page.contains("…")
  expect type_keys(edit shown, " k?") == page
  expect type_keys(edit shown, "k").contains("Week 1") and shown.game.turn == 1
}

// Types some keys, makes the terminal too small, and types some more.
fn quits(keys: Str, keys_while_small: Str) -> Bool {
  var shown = App.new(1), session = ui.Session.new((80, 24))
  session.send_keys(keys)
  _ = render(edit session, edit shown)
  session.resize((40, 10))
  session.send_keys(keys_while_small)
  _ = render(edit session, edit shown)
  session.has_quit()
}

test quits {
  "q", ""                    => true
  " kq", ""                  => false
  " kqq", ""                 => true
  " kq q", ""                => false
  " k?q", ""                 => false
  " zq", ""                  => false
  " k{".".repeat(100)}q", "" => true
  "", "q"                    => true
  " k", "q"                  => false
  " k", "qq"                 => true
  " k", "q q"                => false
  " kq", "q"                 => true
  " kq", " q"                => false
  " kq", "Kq"                => false
  " kq", "\x1b[1;2Aq"        => false
  " k?", "q"                 => false
  " z", "q"                  => false
  " k{".".repeat(100)}", "q" => true
}

test "the question about quitting is shown, and no time passes behind it or the help" {
  (keys, said) = each(("q", "Press q again to quit"), ("?", "Press space to go on."))
  var shown = App.new(1), session = ui.Session.new((80, 24))
  session.send_keys(each(" k", " z") + keys)
  for _ in 0..5 {
    expect render(edit session, edit shown).text().contains(said) and shown.game.turn == 1
    session.advance(turn_of_sleep)
  }
}

test "Esc closes the help and the question about quitting, and otherwise changes nothing" {
  var shown = first_turn()
  bumped = type_keys(edit shown, "j")
  expect message(bumped) == "The earth is frozen hard." and turns_left(bumped) == 100
  expect type_keys(edit shown, "\x1b") == bumped
  expect type_keys(edit shown, "?\x1b") == bumped
  stayed = type_keys(edit shown, "kq\x1b")
  expect not stayed.contains("Press q again") and turns_left(stayed) == 99
  expect turns_left(type_keys(edit shown, "k")) == 98
}

test "another winter can be started only when this one is over" {
  var shown = App.new(7)
  _ = type_keys(edit shown, " knr")
  expect shown.winter_number == 7 and shown.game.turn == 1
  _ = type_keys(edit shown, ".".repeat(100) + "r")
  expect shown.winter_number == 7 and shown.game == Game.new(7)
  _ = type_keys(edit shown, "k" + ".".repeat(100) + "n")
  expect shown.winter_number == 8 and shown.game == Game.new(8)
}

test "the game's keys do nothing once it's over, and winter 0 follows the one with the last number" {
  var shown = App.new(4_294_967_295)
  _ = type_keys(edit shown, " k")
  while shown.game.outcome() is none { _ = type_keys(edit shown, ".") }
  ended = type_keys(edit shown, "")
  expect ended.contains("You froze")
  expect ended.contains("Press n for the next winter, or r to try this one again.")
  for key in "kK tz.p".chars { expect type_keys(edit shown, "{key}") == ended }
  expect type_keys(edit shown, "n").starts_with("Winter 0   Week 1 of 10")
  expect shown.game == Game.new(0)
}
