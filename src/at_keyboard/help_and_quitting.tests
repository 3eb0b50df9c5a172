// The help page, quitting, and starting another winter.
import extra/term_ui as ui
import ../app { App }
import ../game { Game }
import ../helpers/keyboard { render, turn_of_sleep, type_keys }

test "the help comes first, fits the screen, and comes back without taking a turn" {
  var shown = App.new(1)
  page = type_keys(edit shown, "")
  expect page.contains("Press space to go on.") and not page.contains("…")
  expect type_keys(edit shown, " k?") == page
  expect type_keys(edit shown, "k").contains("Week 1") and shown.game.turn == 1
}

// Types some keys, makes the terminal too small, and types some more.
fn quits(keys: Str, keys_while_small: Str) -> Bool {
  var shown = App.new(1), session = ui.Session.new((80, 24))
  session.send_keys(keys)
  _ = render(edit session, edit shown)
  session.resize((40, 10))
  session.send_keys(keys_while_small)
  _ = render(edit session, edit shown)
  session.has_quit()
}

test quits {
  "q", ""                    => true
  " kq", ""                  => false
  " kqq", ""                 => true
  " kq q", ""                => false
  " k?q", ""                 => false
  " zq", ""                  => false
  " k{".".repeat(100)}q", "" => true
  "", "q"                    => true
  " k", "q"                  => false
  " k", "qq"                 => true
  " k", "q q"                => false
  " kq", "q"                 => true
  " kq", " q"                => false
  " kq", "Kq"                => false
  " kq", "\x1b[1;2Aq"        => false
  " k?", "q"                 => false
  " z", "q"                  => false
  " k{".".repeat(100)}", "q" => true
}

test "the question about quitting is shown, and no time passes behind it or the help" {
  (keys, said) = each(("q", "Press q again to quit"), ("?", "Press space to go on."))
  var shown = App.new(1), session = ui.Session.new((80, 24))
  session.send_keys(each(" k", " z") + keys)
  for _ in 0..5 {
    expect render(edit session, edit shown).text().contains(said) and shown.game.turn == 1
    session.advance(turn_of_sleep)
  }
}

test "another winter can be started only when this one is over" {
  var shown = App.new(7)
  _ = type_keys(edit shown, " knr")
  expect shown.winter_number == 7 and shown.game.turn == 1
  _ = type_keys(edit shown, ".".repeat(100) + "r")
  expect shown.winter_number == 7 and shown.game == Game.new(7)
  _ = type_keys(edit shown, "k" + ".".repeat(100) + "n")
  expect shown.winter_number == 8 and shown.game == Game.new(8)
}
