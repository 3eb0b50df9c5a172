// The pause while the terminal is too small.
import extra/term_ui as ui
import ../app { App }
import ../game { Game }
import ../helpers/keyboard { render, turn_of_sleep }

test "a screen that's too small stops the game" {
  columns = each(0, 1, 79, 80, 200)
  rows = each(0, 1, 23, 24, 60)
  var shown = App.new(1), session = ui.Session.new((columns, rows))
  session.send_keys(" k")
  _ = render(edit session, edit shown)
  expect shown.game.turn == if columns >= 80 and rows >= 24 { 1 } else { 0 }
}

test "she can't scurry while the screen is too small" {
  var shown = App.new(1), session = ui.Session.new((79, 24))
  shown.carry_on()
  session.send_keys(each("K", "\x1b[1;2A"))
  _ = render(edit session, edit shown)
  expect shown.game == Game.new(1)
}

test "she doesn't sleep on while the screen is too small" {
  var shown = App.new(1), session = ui.Session.new((80, 24))
  session.send_keys(" z")
  _ = render(edit session, edit shown)
  session.resize((79, 24))
  for _ in 0..5 {
    _ = render(edit session, edit shown)
    session.advance(turn_of_sleep)
  }

  expect shown.game.turn == 1 and shown.mode is :asleep
}

test "a screen that's too small asks before quitting, and she can stay" {
  var shown = App.new(1), session = ui.Session.new((40, 10))
  shown.act(:wait)
  session.send_keys("q")
  expect render(edit session, edit shown).text().contains("This winter won't be saved.")
  session.send_keys(" ")
  expect render(edit session, edit shown).text().contains("The bear needs 80 columns")
  expect shown.game.turn == 1 and not session.has_quit()
}
