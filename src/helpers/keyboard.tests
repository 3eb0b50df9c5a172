// Runs the view with no terminal, and types at it.
import extra/term_ui as ui
import extra/tui
import ../app { App }
import ../game { Game }
import ../view

// How long a turn takes while she sleeps.
pub const turn_of_sleep = 40ms

// Handles whatever has been sent to the session, and draws the screen.
pub fn render(edit session: ui.Session, edit shown: App) -> tui.Frame {
  session.render((edit provider) => with ui.View = edit provider { view.show(edit shown) })
}

// Types these keys, and returns the text on the screen.
pub fn type_keys(edit shown: App, keys: Str) -> Text {
  var session = ui.Session.new((80, 24))
  session.send_keys(keys)
  render(edit session, edit shown).text()
}

// The first turn of winter 1, with the help page closed.
pub fn first_turn() -> App {
  var shown = App.new(1)
  _ = type_keys(edit shown, " ")
  shown
}

pub fn screen_after(keys: Str) -> Text {
  var shown = first_turn()
  type_keys(edit shown, keys)
}

pub fn game_after(keys: Str) -> Game {
  var shown = first_turn()
  _ = type_keys(edit shown, keys)
  shown.game
}

// These keys move the moss in winter 1 so that he comes down across the door just behind her.
pub fn shut_in_by_his_back() -> Text {
  "{"k".repeat(16)}lll {"j".repeat(8)}h kk{"l".repeat(8)}  {"h".repeat(10)}{"j".repeat(10)}."
}
