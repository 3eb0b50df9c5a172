// How the screen is laid out, and what each key does.
import extra/term_ui as ui
import extra/tui { Key }
import ./app { App }
import ./game { Action }
import ./map

// This runs again after every key or timer, so change the state only inside a handler.
pub fn show(edit app: App) {
  ui.label("Wintering with a Bear")
  ui.canvas(
    width: :fixed(map.width),
    height: :fixed(map.height),
    (edit frame) => map.draw(edit frame, app.game),
  )
  ui.label(app.message)
  ui.spacer()
  ui.label("arrows move  space dig, moss  . wait  q quit")

  ui.on_event(event => {
    :key(key, :plain) = event else return false
    action = action_for(key) else return false
    app.act(action)
    true
  })

  if ui.is_pressed(:char('q')) { ui.quit() }
}

table action_for(key: Key) -> Action? {
  :up or :char('k') or :char('w')    => :walk(:north)
  :right or :char('l') or :char('d') => :walk(:east)
  :down or :char('j') or :char('s')  => :walk(:south)
  :left or :char('h') or :char('a')  => :walk(:west)
  :char(' ') or :enter               => :work
  :char('.')                         => :wait
  else                               => none
}
