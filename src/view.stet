// How the screen is laid out, and what each key does.
import extra/term_ui as ui
import extra/tui { Key, Style }
import ./app { App }
import ./game { Action }
import ./map
import ./panel
import ./words

const sleeping_turn = 40ms

// This runs again after every key or timer, so change the state only inside a handler.
pub fn show(edit app: App) {
  ui.row(gap: 3, () => {
    ui.label("Wintering with a Bear", style: Style { bold: true })
    ui.label(words.calendar(app.game))
  })

  ui.row(height: :fixed(map.height), gap: 1, () => {
    ui.canvas(width: :fixed(map.width), (edit frame) => map.draw(edit frame, app.game))
    panel.show(app.game)
  })

  messages(app)
  ui.spacer()
  ui.label("arrows move  space dig, moss  t tickle  z sleep  . wait  q quit", style: Style {
    dim: true,
  })

  if app.is_asleep and ui.every("sleep", sleeping_turn) { app.act(:sleep) }
  ui.on_event(event => {
    :key(key, :plain) = event else return false
    action = action_for(key) else return false
    if app.is_asleep and action is not :sleep { app.wake() } else { app.act(action) }
    true
  })

  if ui.is_pressed(:char('q')) { ui.quit() }
}

fn messages(app: App) {
  if app.game.outcome() is some(outcome) {
    ui.text(words.ending(app.game, outcome), style: Style {
      bold: true,
      color: if outcome is :spring { :green } else { :red },
    })

    return
  }

  if app.is_asleep {
    ui.label("Z{"z".repeat(app.game.turn / 5 % 4)}", style: Style { color: :cyan })
    ui.label("Press space to wake up.", style: Style { color: :yellow })
    return
  }

  ui.text(app.message)
  if words.warning(app.game) is some(warning) {
    ui.label(warning, style: Style { color: :red, bold: true })
  }

  ui.label(words.hint(app.game), style: Style { color: :yellow })
}

table action_for(key: Key) -> Action? {
  :up or :char('k') or :char('w')    => :walk(:north)
  :right or :char('l') or :char('d') => :walk(:east)
  :down or :char('j') or :char('s')  => :walk(:south)
  :left or :char('h') or :char('a')  => :walk(:west)
  :char(' ') or :enter               => :work
  :char('t')                         => :tickle
  :char('z')                         => :sleep
  :char('.')                         => :wait
  else                               => none
}
