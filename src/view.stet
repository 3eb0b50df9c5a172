// How the screen is laid out.
import extra/term_ui as ui
import extra/tui { Frame, Style }
import ./app { App, PlanPage }
import ./controls
import ./help
import ./map
import ./panel
import ./words

const columns_needed = 80
const rows_needed = 24
const sleeping_turn = 40ms

const prompt = Style { color: :yellow }
const quit_question = "This winter won't be saved. Press q again to quit, or space to stay."

// This runs again after every key or timer, so change the state only inside a handler.
pub fn show(edit app: App) {
  // Every way of quitting goes by the rule in `controls.press`.
  claim never uses ui.quit except [controls.press]

  ui.with_size((columns, rows) => {
    if columns >= columns_needed and rows >= rows_needed { run(edit app) } else { pause(edit app) }
  })
}

fn run(edit app: App) {
  if app.mode is :reading_help {
    help.show()
  } else if app.plan_page is some(page) {
    show_plan(app, page)
  } else {
    show_game(app)
  }

  if app.mode is :asleep and ui.every("sleep", sleeping_turn) { app.act(:sleep) }
  controls.listen(edit app)
}

// The game stands still while part of it would be hidden, so that no warning is missed.
fn pause(edit app: App) {
  if app.mode is :confirming_quit {
    ui.text(quit_question, style: prompt)
  } else {
    ui.text(
      "The bear needs {columns_needed} columns and {rows_needed} rows. Enlarge the terminal, or press q to quit."
    )
  }

  controls.listen_for_quitting(edit app)
}

fn show_game(app: App) {
  lay_out(
    title: "Winter {app.winter_number}",
    calendar: words.calendar(app.game),
    draw_map: (edit frame) => map.draw(edit frame, app.game),
    beside_map: () => panel.show(app.game),
    under_map: () => {
      messages(app)
      plan_line(app)
    },
    keys: "arrows walk  space dig/moss  t tickle  z sleep  . wait  p plan  ? help  q quit",
  )
}

fn show_plan(app: App, page: PlanPage) {
  ahead = app.plan.foresee(app.game)
  lay_out(
    title: "Your plan",
    calendar: words.calendar(app.game),
    draw_map: (edit frame) => map.draw_plan(edit frame, app.game, ahead),
    beside_map: () => panel.show_plan(app.plan.steps, app.game, ahead),
    under_map: () => {
      plan_messages(app, page)
      ui.spacer()
    },
    keys: "1-8 open/plug  f forecast weather  u undo  p or Esc close  ? help  q quit",
  )
}

// The layout that the game and the plan share. `under_map` has to fill the rows that are left, so
// that the keys are on the bottom line.
fn lay_out(
  title: Str,
  calendar: Str,
  draw_map: fn(edit Frame),
  beside_map: fn(),
  under_map: fn(),
  keys: Str,
) {
  ui.row(gap: 3, () => {
    ui.label(title, style: Style { bold: true })
    ui.label(calendar)
  })

  ui.row(height: :fixed(map.height), gap: 1, () => {
    ui.canvas(width: :fixed(map.width), draw_map)
    beside_map()
  })

  under_map()
  ui.label(keys, style: Style { dim: true })
}

fn messages(app: App) {
  if app.game.outcome() is some(outcome) {
    color: tui.Color = if outcome is :spring { :green } else { :red }
    ui.text(words.ending(app.game, outcome), style: Style { bold: true, color })
    ui.label("Press n for the next winter, or r to try this one again.", style: prompt)
  } else if app.mode is :confirming_quit {
    ui.label(quit_question, style: prompt)
  } else if app.mode is :asleep {
    ui.label("Z{"z".repeat(app.game.turn / 5 % 4)}", style: Style { color: :cyan })
    ui.label("Press space to wake up.", style: prompt)
  } else {
    ui.text(app.message)
    if words.warning(app.game) is some(warning) {
      ui.label(warning, style: Style { color: :red, bold: true })
    }

    hint = if app.mode is :startled { "Press space to get up." } else { words.hint(app.game) }
    if hint != "" { ui.label(hint, style: prompt) }
  }
}

// A canvas takes only the rows that the messages leave, so this gives way to them.
fn plan_line(app: App) {
  ui.canvas((edit frame) => {
    if app.game.outcome() is none and words.next_step(app.plan, app.game) is some(line) {
      frame.put(0, 0, line, Style { color: :green })
    }
  })
}

fn plan_messages(app: App, page: PlanPage) {
  if app.mode is :confirming_quit {
    ui.label(quit_question, style: prompt)
  } else {
    ui.label(page.message)
    ui.label("This is how he'd come to rest. No time passes while you plan.", style: prompt)
    ui.label("A crack's number has % after it if it's plugged, and > or \\ if it's open.")
  }
}
