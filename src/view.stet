// How the screen is laid out, and what each key does.
import extra/term_ui as ui
import extra/tui { Key, Style }
import ./app { App }
import ./den { Direction }
import ./game { Action }
import ./help
import ./map
import ./panel
import ./plan
import ./words

const columns_needed = 80
const rows_needed = 24
const sleeping_turn = 40ms

const prompt = Style { color: :yellow }
const quit_question = "This winter won't be saved. Press q again to quit, or space to stay."

// This runs again after every key or timer, so change the state only inside a handler.
pub fn show(edit app: App) {
  // Every way of quitting goes by the rule in `press`.
  claim never uses ui.quit except [press]

  ui.with_size((columns, rows) => {
    if columns >= columns_needed and rows >= rows_needed { run(edit app) } else { pause(edit app) }
  })
}

fn run(edit app: App) {
  if app.mode is :reading_help {
    help.show()
  } else if app.is_planning {
    show_plan(app)
  } else {
    show_game(app)
  }

  if app.mode is :asleep and ui.every("sleep", sleeping_turn) { app.act(:sleep) }
  on_key(edit app, (edit now, key) => press(edit now, key))
}

// The game stands still while part of it would be hidden, so that no warning is missed. Only the
// keys for quitting work.
fn pause(edit app: App) {
  if app.mode is :confirming_quit {
    ui.text(quit_question, style: prompt)
  } else {
    ui.text(
      "The bear needs {columns_needed} columns and {rows_needed} rows. Enlarge the terminal, or press q to quit."
    )
  }

  on_key(edit app, (edit now, key) => {
    if key is :char('q') or now.mode is :confirming_quit { press(edit now, key) }
  })
}

fn on_key(edit app: App, handle: fn(edit App, Key)) {
  ui.on_event(event => {
    if app.arrows.is_stray(event) { return true }
    :key(key, mods) = event else return false
    handle(edit app, as_plain(key, mods) else return false)
    true
  })
}

// Shift with an arrow is read as the capital of its letter. Other modified keys are ignored.
table as_plain(key: Key, mods: tui.Mods) -> Key? {
  _      | :plain => key
  :up    | :shift => :char('K')
  :right | :shift => :char('L')
  :down  | :shift => :char('J')
  :left  | :shift => :char('H')
  _      | _      => none
}

fn show_game(app: App) {
  top_line("Winter {app.winter_number}", app)
  ui.row(height: :fixed(map.height), gap: 1, () => {
    ui.canvas(width: :fixed(map.width), (edit frame) => map.draw(edit frame, app.game))
    panel.show(app.game)
  })

  messages(app)
  plan_line(app)
  key_line("arrows walk  space dig/moss  t tickle  z sleep  . wait  p plan  ? help  q quit")
}

fn show_plan(app: App) {
  ahead = app.plan.foresee(app.game)
  top_line("Your plan", app)
  ui.row(height: :fixed(map.height), gap: 1, () => {
    ui.canvas(width: :fixed(map.width), (edit frame) => map.draw_plan(edit frame, app.game, ahead))
    panel.show_plan(app.plan.steps, app.game, ahead)
  })

  if app.mode is :confirming_quit {
    ui.label(quit_question, style: prompt)
  } else {
    ui.label(app.plan_message)
    ui.label("This is how he'd come to rest. No time passes while you plan.", style: prompt)
    ui.label("A crack's number has % after it if it's plugged, and > or \\ if it's open.")
  }

  ui.spacer()
  key_line("1-8 open/plug  f forecast weather  u undo  p or Esc close  ? help  q quit")
}

fn top_line(title: Str, app: App) {
  ui.row(gap: 3, () => {
    ui.label(title, style: Style { bold: true })
    ui.label(words.calendar(app.game))
  })
}

fn key_line(keys: Str) { ui.label(keys, style: Style { dim: true }) }

fn messages(app: App) {
  if app.game.outcome() is some(outcome) {
    color: tui.Color = if outcome is :spring { :green } else { :red }
    ui.text(words.ending(app.game, outcome), style: Style { bold: true, color })
    ui.label("Press n for the next winter, or r to try this one again.", style: prompt)
  } else if app.mode is :confirming_quit {
    ui.label(quit_question, style: prompt)
  } else if app.mode is :asleep {
    ui.label("Z{"z".repeat(app.game.turn / 5 % 4)}", style: Style { color: :cyan })
    ui.label("Press space to wake up.", style: prompt)
  } else {
    ui.text(app.message)
    if words.warning(app.game) is some(warning) {
      ui.label(warning, style: Style { color: :red, bold: true })
    }

    hint = if app.mode is :startled { "Press space to get up." } else { words.hint(app.game) }
    if hint != "" { ui.label(hint, style: prompt) }
  }
}

// A canvas takes only the rows that the messages leave, so this gives way to them.
fn plan_line(app: App) {
  ui.canvas((edit frame) => {
    if app.game.outcome() is none and words.next_step(app.plan, app.game) is some(line) {
      frame.put(0, 0, line, Style { color: :green })
    }
  })
}

fn press(edit app: App, key: Key) {
  // Only q quits, and a winter that's under way takes a second one.
  claim (ui.quit called)
    == (key is :char('q')
      and (old app.mode is :confirming_quit
        or old app.game.turn == 0
        or (old app.game).outcome() is not none))
  claim if app.mode is :confirming_quit { key is :char('q') }

  // No other key throws that winter away.
  claim if (old app.game).outcome() is none {
    app.game.winter == old app.game.winter and app.game.turn >= old app.game.turn
  }

  // No key takes a turn while she's startled, and z leaves her so.
  claim if old app.mode is :startled {
    identical(app.game, old app.game) and (key is not :char('z') or app.mode is :startled)
  }

  // Planning changes nothing in the den, and she can't fall asleep over it.
  claim if old app.is_planning or app.is_planning { identical(app.game, old app.game) }
  claim if app.is_planning and app.mode is :asleep {
    old app.is_planning and old app.mode is :asleep
  }

  // p opens the plan while she's awake and the winter isn't over, and only p and Esc close it.
  claim (app.is_planning != old app.is_planning)
    == (old app.mode is :awake
      and if old app.is_planning {
        key is :char('p') | :escape
      } else {
        key is :char('p') and (old app.game).outcome() is none
      })

  is_over = app.game.outcome() is not none
  match (app.mode, key) {
    (:confirming_quit, :char('q')) => ui.quit()
    // q is next to w and a, so one slip shouldn't end a winter that's under way.
    (_, :char('q')) => if is_over or app.game.turn == 0 {
      ui.quit()
    } else {
      app.mode = :confirming_quit
    }
    (:reading_help | :confirming_quit, _) => app.mode = :awake
    (_, :char('?')) => app.mode = :reading_help
    (:asleep | :startled, :char('z')) => {}
    (:asleep, _) => app.wake()
    (:startled, _) => app.mode = :awake
    (:awake, :char('p') | :escape) if app.is_planning => app.close_plan()
    (:awake, _) if app.is_planning => if edit_for(key) is some(change) { app.revise_plan(change) }
    (:awake, :char('p')) if not is_over => app.open_plan()
    (:awake, :char('n')) if is_over => app.start_over(app.winter_number +% 1)
    (:awake, :char('r')) if is_over => app.start_over(app.winter_number)
    (:awake, _) if scurry_for(key) is some(way) => app.scurry(way)
    (:awake, _) => if action_for(key) is some(action) { app.act(action) }
  }
}

table action_for(key: Key) -> Action? {
  :up or :char('k') or :char('w')    => :walk(:north)
  :right or :char('l') or :char('d') => :walk(:east)
  :down or :char('j') or :char('s')  => :walk(:south)
  :left or :char('h') or :char('a')  => :walk(:west)
  :char(' ') or :enter               => :work
  :char('t')                         => :tickle
  :char('z')                         => :sleep
  :char('.')                         => :wait
  else                               => none
}

table scurry_for(key: Key) -> Direction? {
  :char('K') or :char('W') => :north
  :char('L') or :char('D') => :east
  :char('J') or :char('S') => :south
  :char('H') or :char('A') => :west
  else                     => none
}

table edit_for(key: Key) -> plan.Edit? {
  :char('1') => :move(:north_west)
  :char('2') => :move(:north_east)
  :char('3') => :move(:east)
  :char('4') => :move(:south_east)
  :char('5') => :move(:south_west)
  :char('6') => :move(:west)
  :char('7') => :move(:roof_west)
  :char('8') => :move(:roof_east)
  :char('f') => :new_week
  :char('u') => :undo
  else       => none
}
