// What each key does.
import extra/term_ui as ui
import extra/tui { Key }
import ./app { App }
import ./den { Direction }
import ./game { Action }
import ./plan

pub fn listen(edit app: App) { on_key(edit app, (edit now, key) => press(edit now, key)) }

// Only q works, and any key that answers the question about quitting.
pub fn listen_for_quitting(edit app: App) {
  on_key(edit app, (edit now, key) => {
    if key is :char('q') or now.mode is :confirming_quit { press(edit now, key) }
  })
}

fn on_key(edit app: App, handle: fn(edit App, Key)) {
  ui.on_event(event => {
    if app.arrows.is_stray(event) { return true }
    :key(key, mods) = event else return false
    handle(edit app, as_plain(key, mods) else return false)
    true
  })
}

// Shift with an arrow is read as the capital of its letter. Other modified keys are ignored.
table as_plain(key: Key, mods: tui.Mods) -> Key? {
  _      | :plain => key
  :up    | :shift => :char('K')
  :right | :shift => :char('L')
  :down  | :shift => :char('J')
  :left  | :shift => :char('H')
  _      | _      => none
}

pub fn press(edit app: App, key: Key) {
  // Only q quits, and a winter that's under way takes a second one.
  claim (ui.quit called)
    == (key is :char('q')
      and (old app.mode is :confirming_quit
        or old app.game.turn == 0
        or (old app.game).outcome() is not none))
  claim if app.mode is :confirming_quit { key is :char('q') }

  // No other key throws that winter away.
  claim if (old app.game).outcome() is none {
    app.game.winter == old app.game.winter and app.game.turn >= old app.game.turn
  }

  // No key takes a turn while she's startled, and z leaves her so.
  claim if old app.mode is :startled {
    identical(app.game, old app.game) and (key is not :char('z') or app.mode is :startled)
  }

  // Planning changes nothing in the den, and she can't fall asleep over it.
  claim if old app.is_planning or app.is_planning { identical(app.game, old app.game) }
  claim if app.is_planning and app.mode is :asleep {
    old app.is_planning and old app.mode is :asleep
  }

  // p opens the plan while she's awake and the winter isn't over, and only p and Esc close it.
  claim (app.is_planning != old app.is_planning)
    == (old app.mode is :awake
      and if old app.is_planning {
        key is :char('p') | :escape
      } else {
        key is :char('p') and (old app.game).outcome() is none
      })

  is_over = app.game.outcome() is not none
  match (app.mode, key) {
    (:confirming_quit, :char('q')) => ui.quit()
    // q is next to w and a, so one slip shouldn't end a winter that's under way.
    (_, :char('q')) => if is_over or app.game.turn == 0 {
      ui.quit()
    } else {
      app.mode = :confirming_quit
    }
    (:reading_help | :confirming_quit, _) => app.mode = :awake
    (_, :char('?')) => app.mode = :reading_help
    (:asleep | :startled, :char('z')) => {}
    (:asleep, _) => app.wake()
    (:startled, _) => app.mode = :awake
    (:awake, :char('p') | :escape) if app.is_planning => app.close_plan()
    (:awake, _) if app.is_planning => if edit_for(key) is some(change) { app.revise_plan(change) }
    (:awake, :char('p')) if not is_over => app.open_plan()
    (:awake, :char('n')) if is_over => app.start_over(app.winter_number +% 1)
    (:awake, :char('r')) if is_over => app.start_over(app.winter_number)
    (:awake, _) if scurry_for(key) is some(way) => app.scurry(way)
    (:awake, _) => if action_for(key) is some(action) { app.act(action) }
  }
}

table action_for(key: Key) -> Action? {
  :up or :char('k') or :char('w')    => :walk(:north)
  :right or :char('l') or :char('d') => :walk(:east)
  :down or :char('j') or :char('s')  => :walk(:south)
  :left or :char('h') or :char('a')  => :walk(:west)
  :char(' ') or :enter               => :work
  :char('t')                         => :tickle
  :char('z')                         => :sleep
  :char('.')                         => :wait
  else                               => none
}

table scurry_for(key: Key) -> Direction? {
  :char('K') or :char('W') => :north
  :char('L') or :char('D') => :east
  :char('J') or :char('S') => :south
  :char('H') or :char('A') => :west
  else                     => none
}

table edit_for(key: Key) -> plan.Edit? {
  :char('1') => :move(:north_west)
  :char('2') => :move(:north_east)
  :char('3') => :move(:east)
  :char('4') => :move(:south_east)
  :char('5') => :move(:south_west)
  :char('6') => :move(:west)
  :char('7') => :move(:roof_west)
  :char('8') => :move(:roof_east)
  :char('f') => :new_week
  :char('u') => :undo
  else       => none
}
