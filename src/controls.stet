// What each key does.
import extra/term_ui as ui
import extra/tui { Key, Mods }
import ./app { App }
import ./cracks { Crack }
import ./den { Direction }
import ./game { Action }
import ./plan

pub fn listen(edit app: App) {
  on_key(edit app, (edit now, key, mods) => press(edit now, key, mods))
}

// Only q works, and any key that answers the question about quitting.
pub fn listen_for_quitting(edit app: App) {
  on_key(edit app, (edit now, key, mods) => {
    if key is :char('q') or now.mode is :confirming_quit { press(edit now, key, mods) }
  })
}

fn on_key(edit app: App, handle: fn(edit App, Key, Mods)) {
  ui.on_event(event => {
    if app.arrows.is_stray(event) { return true }
    :key(key, mods) = event else return false

    // The only modified keys that count, in any mode, are those that scurry.
    if mods is not :plain and scurry_for(key, mods) is none { return false }
    handle(edit app, key, mods)
    true
  })
}

pub fn press(edit app: App, key: Key, mods: Mods) {
  // Only q quits, and a winter that's under way takes a second one.
  claim (ui.quit called)
    == (key is :char('q')
      and (old app.mode is :confirming_quit
        or old app.game.turn == 0
        or (old app.game).outcome() is not none))
  claim if app.mode is :confirming_quit { key is :char('q') }

  // No other key throws that winter away.
  claim if (old app.game).outcome() is none {
    app.game.winter == old app.game.winter and app.game.turn >= old app.game.turn
  }

  // No key takes a turn while she's startled, and z leaves her so.
  claim if old app.mode is :startled {
    identical(app.game, old app.game) and (key is not :char('z') or app.mode is :startled)
  }

  // Planning changes nothing in the den, and she can't fall asleep over it.
  spec was_planning = old app.plan_page is not none
  claim if was_planning or app.plan_page is not none { identical(app.game, old app.game) }
  claim if app.plan_page is not none and app.mode is :asleep {
    was_planning and old app.mode is :asleep
  }

  // p opens the plan while she's awake and the winter isn't over, and only p and Esc close it.
  claim ((app.plan_page is not none) != was_planning)
    == (old app.mode is :awake
      and if was_planning {
        key is :char('p') | :escape
      } else {
        key is :char('p') and (old app.game).outcome() is none
      })

  // q comes first, since it works in every mode.
  if key is :char('q') {
    // It's next to w and a, so one slip shouldn't end a winter that's under way.
    if app.is_under_way() and app.mode is not :confirming_quit {
      app.ask_to_quit()
    } else {
      ui.quit()
    }

    return
  }

  match app.mode {
    :reading_help | :confirming_quit => app.carry_on()
    // Any other key closes those two, even ?, which in the other modes opens the help.
    _ if key is :char('?') => app.open_help()
    :asleep => if key is not :char('z') { app.wake() }
    :startled => if key is not :char('z') { app.carry_on() }
    :awake => if app.plan_page is none {
      press_in_den(edit app, key, mods)
    } else {
      press_in_plan(edit app, key)
    }
  }
}

fn press_in_den(edit app: App, key: Key, mods: Mods) {
  is_over = app.game.outcome() is not none
  match key {
    :char('p') => if not is_over { app.open_plan() }
    :char('n') => if is_over { app.start_over(app.winter_number +% 1) }
    :char('r') => if is_over { app.start_over(app.winter_number) }
    else => if scurry_for(key, mods) is some(way) {
      app.scurry(way)
    } else if action_for(key) is some(action) {
      app.act(action)
    }
  }
}

fn press_in_plan(edit app: App, key: Key) {
  if key is :char('p') | :escape {
    app.close_plan()
  } else if edit_for(key) is some(change) {
    app.revise_plan(change)
  }
}

table way_for(key: Key) -> Direction? {
  :up or :char('k') or :char('w')    => :north
  :right or :char('l') or :char('d') => :east
  :down or :char('j') or :char('s')  => :south
  :left or :char('h') or :char('a')  => :west
  else                               => none
}

// She scurries for Shift with a walking key. With a letter, that arrives as a plain capital.
fn scurry_for(key: Key, mods: Mods) -> Direction? {
  match (key, mods) {
    (:char(letter), :plain) if letter is 'A'..='Z' => way_for(:char(letter.lower_ascii()))
    (:char(_), _) => none
    (_, :shift) => way_for(key)
    else => none
  }
}

fn action_for(key: Key) -> Action? {
  match key {
    :char(' ') | :enter => :work
    :char('t') => :tickle
    :char('z') => :sleep
    :char('.') => :wait
    else => :walk(try way_for(key))
  }
}

fn edit_for(key: Key) -> plan.Edit? {
  match key {
    :char('f') => :new_week
    :char('u') => :undo
    :char(digit) => :move(try Crack.all.first_where(crack => crack.number() == digit.to_digit(10)))
    else => none
  }
}
