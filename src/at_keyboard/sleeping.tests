// Falling asleep, what wakes her, and holding z down.
import extra/term_ui as ui
import ../app { App }
import ../body { Body }
import ../den
import ../game { Game }
import ../helpers/keyboard {
  first_turn, game_after, render, screen_after, shut_in_by_his_back, turn_of_sleep, type_keys,
}
import ../helpers/reading { message, messages, turns_left }
import ../helpers/robot { Robot }
import ../helpers/setups

test "she can only sleep in the nest" {
  expect screen_after("kz").contains("only sleep in your nest")
}

test "she sleeps on by the clock, until a key wakes her without taking a turn" {
  var shown = App.new(1), session = ui.Session.new((80, 24))
  session.send_keys(" z")
  _ = render(edit session, edit shown)
  for _ in 0..9 {
    session.advance(turn_of_sleep)
    _ = render(edit session, edit shown)
  }

  expect shown.game.turn == 10 and shown.game.body.belly == 290
  session.send_keys("k")
  expect render(edit session, edit shown).text().contains("You wake up.")
  session.advance(1s)
  _ = render(edit session, edit shown)
  expect shown.game.turn == 10 and shown.game.vole == den.nest
}

// Lets the clock run until something wakes her, and returns the text on the screen.
fn sleep_on(edit shown: App) -> Text {
  var session = ui.Session.new((80, 24))
  loop {
    screen = render(edit session, edit shown).text()
    if shown.mode is not :asleep { return screen }
    session.advance(turn_of_sleep)
  }
}

test "she sleeps until she eats the nest's last seed, and then until the new week" {
  var shown = first_turn()
  asleep = type_keys(edit shown, "kkkkk{".".repeat(40)}jjjjjz")
  expect message(asleep) == "Zzz" and asleep.contains("Press space to wake up.")
  expect turns_left(asleep) == 49
  woken = sleep_on(edit shown)
  expect message(woken) == "You wake, and eat the last seed in the nest."
  expect turns_left(woken) == 20
  _ = type_keys(edit shown, "z")
  expect message(sleep_on(edit shown)) == "You wake to a new week. The weather turns to south wind."
  expect shown.game.turn == 100
}

test "if she's asleep, the help or the question about quitting gets her up without a word" {
  var shown = first_turn()
  _ = type_keys(edit shown, "z{each("?", "q")} ")
  screen = sleep_on(edit shown)
  expect shown.mode is :awake and message(screen) == "" and turns_left(screen) == 99
}

test "a key with Ctrl or Alt doesn't wake her" {
  var shown = App.new(1)

  // These are Ctrl with the up arrow, Ctrl-K, Alt-k and Shift-Tab.
  _ = type_keys(edit shown, " z" + each("\x1b[1;5A", "\x0b", "\x1bk", "\x1b[Z"))
  expect shown.mode is :asleep
}

test "holding z down doesn't wake her" {
  var shown = App.new(1)
  _ = type_keys(edit shown, " zz")
  expect shown.mode is :asleep and shown.game.turn == 1
}

// Holds z down, so that it repeats this many times with a pause between them.
fn hold_z(edit shown: App, repeats: Int, pause: Duration) -> Text {
  var session = ui.Session.new((80, 24))
  for _ in 0..repeats {
    session.send_keys("z")
    _ = render(edit session, edit shown)
    session.advance(pause)
  }

  render(edit session, edit shown).text()
}

test "holding z down for five seconds doesn't freeze her" {
  var shown = App.new(1)
  shown.carry_on()
  expect hold_z(edit shown, 150, 33ms).contains("You wake up shivering.")
  expect shown.game.body.warmth == 33
}

test "once she's startled, any key but z gets her up without taking a turn" {
  var shown = App.new(1)
  shown.carry_on()
  expect hold_z(edit shown, 150, 33ms).contains("Press space to get up.")
  turn = shown.game.turn
  screen = type_keys(edit shown, each(" ", "k", "x"))
  expect shown.game.turn == turn and screen.contains("You're freezing")
  expect not screen.contains("get up")
}

test "once hunger has startled her, she may sleep again, a turn at a time" {
  var shown = app.showing(game.arranged(setups.with_empty_nest(), body: Body { belly: 100 }), "")
  expect hold_z(edit shown, 10, 33ms).contains("Hunger wakes you.") and shown.game.turn == 1

  // It's the same hunger, so it doesn't startle her again.
  _ = type_keys(edit shown, " zzz")
  expect shown.game.turn == 4 and shown.game.body.belly == 96
}

const too_cold = "You're too cold to sleep."

test "if she comes home freezing, holding z doesn't freeze her to death" {
  var shown = App.new(1)
  screen = type_keys(edit shown, " kLHHllllj" + "z".repeat(20))
  expect shown.game.outcome() is none
  expect screen.contains(too_cold) and screen.contains("You're freezing. Climb onto the bear.")
  expect screen.contains("south wind in 74 turns")
  expect type_keys(edit shown, ".").contains("south wind in 73 turns")
  outside = type_keys(edit shown, "kz")
  expect outside.contains("You can only sleep in your nest.")
  expect outside.contains("south wind in 72 turns")
}

test "once the cold has woken her, she can't go back to sleep" {
  var shown = App.new(1)
  shown.carry_on()
  woken = hold_z(edit shown, 150, 33ms)
  expect woken.contains("You wake up shivering.") and woken.contains("Press space to get up.")
  expect woken.contains("south wind in 33 turns")
  screen = type_keys(edit shown, " z")
  expect screen.contains(too_cold) and screen.contains("south wind in 33 turns")
}

test "if she's startled, the help gets her up, and what woke her is still shown" {
  var shown = first_turn()
  _ = type_keys(edit shown, "z")
  startled = sleep_on(edit shown)
  expect startled.contains("Press space to get up.") and turns_left(startled) == 33
  up = type_keys(edit shown, "? ")
  expect not messages(up).contains("get up") and message(up) == "You wake up shivering."
  refused = type_keys(edit shown, "z")
  expect message(refused) == too_cold and turns_left(refused) == 33
}

test "shut in and freezing, she can't sleep and isn't told to, until he has warmed her" {
  shut_in = game_after(shut_in_by_his_back())
  var shown = app.showing(game.arranged(shut_in, body: Body { warmth: 33 }), "")
  screen = type_keys(edit shown, "z")
  expect screen.contains(too_cold) and screen.contains("You're freezing, but he's warming you.")
  expect screen.lines().has("You're shut in. Press t to nip him until he moves.")
  expect shown.game.turn == shut_in.turn
  expect type_keys(edit shown, ".").contains("until he moves, or z to sleep.")
  _ = type_keys(edit shown, "z")
  expect shown.mode is :asleep
}

// Whether she's cold, whether she's starving, and whether the door is marked.
fn dangers(state: Game) -> [Bool; 3] {
  [state.body.warmth < 34, state.body.belly < 100, state.bear.threatens(den.doorstep)]
}

// Sleeps until the winter ends or a danger begins, unless she's freezing already.
fn slept_until_danger(start: Game) -> Game {
  var state = start
  while state.outcome() is none and state.body.warmth >= 34 {
    had = dangers(state)
    state.play(:sleep)
    for at, is_so in dangers(state) {
      if is_so and not had[at] { return state }
    }
  }

  state
}

// Returns the moments of a winter at which she comes home.
fn homecomings(number: Int) -> List<App> {
  var found = List<App>(), was_out = false
  for shown in robot.moments(number, Robot {}) {
    if was_out and shown.game.vole == den.nest { found.push(shown) }
    was_out = shown.game.vole != den.nest
  }

  found
}

test "however long z is held down, she sleeps just until the next danger begins" {
  set_time_limit(120s)

  // The key repeats faster than she sleeps, or slower.
  pause = each(30ms, 100ms)
  var met = Set<Int>()
  for start in homecomings(2) {
    expected = slept_until_danger(start.game)
    var shown = copy start
    _ = hold_z(edit shown, (expected.turn - start.game.turn) * 3 / 2 + 30, pause)
    expect shown.game.turn == expected.turn
    if dangers(expected).find(true) is some(danger) { met.add(danger) }
  }

  // If the balance changes and this fails, try another winter.
  expect met.size == 3
}

test "each danger startles her as it begins, even while she's sleeping through another" {
  var while_in_danger = 0
  for start in List.filled_by(8, number => number).flat_map(number => homecomings(number)) {
    var shown = copy start
    while shown.game.outcome() is none {
      if shown.game.body.is_cold() {
        shown.act(:wait)
        continue
      }

      had = dangers(shown.game)
      shown.act(:sleep)
      is_new = List.filled_by(3, at => dangers(shown.game)[at] and not had[at]).has(true)
      expect (shown.mode is :startled) == (is_new and shown.game.outcome() is none)
      if is_new and had.has(true) { while_in_danger += 1 }
    }
  }

  expect while_in_danger > 0
}
