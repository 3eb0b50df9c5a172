import ./body { Body }
import ./comfort
import ./den
import ./game { Game }
import ./helpers/keyboard { game_after, render, screen_after, shut_in_by_his_back, type_keys }
import ./helpers/reading { message }
import ./helpers/robot { Robot }
import ./helpers/setups
import ./seeds { Cache }

test "arrows, hjkl and wasd all walk" {
  screen = screen_after(each("\x1b[A\x1b[D\x1b[D\x1b[C", "khhl", "waad"))
  expect screen.contains("~@==") and screen.contains("()")
}

test "each key does what the README says" {
  // She's on his belly, under the crack in the roof that she has opened.
  there = "kkk" + "h".repeat(7) + "kkkkk "
  (keys, action) = each(
    ("\x1b[Akw", Action.walk(:north)),
    ("\x1b[Cld", Action.walk(:east)),
    ("\x1b[Bjs", Action.walk(:south)),
    ("\x1b[Dha", Action.walk(:west)),
    (" \r ", Action.work),
    ("ttt", Action.tickle),
    ("...", Action.wait),
  )
  var expected = game_after(there)
  for _ in 0..3 { expected.play(action) }
  expect game_after(there + keys) == expected
}

fn message_after(keys: Str) -> Text { message(screen_after(keys)) }

test message_after {
  "j"        => "The earth is frozen hard."
  " "        => "There's nothing to do here."
  "t"        => "Climb onto him first."
  "kkkkkt"   => "The fur on his back is too thick. Try a paw, an ear or his nose."
  "kll "     => "You have no moss. Pull some out of another crack."
  "kkkklll " => "Your seeds are right here, under all this bear."
}

test "she's told when she has frozen" {
  expect screen_after("k" + "h".repeat(4) + ".".repeat(100)).contains("You froze in week 1")
}

test "the bear's face is drawn" { expect screen_after("").contains("░░╰╯░░░░░░╰╯░░") }

test "a stir marks the floor that he'll cover, and the cells that he'll leave" {
  to_west_crack = "kkk" + "h".repeat(15) + "kkkkkk"
  calm = screen_after(to_west_crack)
  expect not calm.contains("!!") and not calm.contains("//")
  stirring = screen_after(to_west_crack + " ")
  expect stirring.contains("!!") and stirring.contains("//") and stirring.contains("@%")
}

test "a stir shows which caches he's about to lift off, and which he'll stay on" {
  var app = App.new(1)
  lines = type_keys(edit app, " kkk" + "h".repeat(15) + "kkkkkk ").lines()
  to = app.game.bear.stir?.to else panic("he isn't stirring")
  (left, kept) = (Cache.north_east.cell, Cache.south_west.cell)
  expect not to.covers(left) and to.covers(kept)
  expect lines[left.row + 1].char_list()[left.column * 2] == '/'
  expect lines[kept.row + 1].char_list()[kept.column * 2] == '1'
}

test "the caches show their numbers through the bear" { expect screen_after("").count("12") == 4 }

test "the top line gives the week and the forecast" {
  expect screen_after("..").contains(
    "Week 1 of 10: still air   Forecast: {Game.new(1).winter.on_turn(100).title} in 98 turns"
  )
}

test "she's told of the moss, the countdown and the seeds that he leaves" {
  to_west_crack = "kkk" + "h".repeat(15) + "kkkkkk"
  expect screen_after(to_west_crack).contains("Space pulls the moss out")
  expect screen_after(to_west_crack + " ").contains("You tug the moss out.")
  expect screen_after(to_west_crack + " .").contains("Moves in 4")
  expect screen_after(to_west_crack + " llll.").contains("moved off some of your seeds")
}

test "she's warned before she starves, and told when she has" {
  expect screen_after("k".repeat(8) + ".".repeat(60)).contains("You're starving")
  expect screen_after("k".repeat(8) + ".".repeat(100)).contains("You starved in week 2")
}

test "she sleeps on by the clock, until a key wakes her without taking a turn" {
  var app = App.new(1), session = ui.Session.new((80, 24))
  session.send_keys(" z")
  _ = render(edit session, edit app)
  for _ in 0..9 {
    session.advance(sleeping_turn)
    _ = render(edit session, edit app)
  }

  expect app.game.turn == 10 and app.game.body.belly == 290
  session.send_keys("k")
  expect render(edit session, edit app).text().contains("You wake up.")
  session.advance(1s)
  _ = render(edit session, edit app)
  expect app.game.turn == 10 and app.game.vole == den.nest
}

test "a key with Ctrl or Alt doesn't wake her" {
  var app = App.new(1)

  // These are Ctrl with the up arrow, Ctrl-K, Alt-k and Shift-Tab.
  _ = type_keys(edit app, " z" + each("\x1b[1;5A", "\x0b", "\x1bk", "\x1b[Z"))
  expect app.mode is :asleep
}

test "holding z down doesn't wake her" {
  var app = App.new(1)
  _ = type_keys(edit app, " zz")
  expect app.mode is :asleep and app.game.turn == 1
}

// Holds z down, so that it repeats this many times with a pause between them.
fn hold_z(edit app: App, repeats: Int, pause: Duration) -> Text {
  var session = ui.Session.new((80, 24))
  for _ in 0..repeats {
    session.send_keys("z")
    _ = render(edit session, edit app)
    session.advance(pause)
  }

  render(edit session, edit app).text()
}

test "holding z down for five seconds doesn't freeze her" {
  var app = App.new(1)
  app.mode = :awake
  expect hold_z(edit app, 150, 33ms).contains("You wake up shivering.")
  expect app.game.body.warmth == 33
}

const too_cold = "You're too cold to sleep."

test "if she comes home freezing, holding z doesn't freeze her to death" {
  var app = App.new(1)
  screen = type_keys(edit app, " kLHHllllj" + "z".repeat(20))
  expect app.game.outcome() is none
  expect screen.contains(too_cold) and screen.contains("You're freezing. Climb onto the bear.")
  expect screen.contains("south wind in 74 turns")
  expect type_keys(edit app, ".").contains("south wind in 73 turns")
  outside = type_keys(edit app, "kz")
  expect outside.contains("You can only sleep in your nest.")
  expect outside.contains("south wind in 72 turns")
}

test "once the cold has woken her, she can't go back to sleep" {
  var app = App.new(1)
  app.mode = :awake
  woken = hold_z(edit app, 150, 33ms)
  expect woken.contains("You wake up shivering.") and woken.contains("Press space to get up.")
  expect woken.contains("south wind in 33 turns")
  screen = type_keys(edit app, " z")
  expect screen.contains(too_cold) and screen.contains("south wind in 33 turns")
}

test "once she's startled, any key but z gets her up without taking a turn" {
  var app = App.new(1)
  app.mode = :awake
  expect hold_z(edit app, 150, 33ms).contains("Press space to get up.")
  turn = app.game.turn
  screen = type_keys(edit app, each(" ", "k", "x"))
  expect app.game.turn == turn and screen.contains("You're freezing")
  expect not screen.contains("get up")
}

test "once hunger has startled her, she may sleep again, a turn at a time" {
  var shown = app.showing(game.arranged(setups.with_empty_nest(), body: Body { belly: 100 }), "")
  expect hold_z(edit shown, 10, 33ms).contains("Hunger wakes you.") and shown.game.turn == 1

  // It's the same hunger, so it doesn't startle her again.
  _ = type_keys(edit shown, " zzz")
  expect shown.game.turn == 4 and shown.game.body.belly == 96
}

test "shut in and freezing, she can't sleep and isn't told to, until he has warmed her" {
  shut_in = game_after(shut_in_by_his_back())
  var shown = app.showing(game.arranged(shut_in, body: Body { warmth: 33 }), "")
  screen = type_keys(edit shown, "z")
  expect screen.contains(too_cold) and screen.contains("You're freezing, but he's warming you.")
  expect screen.lines().has("You're shut in. Press t to nip him until he moves.")
  expect shown.game.turn == shut_in.turn
  expect type_keys(edit shown, ".").contains("until he moves, or z to sleep.")
  _ = type_keys(edit shown, "z")
  expect shown.mode is :asleep
}

// Whether she's cold, whether she's starving, and whether the door is marked.
fn dangers(state: Game) -> [Bool; 3] {
  [state.body.warmth < 34, state.body.belly < 100, state.bear.threatens(den.doorstep)]
}

// Sleeps until the winter ends or a danger begins, unless she's freezing already.
fn slept_until_danger(start: Game) -> Game {
  var state = start
  while state.outcome() is none and state.body.warmth >= 34 {
    had = dangers(state)
    state.play(:sleep)
    for at, is_so in dangers(state) {
      if is_so and not had[at] { return state }
    }
  }

  state
}

// Returns the moments of a winter at which she comes home.
fn homecomings(number: Int) -> List<App> {
  var found = List<App>(), was_out = false
  for shown in robot.moments(number, Robot {}) {
    if was_out and shown.game.vole == den.nest { found.push(shown) }
    was_out = shown.game.vole != den.nest
  }

  found
}

test "however long z is held down, she sleeps just until the next danger begins" {
  set_time_limit(120s)

  // The key repeats faster than she sleeps, or slower.
  pause = each(30ms, 100ms)
  var met = Set<Int>()
  for start in homecomings(2) {
    expected = slept_until_danger(start.game)
    var app = copy start
    _ = hold_z(edit app, (expected.turn - start.game.turn) * 3 / 2 + 30, pause)
    expect app.game.turn == expected.turn
    if dangers(expected).find(true) is some(danger) { met.add(danger) }
  }

  // If the balance changes and this fails, try another winter.
  expect met.size == 3
}

test "each danger startles her as it begins, even while she's sleeping through another" {
  var while_in_danger = 0
  for start in List.filled_by(8, number => number).flat_map(number => homecomings(number)) {
    var app = copy start
    while app.game.outcome() is none {
      if app.game.body.is_cold() {
        app.act(:wait)
        continue
      }

      had = dangers(app.game)
      app.act(:sleep)
      is_new = List.filled_by(3, at => dangers(app.game)[at] and not had[at]).has(true)
      expect (app.mode is :startled) == (is_new and app.game.outcome() is none)
      if is_new and had.has(true) { while_in_danger += 1 }
    }
  }

  expect while_in_danger > 0
}

test "she can only sleep in the nest" {
  expect screen_after("kz").contains("only sleep in your nest")
}

test "the help comes first, fits the screen, and comes back without taking a turn" {
  var app = App.new(1)
  page = type_keys(edit app, "")
  expect page.contains("Press space to go on.") and not page.contains("…")
  expect type_keys(edit app, " k?") == page
  expect type_keys(edit app, "k").contains("Week 1") and app.game.turn == 1
}

// Types some keys, makes the terminal too small, and types some more.
fn quits(keys: Str, keys_while_small: Str) -> Bool {
  var app = App.new(1), session = ui.Session.new((80, 24))
  session.send_keys(keys)
  _ = render(edit session, edit app)
  session.resize((40, 10))
  session.send_keys(keys_while_small)
  _ = render(edit session, edit app)
  session.has_quit()
}

test quits {
  "q", ""                    => true
  " kq", ""                  => false
  " kqq", ""                 => true
  " kq q", ""                => false
  " k?q", ""                 => false
  " zq", ""                  => false
  " k{".".repeat(100)}q", "" => true
  "", "q"                    => true
  " k", "q"                  => false
  " k", "qq"                 => true
  " k", "q q"                => false
  " kq", "q"                 => true
  " kq", " q"                => false
  " kq", "Kq"                => false
  " kq", "\x1b[1;2Aq"        => false
  " k?", "q"                 => false
  " z", "q"                  => false
  " k{".".repeat(100)}", "q" => true
}

test "the question about quitting is shown, and no time passes behind it or the help" {
  (keys, shown) = each(("q", "Press q again to quit"), ("?", "Press space to go on."))
  var app = App.new(1), session = ui.Session.new((80, 24))
  session.send_keys(each(" k", " z") + keys)
  for _ in 0..5 {
    expect render(edit session, edit app).text().contains(shown) and app.game.turn == 1
    session.advance(sleeping_turn)
  }
}

test "a screen that's too small asks before quitting, and she can stay" {
  var app = App.new(1), session = ui.Session.new((40, 10))
  app.act(:wait)
  session.send_keys("q")
  expect render(edit session, edit app).text().contains("This winter won't be saved.")
  session.send_keys(" ")
  expect render(edit session, edit app).text().contains("The bear needs 80 columns")
  expect app.game.turn == 1 and not session.has_quit()
}

test "she doesn't sleep on while the screen is too small" {
  var app = App.new(1), session = ui.Session.new((80, 24))
  session.send_keys(" z")
  _ = render(edit session, edit app)
  session.resize((79, 24))
  for _ in 0..5 {
    _ = render(edit session, edit app)
    session.advance(sleeping_turn)
  }

  expect app.game.turn == 1 and app.mode is :asleep
}

test "another winter can be started only when this one is over" {
  var app = App.new(7)
  _ = type_keys(edit app, " knr")
  expect app.winter_number == 7 and app.game.turn == 1
  _ = type_keys(edit app, ".".repeat(100) + "r")
  expect app.winter_number == 7 and app.game == Game.new(7)
  _ = type_keys(edit app, "k" + ".".repeat(100) + "n")
  expect app.winter_number == 8 and app.game == Game.new(8)
}

test "a screen that's too small stops the game" {
  columns = each(0, 1, 79, 80, 200)
  rows = each(0, 1, 23, 24, 60)
  var app = App.new(1), session = ui.Session.new((columns, rows))
  session.send_keys(" k")
  _ = render(edit session, edit app)
  expect app.game.turn == if columns >= 80 and rows >= 24 { 1 } else { 0 }
}

test "she can't scurry while the screen is too small" {
  var app = App.new(1), session = ui.Session.new((79, 24))
  app.mode = :awake
  session.send_keys(each("K", "\x1b[1;2A"))
  _ = render(edit session, edit app)
  expect app.game == Game.new(1)
}

test "shut in by his back, she can get out by pressing t" {
  shut_in = game_after(shut_in_by_his_back())
  expect shut_in.turn == 63 and shut_in.vole == den.nest
  expect shut_in.bear.posture.part_at(den.doorstep) == :back
  expect screen_after(shut_in_by_his_back())
    .contains("You're shut in. Press t to nip him until he moves, or z to sleep.")
  expect game_after(shut_in_by_his_back() + "t.....k").vole == den.doorstep
}

test "one nip gets his back off the door, and she's clear before he comes back" {
  var app = App.new(1)
  nipped = type_keys(edit app, " " + shut_in_by_his_back() + "t")
  expect nipped.contains("Nip on his back") and nipped.contains("Moves in 5")
  expect nipped.contains("He's about to move off your door. Leave as soon as he does.")
  moved = type_keys(edit app, ".....")
  expect moved.contains("Flat on his back") and not app.game.is_door_blocked()
  expect not moved.contains("Nip")
  _ = type_keys(edit app, "k")
  expect app.game.bear.threatens(den.doorstep) and app.game.bear.stir?.turns_left == 5
  _ = type_keys(edit app, "kkkkk")
  expect app.game.is_door_blocked() and app.game.body.bruises == 0
}

fn shut_in_by_his_paw() -> Text { "{"k".repeat(16)}lll {"j".repeat(15)}hh hj..." }

test "it takes three nips to outweigh a discomfort of 25, however long she waits between them" {
  var app = App.new(1)
  _ = type_keys(edit app, " " + shut_in_by_his_paw())
  start = app.game
  expect start.is_shut_in() and start.bear.posture.part_at(den.doorstep) == :paw
  for key in ("tt" + ".".repeat(each(0, 20))).chars {
    _ = type_keys(edit app, "{key}")
    expect app.game.bear.posture == start.bear.posture and app.game.bear.stir is none
  }

  stirring = type_keys(edit app, "t")
  expect stirring.contains("Nip on his paw") and stirring.contains("Moves in 5")
  expect type_keys(edit app, ".....").contains("Flat on his back")
  expect not app.game.is_door_blocked()
  expect comfort.discomfort(app.game.bear.posture, app.game.nuisances())
    == comfort.discomfort(start.bear.posture, app.game.nuisances()) + 25
}

test "with the door clear, t in the nest is refused and takes no turn" {
  expect message_after("t") == "Climb onto him first." and game_after("t") == Game.new(1)
}

test "freezing, she's told to climb onto him only until she has" {
  beside_him = ".".repeat(70) + "kkkk"
  expect screen_after(beside_him).contains("You're freezing. Climb onto the bear.")
  on_him = screen_after(beside_him + "k")
  expect on_him.lines()[2].ends_with(" +5")
  expect on_him.contains("You're freezing, but he's warming you.")
}

test "the panel warns of the door while the warning under the map is about something else" {
  var app = App.new(1)
  screen = type_keys(edit app, " KLJKHKhJt")
  expect screen.contains("You're starving. Find a seed.") and not screen.contains("lie across")
  expect screen.contains("Moves in 5") and screen.contains("south wind in 32 turns")
  expect screen.contains("Will block your door!") and not screen.contains("Blocking")
  waited = type_keys(edit app, "....")
  expect waited.contains("Will block your door!") and waited.contains("south wind in 28 turns")
  blocked = type_keys(edit app, ".")
  expect blocked.contains("Blocking your door!") and not blocked.contains("Will block")
  expect blocked.contains("south wind in 27 turns")
}
