// Scurrying, as a player sees it at the keyboard.
import random
import ../app { App }
import ../bear
import ../body { Body }
import ../den { Direction }
import ../game { Game }
import ../helpers/keyboard { first_turn, screen_after, shut_in_by_his_back, type_keys }
import ../helpers/reading { message, plan_line }
import ../helpers/setups
import ../helpers/turns { after, can_get_clear }
import ../helpers/robot { Robot }
import ../seeds { Cache }
import ../words

const shift_up = "\x1b[1;2A"
const shift_down = "\x1b[1;2B"
const shift_right = "\x1b[1;2C"
const shift_left = "\x1b[1;2D"

const not_that_way = "Not that way. He's about to come down there."

// Presses a key in week 1, and checks how far she goes and what the top line then counts down to.
// Returns the text on the screen.
fn expect_scurry(edit shown: App, key: Str, steps: Int, turns_left: Int) -> Text {
  from = shown.game.vole
  screen = type_keys(edit shown, key)
  expect robot.steps(from, shown.game.vole) == steps
  expect screen.lines()[0].ends_with("south wind in {turns_left} turns")
  screen
}

test "she stops for news, at a wall and at moss, and only a first step is refused aloud" {
  (north, east) = each(("K", "L"), ("W", "D"), (shift_up, shift_right))
  var shown = first_turn()
  expect message(expect_scurry(edit shown, north, steps: 12, turns_left: 88))
    == "He has moved off some of your seeds!"
  expect message(expect_scurry(edit shown, north, steps: 4, turns_left: 84)) == ""
  expect expect_scurry(edit shown, east, steps: 3, turns_left: 81)
    .contains("Space pulls the moss out of this crack.")
  expect not expect_scurry(edit shown, east, steps: 4, turns_left: 77).contains("frozen hard")
  expect message(expect_scurry(edit shown, east, steps: 0, turns_left: 77))
    == "The earth is frozen hard."
}

test "she passes a crack that she can't work, and stops on the doorstep and when she's freezing" {
  west = each("H", "A", shift_left)
  var shown = first_turn()
  _ = type_keys(edit shown, "k")
  _ = expect_scurry(edit shown, "L", steps: 8, turns_left: 91)
  _ = expect_scurry(edit shown, west, steps: 8, turns_left: 83)
  expect shown.game.vole == den.doorstep
  expect expect_scurry(edit shown, west, steps: 4, turns_left: 79)
    .contains("You're freezing. Climb onto the bear.")
  _ = expect_scurry(edit shown, west, steps: 1, turns_left: 78)
}

test "she stops on a cache, even under him" {
  var shown = first_turn()
  _ = type_keys(edit shown, "kkkk")
  expect expect_scurry(edit shown, "L", steps: 3, turns_left: 93)
    .contains("Coax him off these seeds with a draft or a drip.")
  expect shown.game.vole == Cache.south_east.cell
}

test "going south, she crosses the doorstep into the nest" {
  var shown = first_turn()
  _ = type_keys(edit shown, "kkk")
  _ = expect_scurry(edit shown, each("J", "S", shift_down), steps: 3, turns_left: 94)
  expect shown.game.vole == den.nest
}

test "she can scurry through a plan, and a new week stops her and is crossed off" {
  var shown = first_turn()
  _ = type_keys(edit shown, "p2fpKKL .....l")
  expect expect_scurry(edit shown, "J", steps: 3, turns_left: 71).contains("Space digs up a seed.")
  _ = type_keys(edit shown, " ".repeat(6))
  at_crack = expect_scurry(edit shown, "J", steps: 3, turns_left: 62)
  expect at_crack.contains("Space plugs this crack.")
  expect plan_line(at_crack) == "Plan: wait for the new week."
  new_week = type_keys(edit shown, ".".repeat(59) + "H")
  expect shown.game.turn == 100 and new_week.contains("Week 2 of 10")
  expect message(new_week) == "The weather turns to south wind." and plan_line(new_week) is none
}

test "starving, she stops after every step" {
  var shown = first_turn()
  _ = type_keys(edit shown, "kkkkk" + ".".repeat(58))
  expect expect_scurry(edit shown, "H", steps: 4, turns_left: 33)
    .contains("You're starving. Find a seed.")
  _ = expect_scurry(edit shown, "H", steps: 1, turns_left: 32)
}

test "shut in, she's told why she can't scurry out" {
  var shown = first_turn()
  _ = type_keys(edit shown, shut_in_by_his_back())
  expect shown.game.is_shut_in()
  expect message(expect_scurry(edit shown, "K", steps: 0, turns_left: 37))
    == "He's lying across the door of your nest."
}

test "old news and an old refusal don't stop her" {
  expect screen_after("jK") == screen_after("k".repeat(12))
  expect screen_after("KK") == screen_after("k".repeat(16))
}

test "she doesn't scurry in the plan, and asleep she only wakes" {
  var shown = first_turn()
  expect type_keys(edit shown, "pK{shift_up}p").contains("in 100 turns")
  expect shown.game.vole == den.nest
  expect message(type_keys(edit shown, "zK")) == "You wake up." and shown.game.vole == den.nest
}

test "wherever a walking key doesn't walk, a scurrying key does just what it does" {
  var start = App.new(1)
  _ = type_keys(
    edit start,
    each("", " k?", " kq", " kp23", " kp2?", " kp2q", " z", " k{".".repeat(100)}"),
  )
  expect_as_walking_keys(start)
}

test "startled, she only gets up" {
  var start = first_turn()
  while start.mode is not :startled { start.act(:sleep) }
  expect_as_walking_keys(start)
}

fn expect_as_walking_keys(start: App) {
  for (walking, scurrying) in [
    ("k", ["K", "W", shift_up]),
    ("l", ["L", "D", shift_right]),
    ("j", ["J", "S", shift_down]),
    ("h", ["H", "A", shift_left]),
  ] {
    var walked = copy start
    screen = type_keys(edit walked, walking)
    for key in scurrying {
      var shown = copy start
      expect type_keys(edit shown, key) == screen and shown == walked and shown.game == start.game
    }
  }
}

test "other modified keys are still ignored" {
  // These are Ctrl, Alt, and Ctrl with Shift, with the up arrow, and then Shift with Home.
  key = each("\x1b[1;5A", "\x1b[1;3A", "\x1b[1;6A", "\x1b[1;2H")
  before = each("", "?")
  expect screen_after(before + key) == screen_after(before)
}

test "she stops in time for a stir that began on her way, where walking on would squash her" {
  expect screen_after("kkkk" + "h".repeat(12)).contains("He comes down on you!")
  var shown = first_turn()
  _ = type_keys(edit shown, "kkkk")
  screen = expect_scurry(edit shown, "H", steps: 11, turns_left: 85)
  expect screen.contains("Moves in 1") and screen.contains("!!") and message(screen) == not_that_way
  expect shown.game.body.bruises == 0 and can_get_clear(shown.game)
}

test "she isn't left on the marks with no time to get off them" {
  var shown = first_turn()
  expect type_keys(edit shown, "LKjjjLHKLHKJ").contains("He'll be on top of you in 2 turns.")
  expect shown.game.body.bruises == 0 and can_get_clear(shown.game)
  _ = type_keys(edit shown, "j")
  expect not can_get_clear(shown.game)
}

test "marks that were on the screen as she set out stop her at the same place" {
  expect screen_after("kkkk" + "h".repeat(7)).contains("Moves in 5")
  expect screen_after("kkkk" + "h".repeat(7) + "H") == screen_after("kkkkH")
}

test "however often she tries to scurry under him she's told no, but she can still walk there" {
  var shown = first_turn()
  _ = type_keys(edit shown, "kkkk")
  for (key, steps) in [("H", 11), ("H", 0), ("K", 0)] {
    screen = expect_scurry(edit shown, key, steps, turns_left: 85)
    expect shown.game.body.bruises == 0
    expect message(screen) == not_that_way and screen.contains("Moves in 1")
  }

  expect message(expect_scurry(edit shown, "h", steps: 1, turns_left: 84))
    .starts_with("He comes down on you!")
}

test "once the winter is over, scurrying toward his marks does just what walking does" {
  var shown = first_turn()
  _ = type_keys(edit shown, "kkkkH")
  expect_as_walking_keys(app.showing(game.arranged(shown.game, body: Body { warmth: 0 }), ""))
}

test "she scurries over marks while there's time" {
  var shown = first_turn()
  expect type_keys(edit shown, "KH").contains("Moves in 2")
  expect shown.game.bear.threatens(shown.game.vole.toward(:south))
  expect message(expect_scurry(edit shown, "J", steps: 2, turns_left: 76))
    == "He has moved off some of your seeds!"
  expect shown.game.body.bruises == 0
}

const door_warning = "He's about to lie across your door."

test "she stops as he starts to stir toward her door, but not if she sets out during that stir" {
  var shown = first_turn()
  expect type_keys(edit shown, "KtKjKL JK  Jt kH").contains("south wind in 53 turns")
  screen = expect_scurry(edit shown, "J", steps: 7, turns_left: 46)
  expect screen.contains(door_warning) and screen.contains("Moves in 5") and message(screen) == ""
  expect screen.contains("Will block your door!")
  _ = expect_scurry(edit shown, "J", steps: 4, turns_left: 42)
  expect shown.game.vole == den.nest
}

test "she stops for a stir toward her door even if it starts on her first step" {
  var shown = first_turn()
  expect type_keys(edit shown, "KHlt").contains("south wind in 76 turns")
  expect expect_scurry(edit shown, "J", steps: 1, turns_left: 75).contains(door_warning)
}

type Stop = refusal | news | cache | moss | doorstep | door | cold | hunger | marks

fn would_move_moss(state: Game) -> Bool {
  after(state, :work) is some(worked) and worked.moss != state.moss
}

fn would_come_to_harm(state: Game, way: Direction) -> Bool {
  after(state, :walk(way)) is some(next)
    and (next.body.bruises > state.body.bruises or not can_get_clear(next))
}

// The rules in README.md. Takes single steps, and returns all her reasons for stopping.
fn walk_until_stopped(edit shown: App, way: Direction) -> List<Stop> {
  if after(shown.game, :walk(way)) is none {
    shown.act(:walk(way))
    return [:refusal]
  }

  if would_come_to_harm(shown.game, way) { return [:marks] }
  loop {
    before = copy shown.game
    shown.act(:walk(way))
    now = copy shown.game
    reasons = Stop.all.filter(reason => match reason {
      :refusal => after(now, :walk(way)) is none
      :news => words.news(before, now, false) != ""
      :cache => Cache.all.any(cache => cache.cell == now.vole and now.seeds.left_in(cache) > 0)
      :moss => would_move_moss(now) and not would_move_moss(before)
      :doorstep => now.vole == den.doorstep and before.vole.row == now.vole.row
      :door => before.bear.stir is none
        and now.bear.stir is some(stir)
        and stir.to.covers(den.doorstep)
        and not now.is_door_blocked()
      :cold => now.body.warmth < 34
      :hunger => now.body.belly < 100
      :marks => would_come_to_harm(now, way)
    })

    if not reasons.is_empty() { return reasons }
  }
}

// Returns the moments of a winter that's played carelessly, with some planning.
fn careless_moments(number: Int) -> List<App> {
  var found = List<App>(), rng = random.new(u32(number))
  _ = robot.play_winter(number, Robot { heeds_marks: false }, (edit shown) => {
    found.push(shown)
    if rng.below(20) == 0 { _ = type_keys(edit shown, "p{rng.below(8) + 1}fp") }
  })

  found
}

test "a scurry leaves everything as single steps would, and stops just where the rules say" {
  set_time_limit(120s)
  var sole_reasons = Set<Stop>()
  for number in 0..8 {
    for start in careless_moments(number) {
      for way in Direction.all {
        var scurried = copy start, walked = copy start
        scurried.scurry(way)
        reasons = walk_until_stopped(edit walked, way)
        if reasons is [reason] { sole_reasons.add(reason) }
        expect scurried == if reasons == [:marks] { app.told(walked, not_that_way) } else { walked }
      }
    }
  }

  // If the balance changes and this fails, play other winters.
  expect sole_reasons.size == Stop.all.size
}

// Scurries each way from here.
fn expect_no_harm(start: App) {
  for way in Direction.all {
    var shown = copy start
    shown.scurry(way)
    expect shown.game.body.bruises == start.game.body.bruises
    if shown.game.turn > start.game.turn {
      expect shown.game.outcome() is not none or can_get_clear(shown.game)
    }
  }
}

test "through careless winters, no scurry bruises her or leaves her without time to get clear" {
  set_time_limit(120s)
  for start in careless_moments(each(0..8)) { expect_no_harm(start) }
}

test "from on or beside any mark, no scurry bruises her or leaves her without time to get clear" (
  pick: u16,
) {
  set_time_limit(120s)
  stirs = bear.every_stir()
  sleeper = stirs[Int(pick) % stirs.size]
  for cell in den.cells.filter(cell => den.is_open(cell)) {
    if Direction.all.any(way => sleeper.threatens(cell.toward(way))) {
      expect_no_harm(app.showing(setups.standing_with(sleeper, cell), ""))
    }
  }
}
