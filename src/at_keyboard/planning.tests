// Planning, as a player sees it at the keyboard.
import random
import ../app { App }
import ../bear
import ../cracks { Crack }
import ../den { Cell }
import ../game { Game }
import ../helpers/keyboard { first_turn, screen_after, shut_in_by_his_back, type_keys }
import ../helpers/reading { message, panel, plan_line }
import ../helpers/setups
import ../helpers/turns
import ../posture { Posture }
import ../helpers/robot { Robot }
import ../words

fn panel_without_blanks(screen: Str) -> List<Text> { panel(screen).filter(line => line != "") }

fn steps(screen: Str) -> List<Text> {
  lines = panel_without_blanks(screen)
  lines[1..lines.size - 3].filter(line => line != "None yet")
}

// The moves, the seeds uncovered and the door, as in "1, 12, clear".
fn figures(screen: Str) -> Text {
  [moves, seeds, door] = panel_without_blanks(screen).last_items(3) else panic("the panel is empty")
  "{moves.trim_prefix("Moves ")}, {seeds.trim_prefix("Seeds uncovered ")}, {door.trim_prefix("Door ")}"
}

fn planned_posture(shown: App) -> Posture { shown.plan.foresee(shown.game).bear.posture }

test "she tries two steps, takes them back, and nothing has changed" {
  var shown = first_turn()
  before = type_keys(edit shown, "")
  expect before.contains("Press p to plan how to coax him off your seeds.")
  opened = type_keys(edit shown, "p")
  expect opened.lines()[0]
    == "Your plan   Week 1 of 10: still air   Forecast: south wind in 100 turns"
  expect figures(opened) == "0, 0, clear" and planned_posture(shown) == posture.first
  expect message(type_keys(edit shown, "4")) == "You have no moss. Pull some out of another crack."
  one_step = type_keys(edit shown, "2")
  expect figures(one_step) == "1, 12, clear" and message(one_step) == ""
  expect planned_posture(shown) == Posture { pose: :sprawled, down: 1 }
  expect message(type_keys(edit shown, "3"))
    == "You can carry only one tuft, and this crack is plugged already."
  two_steps = type_keys(edit shown, "4")
  expect figures(two_steps) == "2, 24, blocked"
  expect steps(two_steps) == ["Open north-east (2)", "Plug south-east (4)"]
  expect planned_posture(shown) == Posture { pose: :paws_south, down: 1 }
  expect type_keys(edit shown, "uu\x1b[A p") == before and shown.game == Game.new(1)
}

test "a step can take several moves, and a ninth is refused" {
  var shown = first_turn()
  expect figures(type_keys(edit shown, "p51")) == "4, 36, clear"
  expect planned_posture(shown) == Posture { pose: :paws_north, down: -1 }
  full = type_keys(edit shown, "uu77777777")
  expect figures(full) == "0, 0, clear" and steps(full).size == 8 and message(full) == ""
  refused = type_keys(edit shown, "7")
  expect message(refused) == "A plan can have only 8 steps. Press u to take one back."
  expect panel(refused) == panel(full)
}

test "it matters whether the weather turns before a step or after it" {
  var shown = first_turn()
  screen = type_keys(edit shown, "p2f")
  expect figures(screen) == "2, 12, blocked"
  expect steps(screen) == ["Open north-east (2)", "Wait for south wind"]
  expect message(type_keys(edit shown, "f"))
    == "The forecast reaches only one week ahead, and your plan has it already."
  expect figures(type_keys(edit shown, "uuf2")) == "3, 12, clear"
  expect planned_posture(shown) == Posture { pose: :curled, across: -1 }
}

test "moving other moss drops the plan" {
  var shown = first_turn()
  screen = type_keys(edit shown, "p6p{"k".repeat(16)}lll ")
  expect message(screen) == "You tug the moss out. You drop your plan."
    and plan_line(screen) is none
  opened = type_keys(edit shown, "p")
  expect steps(opened) == [] and figures(opened) == "1, 12, clear"
}

test "shut in, she can see that one nip would only get him off the door for a moment" {
  var shown = first_turn()
  _ = type_keys(edit shown, shut_in_by_his_back())
  expect shown.game.is_shut_in() and figures(type_keys(edit shown, "p")) == "0, 12, blocked"
  expect figures(type_keys(edit shown, "ptp")) == "2, 12, blocked"
  expected = planned_posture(shown)
  _ = type_keys(edit shown, "p.....")
  expect not shown.game.is_door_blocked()
  _ = type_keys(edit shown, "......")
  expect shown.game.bear.posture == expected and shown.game.bear.stir is none
}

test "Esc closes the plan as p does, and keeps its steps and the news" {
  expect screen_after("jp2\x1b") == screen_after("jp2p")
  expect message(screen_after("jp23p")) == "The earth is frozen hard."
  expect screen_after("jp23pp") == screen_after("jp2")
}

test "the help and the question about quitting come back to the plan" {
  expect screen_after("kp23?").contains("Press space to go on.")
  expect screen_after("kp23q").contains("Press q again to quit")
  expect screen_after("kp23" + each("? ", "?p", "?2", "q ", "qu", "?q ")) == screen_after("kp23")
}

test "other keys do nothing in the plan" {
  expect screen_after("kp23" + each("hjklwasd", " \r", "tz.", "nr", "09P", "\x1b[B"))
    == screen_after("kp23")
  expect message(screen_after("pu")) == "There's no step to take back."
}

test "p only wakes her if she's asleep, and does nothing once the winter is over" {
  expect message(screen_after("zp")) == "You wake up."
  dead = "k" + ".".repeat(100)
  expect screen_after(dead + "p") == screen_after(dead)
}

test "a new or restarted winter has no steps" {
  expect steps(screen_after("p2pk{".".repeat(100)}{each("n", "r")}p")) == []
}

const open_north_east = "Plan: open the north-east crack."
const settle_first = " Let him settle first."
const no_longer_holds = "Your plan no longer holds. Press p."

test "the line under the map leads her through the plan" {
  var shown = first_turn()
  expect plan_line(type_keys(edit shown, "p24p")) == open_north_east
  expect plan_line(type_keys(edit shown, "k".repeat(7))) == open_north_east + settle_first
  expect shown.game.bear.stir is not none
  expect plan_line(type_keys(edit shown, "k".repeat(9) + "lll")) == open_north_east
  expect plan_line(type_keys(edit shown, " ")) == "Plan: plug the south-east crack." + settle_first
  expect plan_line(type_keys(edit shown, ".....")) == "Plan: plug the south-east crack."
  expect shown.game.bear.posture == Posture { pose: :sprawled, down: 1 }
  opened = type_keys(edit shown, "p")
  expect steps(opened) == ["Plug south-east (4)"] and figures(opened) == "1, 24, blocked"
}

test "a tickle spoils the plan, until she has seen where it leads now" {
  var shown = first_turn()
  expect plan_line(type_keys(edit shown, "p2pkkkllll")) == open_north_east + settle_first
  expect plan_line(type_keys(edit shown, "t")) == no_longer_holds
  expect figures(type_keys(edit shown, "p")) == "2, 12, clear"
  expect planned_posture(shown) == Posture { pose: :curled }
  expect plan_line(type_keys(edit shown, "p")) == open_north_east + settle_first
}

test "a new week is crossed off if she planned for it, and otherwise can spoil the plan" {
  (keys, before, after) = each(
    ("pf2p", "Plan: wait for the new week.", "{open_north_east}{settle_first}"),
    ("p2p", open_north_east, "{no_longer_holds}"),
  )
  var shown = first_turn()
  expect plan_line(type_keys(edit shown, "{keys}{".".repeat(30)}kkkkk{".".repeat(64)}")) == before
  expect shown.game.turn == 99 and plan_line(type_keys(edit shown, ".")) == after
}

fn plan_line_after(keys: Str) -> Text? { plan_line(screen_after(keys)) }

test plan_line_after {
  "pp"                            => none
  "p21p"                          => "Plan: open the north-east crack."
  "p3p"                           => "Plan: open the east crack."
  "p5p"                           => "Plan: open the south-west crack."
  "p6p"                           => "Plan: open the west crack."
  "p7p"                           => "Plan: open the west roof crack."
  "p7pz"                          => "Plan: open the west roof crack."
  "p7pk{".".repeat(100)}"         => none
  "p2p{"k".repeat(16)}lll "       => none
  "p21p{"k".repeat(16)}lll ....." => "Plan: plug the north-west crack."
  "p28p{"k".repeat(16)}lll ....." => "Plan: plug the east roof crack."
}

test "the line gives way to the news, a warning and a hint, but only if they fill the room" {
  news_rows = each(0, 1, 2)
  has_hint = each(false, true)
  sleeper =
    bear.every_stir().first_where(it => it.threatens(den.doorstep)) else panic("he never does")
  var state = setups.at_home_with(sleeper)
  if not has_hint {
    state = setups.as_the_week_ends(sleeper, Cell { column: 14, row: 1 })
  }

  warning = words.warning(state) else panic("she isn't warned")
  var shown = app.showing(state, "Some news. ".repeat(news_rows * 7))
  screen = type_keys(edit shown, "p2p")
  expect (words.hint(state) != "") == has_hint and screen.contains(words.hint(state))
  expect screen.count("Some news.") == news_rows * 7 and screen.contains(warning)
  expect (plan_line(screen) is none) == (news_rows == 2 and has_hint)
  expect screen.lines()[23].ends_with("p plan  ? help  q quit") and not screen.contains("…")
}

test "the most news that a turn can bring still fits, with a warning and a hint" {
  var longest = 0
  for sleeper in bear.every_stir().filter(it => it.stir?.turns_left == 1) {
    for cell in den.cells.filter(cell => sleeper.threatens(cell)) {
      if cracks.within_reach(cell, sleeper.posture) is none { continue }
      var shown = app.showing(setups.as_the_week_ends(sleeper, cell), "")
      screen = type_keys(edit shown, "p7p ")
      expect screen.lines()[23].ends_with("q quit") and not screen.contains("…")
      expect screen.contains(words.hint(shown.game))
      longest = max(longest, shown.message.size)
    }
  }

  expect longest
    == "He comes down on you! You wriggle out, bruised. You tug the moss out. You drop your plan. The weather turns to north wind. He has moved off some of your seeds!".size
}

test "she's told to let a footstep fade, if it would tip him another way than the plan showed" {
  var shown = first_turn()
  _ = type_keys(edit shown, "{"k".repeat(8)}{"h".repeat(5)} {"l".repeat(7)} {".".repeat(10)}p8p")
  expected = planned_posture(shown)
  expect plan_line(type_keys(edit shown, "k")) == "Plan: open the east roof crack." + settle_first

  // The footstep alone wouldn't move him.
  var idle = copy shown.game, hasty = copy shown
  expect turns.wait_until_he_rests(edit idle) == 0
  _ = type_keys(edit hasty, " " + ".".repeat(30))
  expect hasty.game.bear.posture != expected

  expect plan_line(type_keys(edit shown, ".")) == "Plan: open the east roof crack."
  _ = type_keys(edit shown, " " + ".".repeat(30))
  expect shown.game.bear.posture == expected
}

// A model of the rules for a plan's steps, which it keeps as the keys that added them.
type Model { keys: List<Char> = [] }

fn key_for(crack: Crack) -> Char { "12345678".char_list()[Int(crack)] }

// Returns whether the key is accepted.
fn Model.press(edit self, key: Char, state: Game) -> Bool {
  if key == 'u' { return @keys.pop() is not none }
  is_allowed = if Crack.all.first_where(it => key_for(it) == key) is some(crack) {
    is_plugged = state.moss.plugs_up(crack) == (@keys.count(it => it == key) % 2 == 0)
    is_carried = state.moss.is_carried == (@keys.count(it => it != 'f') % 2 == 0)
    is_plugged != is_carried
  } else {
    not @keys.has('f') and state.turn < 900
  }

  if not is_allowed or @keys.size == 8 { return false }
  @keys.push(key)
  true
}

// Returns whether the plan is dropped.
fn Model.follow(edit self, before: Game, after: Game) -> Bool {
  had = @keys
  for crack in Crack.all.filter(it => before.moss.plugs_up(it) != after.moss.plugs_up(it)) {
    if had.first_where(it => it != 'f') != key_for(crack) {
      @keys = []
      return had.size > 0
    }

    _ = @keys.remove(if had[0] == 'f' { 1 } else { 0 })
  }

  if after.turn % 100 == 0 { @keys.retain(it => it != 'f') }
  false
}

fn planned_keys(shown: App) -> List<Char> {
  shown.plan.steps.map(step => match step {
    :open(crack) | :plug(crack) => key_for(crack)
    :new_week => 'f'
  })
}

test "whatever she plans, the winter goes as it would have, and the steps keep to the rules" {
  set_time_limit(120s)
  number = u32(each(0..8))
  var shown = App.new(number), unplanned = Game.new(number), model = Model {}
  var player = Robot {}, rng = random.new(number)
  while unplanned.outcome() is none {
    if rng.below(12) == 0 {
      shown.carry_on()
      _ = type_keys(edit shown, "p")
      for _ in 0..rng.below(8) {
        key = "12345678fuu".char_list()[rng.below(11)]
        expect (message(type_keys(edit shown, "{key}")) == "") == model.press(key, unplanned)
      }

      line = plan_line(type_keys(edit shown, "p"))
      expect line != no_longer_holds and shown.plan_page is none
    }

    before = unplanned
    action = player.choose(before)
    unplanned.play(action)
    shown.act(action)
    expect shown.game == unplanned
    expect shown.message.contains("You drop your plan.") == model.follow(before, unplanned)
    expect planned_keys(shown) == model.keys
  }
}
