// Examples of what the screen shows as a winter goes on.
import extra/tui { Color }
import ../app { App }
import ../game { Game }
import ../helpers/keyboard { first_turn, screen_after, type_keys }
import ../helpers/reading { Screen, turns_left }
import ../seeds { Cache }

test "the bear's face is drawn" { expect screen_after("").contains("░░╰╯░░░░░░╰╯░░") }

test "the caches show their numbers through the bear" { expect screen_after("").count("12") == 4 }

test "a stir marks the floor that he'll cover, and the cells that he'll leave" {
  to_west_crack = "kkk" + "h".repeat(15) + "kkkkkk"
  calm = screen_after(to_west_crack)
  expect not calm.contains("!!") and not calm.contains("//")
  stirring = screen_after(to_west_crack + " ")
  expect stirring.contains("!!") and stirring.contains("//") and stirring.contains("@%")
}

test "a stir shows which caches he's about to lift off, and which he'll stay on" {
  var shown = App.new(1)
  lines = type_keys(edit shown, " kkk" + "h".repeat(15) + "kkkkkk ").lines()
  to = shown.game.bear.stir?.to else panic("he isn't stirring")
  (left, kept) = (Cache.north_east.cell, Cache.south_west.cell)
  expect not to.covers(left) and to.covers(kept)
  expect lines[left.row + 1].char_list()[left.column * 2] == '/'
  expect lines[kept.row + 1].char_list()[kept.column * 2] == '1'
}

test "the top line gives the week and the forecast" {
  expect screen_after("..").contains(
    "Week 1 of 10: still air   Forecast: {Game.new(1).winter.on_turn(100).title} in 98 turns"
  )
}

test "she's told of the moss, the countdown and the seeds that he leaves" {
  to_west_crack = "kkk" + "h".repeat(15) + "kkkkkk"
  expect screen_after(to_west_crack).contains("Space pulls the moss out")
  expect screen_after(to_west_crack + " ").contains("You tug the moss out.")
  expect screen_after(to_west_crack + " .").contains("Moves in 4")
  expect screen_after(to_west_crack + " llll.").contains("moved off some of your seeds")
}

test "freezing, she's told to climb onto him only until she has" {
  beside_him = ".".repeat(70) + "kkkk"
  expect screen_after(beside_him).contains("You're freezing. Climb onto the bear.")
  on_him = screen_after(beside_him + "k")
  expect on_him.lines()[2].ends_with(" +5")
  expect on_him.contains("You're freezing, but he's warming you.")
}

test "she's told when she has frozen" {
  expect screen_after("k" + "h".repeat(4) + ".".repeat(100)).contains("You froze in week 1")
}

test "she's warned before she starves, and told when she has" {
  expect screen_after("k".repeat(8) + ".".repeat(60)).contains("You're starving")
  expect screen_after("k".repeat(8) + ".".repeat(100)).contains("You starved in week 2")
}

// Returns the turns that are left in the week, and the colors of the Warm and Fed gauges.
fn gauges_after(keys: Str) -> (Int, Color?, Color?) {
  var shown = first_turn()
  _ = type_keys(edit shown, keys)
  screen = Screen.of(edit shown)
  (turns_left(screen.text), screen.look(62, 2).style.color, screen.look(62, 3).style.color)
}

test gauges_after {
  ".".repeat(66)           => (34, :yellow, :green)
  ".".repeat(67)           => (33, :red, :green)
  "kkkkk" + ".".repeat(61) => (34, :yellow, :green)
  "kkkkk" + ".".repeat(62) => (33, :yellow, :red)
}
