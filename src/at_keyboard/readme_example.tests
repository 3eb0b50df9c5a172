// The game that README.md shows, under "Your first seed".
import ../app { App }
import ../helpers/keyboard { type_keys }
import ../helpers/reading { message, panel }

const readme: [u8] = embed "../../README.md"

test "the example in README.md ends on the screen that it shows" {
  var shown = App.new(1)
  expect type_keys(edit shown, " ").contains("~@")
  planned = panel(type_keys(edit shown, "p2"))
  expect planned.has("Seeds uncovered 12") and planned.has("Door clear")
  pulled = type_keys(edit shown, "pKKL ")
  expect message(pulled) == "You tug the moss out." and pulled.contains("!!")
  dug = type_keys(edit shown, ".....lJ ")
  expect message(dug) == "You dig up a seed."
  expect readme.contains(dug)
}
