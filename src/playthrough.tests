// Whole winters, played by a simple robot. They check that the game can be won, and only by
// coaxing.
import extra/term_ui as ui
import ./app { App }
import ./den { Cell }
import ./game { Action, Game }
import ./robot { Robot }
import ./view

fn play_winter(number: Int, moves_moss: Bool) -> Game {
  var state = Game.new(u32(number)), player = Robot { moves_moss }
  while state.outcome() is none { state.play(player.choose(state)) }
  state
}

test "a vole who moves moss sees most springs, and heeding the marks keeps her unhurt" {
  ends = List.filled_by(40, number => play_winter(number, moves_moss: true))
  expect ends.count(end => end.outcome() == :spring) >= 30
  expect ends.all(end => end.body.bruises == 0)
}

test "a vole who only waits for the weather to move him starves" {
  expect play_winter(each(0..40), moves_moss: false).outcome() == :starved
}

// x gets her up after one turn of sleep, and does nothing if she's up already.
table keys_for(action: Action) -> Str {
  :walk(:north) => "k"
  :walk(:east)  => "l"
  :walk(:south) => "j"
  :walk(:west)  => "h"
  :work         => " "
  :tickle       => "t"
  :wait         => "."
  :sleep        => "zx"
}

fn type_keys(edit session: ui.Session, edit shown: App, keys: Str) -> Text {
  session.send_keys(keys)
  session.render((edit provider) => with ui.View = edit provider { view.show(edit shown) }).text()
}

// Reads the warning off the screen, where the map starts on the second line.
fn marked_cells(screen: Str) -> List<Cell> {
  lines = screen.lines().map(line => line.char_list())
  den.cells.filter(cell => lines[cell.row + 1][cell.column * 2 + 1] == '!')
}

test "through a whole winter at the keyboard, he comes down on just the cells that were marked" {
  set_time_limit(120s)
  var shown = App.new(0), session = ui.Session.new((80, 24)), player = Robot { moves_moss: true }
  var screen = type_keys(edit session, edit shown, " "), marks = List<List<Cell>>(), moves = 0
  while shown.game.outcome() is none {
    before = shown.game.bear.posture
    marks.push(marked_cells(screen))
    keys = keys_for(player.choose(shown.game))
    screen = type_keys(edit session, edit shown, keys)
    expect not screen.contains("…")

    after = shown.game.bear.posture
    if after != before {
      landed_on = den.cells.filter(cell => after.covers(cell) and not before.covers(cell))
      expect marks.last_items(5) == List.filled(5, landed_on)
      moves += 1
    }
  }

  expect moves >= 5 and screen.contains("Spring! The bear yawns")
}
