// Whole winters, played by a simple robot. They check that the game can be won, and only by
// coaxing.
import random
import extra/term_ui as ui
import ../app { App }
import ../cracks { Crack }
import ../den { Cell }
import ../game { Action, Game }
import ../helpers/keyboard { render }
import ../helpers/robot { Robot }
import ../weather { Weather, Winter }

fn end_of_winter(number: Int, moves_moss: Bool) -> Game {
  robot.play_winter(number, Robot { moves_moss }, (edit _shown) => {}).game
}

test "a vole who moves moss sees most springs, and heeding the marks keeps her unhurt" {
  ends = List.filled_by(40, number => end_of_winter(number, moves_moss: true))
  expect ends.count(end => end.outcome() == :spring) >= 30
  expect ends.all(end => end.body.bruises == 0)
}

test "a vole who only waits for the weather to move him starves" {
  expect end_of_winter(each(0..40), moves_moss: false).outcome() == :starved
}

// Lets the robot play from the last of these moments to the end, and adds each new one.
fn play_on(edit moments: List<Game>) {
  var state = moments.last() else panic("there's no start"), player = Robot {}
  while state.outcome() is none {
    state.play(player.choose(state))
    moments.push(state)
  }
}

// Walks to a crack and works it, or gets as far with that as she can.
fn make_detour(edit moments: List<Game>, crack: Crack) {
  var state = moments.last() else panic("there's no start")
  for _ in 0..40 {
    is_there = cracks.within_reach(state.vole, state.bear.posture) == crack
    action = if is_there { :work } else { robot.with_care(state, robot.walk_to(state, crack.cell)) }
    state.play(action) catch _ { return }
    moments.push(state)
    if is_there { return }
  }
}

// Where the robot dies, it goes back to some moment and tries a detour. It keeps the longest life.
fn can_be_won(number: u32) -> Bool {
  var best: List<Game> = [Game.new(number)], rng = random.new(1)
  play_on(edit best)
  for _ in 0..50 {
    if best.last()?.outcome() == :spring { return true }
    var other = copy best.first_items(1 + rng.below(best.size))
    make_detour(edit other, Crack.all[rng.below(Crack.all.size)])
    play_on(edit other)
    if other.size >= best.size { best = other }
  }

  false
}

// Returns one winter's number for each order that the weeks can come in.
fn every_winter() -> List<u32> {
  var numbers = Map<List<Weather>, u32>()
  for number in 0..50_000 { numbers[Winter.new(u32(number)).by_week] = u32(number) }

  // Eight weeks are shuffled, among which are three pairs, so there are 8! / 2³ orders.
  expect numbers.size == 5040
  numbers.values()
}

test "every winter can be won" {
  set_time_limit(300s)
  tenth = each(0..10)
  expect every_winter()[tenth * 504..(tenth + 1) * 504].filter(number => not can_be_won(number))
    == []
}

// x gets her up after one turn of sleep, and does nothing if she's up already.
table keys_for(action: Action) -> Str {
  :walk(:north) => "k"
  :walk(:east)  => "l"
  :walk(:south) => "j"
  :walk(:west)  => "h"
  :work         => " "
  :tickle       => "t"
  :wait         => "."
  :sleep        => "zx"
}

// Reads the warning off the screen, where the map starts on the second line.
fn marked_cells(screen: Str) -> List<Cell> {
  lines = screen.lines().map(line => line.char_list())
  den.cells.filter(cell => lines[cell.row + 1][cell.column * 2 + 1] == '!')
}

test "through a whole winter at the keyboard, he comes down on just the cells that were marked" {
  set_time_limit(120s)
  var shown = App.new(0), session = ui.Session.new((80, 24)), player = Robot { moves_moss: true }
  session.send_keys(" ")
  var screen = render(edit session, edit shown).text(), marks = List<List<Cell>>(), moves = 0
  while shown.game.outcome() is none {
    before = shown.game.bear.posture
    marks.push(marked_cells(screen))
    session.send_keys(keys_for(player.choose(shown.game)))
    screen = render(edit session, edit shown).text()
    expect not screen.contains("…")

    after = shown.game.bear.posture
    if after != before {
      landed_on = den.cells.filter(cell => after.covers(cell) and not before.covers(cell))
      expect marks.last_items(5) == List.filled(5, landed_on)
      moves += 1
    }
  }

  expect moves >= 5 and screen.contains("Spring! The bear yawns")
}
