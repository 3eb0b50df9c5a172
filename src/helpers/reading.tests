// Reads the parts of the screen, as a player would.
import extra/term_ui as ui
import extra/tui { Style }
import ../app { App }
import ../den { Cell }
import ./keyboard

// The number of turns until the next week, which ends the top line.
pub fn turns_left(screen: Str) -> Int {
  [count, _] = screen.lines()[0].words().list().last_items(2) else panic("there's no top line")
  count.to_int() else panic("there's no countdown")
}

// The lines beside the map, which starts on the second line.
pub fn panel(screen: Str) -> List<Text> {
  screen.lines()[1..=den.rows].map(line => from_column(line, den.columns * 2 + 1))
}

pub fn from_column(line: Str, first: Int) -> Text {
  var found = ""
  for at, letter in line.char_list() {
    if at >= first { found.push_char(letter) }
  }

  found
}

fn under_map(screen: Str) -> List<Text> { screen.lines()[1 + den.rows..].map(line => copy line) }

// The first line under the map.
pub fn message(screen: Str) -> Text { under_map(screen)[0] }

// The lines between the map and the list of keys, joined into one.
pub fn messages(screen: Str) -> Text { under_map(screen).first_items(4).join(" ") }

// The line under the map that's about her plan, if there is one.
pub fn plan_line(screen: Str) -> Text? {
  under_map(screen).first_where(line => line.starts_with("Plan") or line.starts_with("Your plan"))
}

// The screen's text, together with the style of each character.
pub type Screen { pub readonly text: Text, characters: List<List<(Char, Style)>> }

pub fn Screen.of(edit shown: App) -> Screen {
  var session = ui.Session.new((80, 24))
  frame = keyboard.render(edit session, edit shown)
  Screen {
    text: frame.text(),
    characters: frame.runs()
      .map(runs => runs.flat_map(run => run.text.char_list().map(letter => (letter, run.style)))),
  }
}

// Two characters, which is the width of a cell of the map.
pub data Look { glyph: Text, style: Style }

pub fn Screen.look(self, column: Int, row: Int) -> Look {
  var glyph = ""
  for (letter, _) in @characters[row][column..].first_items(2) { glyph.push_char(letter) }
  Look { glyph, style: @characters[row][column].1 }
}

pub fn Screen.look_at(self, cell: Cell) -> Look { @look(cell.column * 2, cell.row + 1) }
