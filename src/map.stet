// The picture of the den. Whatever matters has a glyph of its own, so it can be played with no
// color.
import extra/tui { Color, Frame, Style }
import ./den { Cell }
import ./game { Game }
import ./palette

// A cell is two characters wide, which makes it about square.
pub const width = den.columns * 2
pub const height = den.rows

data Tile { glyph: Text, color: Color, background: Color }

pub fn draw(edit frame: Frame, game: Game) {
  for cell in den.cells {
    tile = if cell == game.vole { vole_tile() } else { ground_tile(cell) }
    style = Style { color: tile.color, background: tile.background }
    frame.put(cell.column * 2, cell.row, tile.glyph, style)
  }
}

fn vole_tile() -> Tile {
  Tile { glyph: "~@", color: palette.ink, background: palette.vole }
}

fn ground_tile(cell: Cell) -> Tile {
  if cell == den.nest {
    return Tile { glyph: "()", color: palette.ink, background: palette.straw }
  }

  if cell == den.doorstep {
    return Tile { glyph: "==", color: palette.straw, background: palette.floor }
  }

  if den.is_floor(cell) {
    return Tile { glyph: "  ", color: palette.grit, background: palette.floor }
  }

  Tile { glyph: "▓▓", color: palette.earth, background: palette.grit }
}
