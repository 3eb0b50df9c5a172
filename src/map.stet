// The picture of the den. Whatever matters has a glyph of its own, so it can be played with no
// color.
import extra/tui { Color, Frame, Style }
import ./den { Cell }
import ./game { Game }
import ./palette
import ./posture { Part }

// A cell is two characters wide, which makes it about square.
pub const width = den.columns * 2
pub const height = den.rows

data Tile { glyph: Text, color: Color, background: Color }

pub fn draw(edit frame: Frame, game: Game) {
  for cell in den.cells {
    tile = tile_at(game, cell)
    style = Style { color: tile.color, background: tile.background }
    frame.put(cell.column * 2, cell.row, tile.glyph, style)
  }
}

fn tile_at(game: Game, cell: Cell) -> Tile {
  if cell == game.vole { return vole_tile() }
  if game.bear.part_at(cell) is some(part) { bear_tile(part) } else { ground_tile(cell) }
}

table bear_tile(part: Part) -> Tile {
  :back   => Tile { glyph: "░░", color: palette.dark_fur, background: palette.fur }
  :leg    => Tile { glyph: "░░", color: palette.face, background: palette.fur }
  :belly  => Tile { glyph: "::", color: palette.muzzle, background: palette.belly }
  :paw    => Tile { glyph: "oo", color: palette.fur, background: palette.belly }
  :tail   => Tile { glyph: "▒▒", color: palette.muzzle, background: palette.belly }
  :ear    => Tile { glyph: "▒▒", color: palette.fur, background: palette.face }
  :brow   => Tile { glyph: "░░", color: palette.face, background: palette.face }
  :eye    => Tile { glyph: "╰╯", color: palette.ink, background: palette.face }
  :muzzle => Tile { glyph: "··", color: palette.belly, background: palette.muzzle }
  :nose   => Tile { glyph: "▜▛", color: palette.ink, background: palette.muzzle }
}

fn vole_tile() -> Tile {
  Tile { glyph: "~@", color: palette.ink, background: palette.vole }
}

fn ground_tile(cell: Cell) -> Tile {
  if cell == den.nest {
    return Tile { glyph: "()", color: palette.ink, background: palette.straw }
  }

  if cell == den.doorstep {
    return Tile { glyph: "==", color: palette.straw, background: palette.floor }
  }

  if den.is_floor(cell) {
    return Tile { glyph: "  ", color: palette.grit, background: palette.floor }
  }

  Tile { glyph: "▓▓", color: palette.earth, background: palette.grit }
}
