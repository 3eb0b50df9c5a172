// The picture of the den. Whatever matters has a glyph of its own, so it can be played with no
// color.
import extra/tui { Color, Frame, Style }
import ./den { Cell }
import ./comfort { Nuisance }
import ./cracks { Crack }
import ./game { Game }
import ./palette
import ./posture { Part }
import ./seeds { Cache }

// A cell is two characters wide, which makes it about square.
pub const width = den.columns * 2
pub const height = den.rows

data Tile { glyph: Text, color: Color, background: Color }

pub fn draw(edit frame: Frame, game: Game) {
  nuisances = game.nuisances()
  for cell in den.cells {
    tile = tile_at(game, cell, nuisances)
    style = Style { color: tile.color, background: tile.background }
    frame.put(cell.column * 2, cell.row, tile.glyph, style)
  }
}

fn tile_at(game: Game, cell: Cell, nuisances: [Nuisance]) -> Tile {
  if cell == game.vole { return vole_tile(game) }
  if seeds.cache_at(cell) is some(cache) and game.seeds.left_in(cache) > 0 {
    return cache_tile(game, cache)
  }

  if game.bear.threatens(cell) {
    return Tile { glyph: "!!", color: palette.vole, background: palette.danger }
  }

  if Crack.all.first_where(crack => crack.cell == cell) is some(crack) {
    return crack_tile(game, crack)
  }

  part = game.bear.posture.part_at(cell)
  under = if part is some(found) { bear_tile(found) } else { ground_tile(cell) }
  if part is not none and game.bear.stir is some(stir) and not stir.to.covers(cell) {
    return Tile { ..under, glyph: "//", color: palette.ink }
  }

  // His face and the doorstep are landmarks, so nothing blows over them.
  if part == :eye or part == :nose or cell == den.doorstep { return under }
  nuisance = nuisances.filter(it => it.cell == cell).max_by(it => it.strength) else return under
  Tile { ..under, glyph: nuisance_glyph(nuisance), color: palette.frost }
}

fn nuisance_glyph(nuisance: Nuisance) -> Str {
  match nuisance.kind {
    :draft => if nuisance.strength > 4 { "≈≈" } else if nuisance.strength > 2 { "~~" } else { "~ " }
    :drip => "',"
    :tickle => "**"
  }
}

// She remembers how many seeds are in each cache, even when he's lying on it.
fn cache_tile(game: Game, cache: Cache) -> Tile {
  glyph = game.seeds.left_in(cache).zero_pad(2)
  if game.bear.covers(cache.cell) {
    return Tile { glyph, color: palette.straw, background: palette.dark_fur }
  }

  if game.bear.threatens(cache.cell) {
    return Tile { glyph, color: palette.straw, background: palette.danger }
  }

  Tile { glyph, color: palette.ink, background: palette.straw }
}

fn crack_tile(game: Game, crack: Crack) -> Tile {
  if game.moss.plugs_up(crack) {
    return Tile { glyph: "%%", color: palette.ink, background: palette.moss }
  }

  if crack.wall is none {
    return Tile { glyph: "\\/", color: palette.vole, background: palette.water }
  }

  Tile { glyph: "><", color: palette.ink, background: palette.frost }
}

table bear_tile(part: Part) -> Tile {
  :back   => Tile { glyph: "░░", color: palette.dark_fur, background: palette.fur }
  :leg    => Tile { glyph: "░░", color: palette.face, background: palette.fur }
  :belly  => Tile { glyph: "::", color: palette.muzzle, background: palette.belly }
  :paw    => Tile { glyph: "oo", color: palette.fur, background: palette.belly }
  :tail   => Tile { glyph: "▒▒", color: palette.muzzle, background: palette.belly }
  :ear    => Tile { glyph: "▒▒", color: palette.fur, background: palette.face }
  :brow   => Tile { glyph: "░░", color: palette.face, background: palette.face }
  :eye    => Tile { glyph: "╰╯", color: palette.ink, background: palette.face }
  :muzzle => Tile { glyph: "··", color: palette.belly, background: palette.muzzle }
  :nose   => Tile { glyph: "▜▛", color: palette.ink, background: palette.muzzle }
}

fn vole_tile(game: Game) -> Tile {
  glyph = if game.moss.is_carried { "@%" } else { "~@" }
  color = if game.bear.threatens(game.vole) { palette.danger } else { palette.ink }
  Tile { glyph, color, background: palette.vole }
}

fn ground_tile(cell: Cell) -> Tile {
  if cell == den.nest {
    return Tile { glyph: "()", color: palette.ink, background: palette.straw }
  }

  if cell == den.doorstep {
    return Tile { glyph: "==", color: palette.straw, background: palette.floor }
  }

  if den.is_floor(cell) {
    return Tile { glyph: "  ", color: palette.grit, background: palette.floor }
  }

  Tile { glyph: "▓▓", color: palette.earth, background: palette.grit }
}
