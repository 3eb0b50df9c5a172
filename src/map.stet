// The picture of the den. No marker relies on color alone.
import extra/tui { Color, Frame, Run, Style }
import ./den { Cell }
import ./comfort { Nuisance }
import ./cracks { Crack }
import ./game { Game }
import ./outlook { Outlook }
import ./palette
import ./posture { Part }
import ./seeds { Cache }

// A cell is two characters wide, which makes it about square.
pub const width = den.columns * 2
pub const height = den.rows

data Tile { glyph: Text, color: Color, background: Color, is_underlined: Bool = false }

fn Tile.style(self) -> Style {
  Style { color: @color, background: @background, underline: @is_underlined }
}

// The tiles that the help page explains.
pub table Symbol | glyph: Str | color: Color  | background: Color {
  vole           | "~@"       | palette.ink   | palette.vole
  nest           | "()"       | palette.ink   | palette.muzzle
  cache          | "12"       | palette.ink   | palette.straw
  covered_cache  | "12"       | palette.straw | palette.earth
  moss           | "%%"       | palette.ink   | palette.moss
  wall_crack     | "><"       | palette.ink   | palette.frost
  roof_crack     | "\\/"      | palette.vole  | palette.water
  threatened     | "!!"       | palette.vole  | palette.danger
  leaving        | "//"       | palette.ink   | palette.fur
}

// Both kinds of cache show a number, so the one that she can dig is underlined.
fn Symbol.tile(self) -> Tile {
  Tile { glyph: @glyph, color: @color, background: @background, is_underlined: self is :cache }
}

pub fn sample(symbol: Symbol) -> Run { Run { text: symbol.glyph, style: symbol.tile().style() } }

// How a nuisance is drawn. On him it leaves half of the cell as fur, to show where he ends.
pub table Sign | kind: comfort.Kind | on_floor: Str | on_fur: Str {
  strong_draft | :draft             | "≈≈"          | "≈░"
  draft        | :draft             | "~~"          | "~░"
  faint_draft  | :draft             | "~ "          | "-░"
  splash       | :drip              | "',"          | ",░"
  itch         | :tickle            | "**"          | "*░"
  faint_itch   | :tickle            | "''"          | "'░"
}

pub fn draw(edit frame: Frame, game: Game) { draw_cells(edit frame, game, game.nuisances()) }

// Draws the den as a plan would leave it, with each crack's number before half of its symbol.
pub fn draw_plan(edit frame: Frame, game: Game, ahead: Outlook) {
  imagined = game.imagined(ahead.bear, ahead.moss)
  draw_cells(edit frame, imagined, ahead.nuisances())
  for crack in Crack.all {
    // She can stand right under a crack in the roof, and both have to show.
    cell = if crack.cell == game.vole { crack.cell.toward(:east) } else { crack.cell }
    tile = crack_tile(imagined, crack)
    frame.put(
      cell.column * 2,
      cell.row,
      "{crack.number()}{tile.glyph.first_bytes(1)}",
      tile.style(),
    )
  }
}

fn draw_cells(edit frame: Frame, game: Game, nuisances: [Nuisance]) {
  for cell in den.cells {
    tile = tile_at(game, cell, nuisances)
    frame.put(cell.column * 2, cell.row, tile.glyph, tile.style())
  }
}

fn tile_at(game: Game, cell: Cell, nuisances: [Nuisance]) -> Tile {
  // The cells that he's about to come down on are marked, whatever is on them, and no others are.
  claim (result.glyph == "!!" or result.glyph == "@!") == game.bear.threatens(cell)

  // So are the cells that he's about to lift off.
  claim (result.glyph == "//" or result.glyph == "@/")
    == (game.bear.posture.covers(cell)
      and game.bear.stir is some(stir)
      and not stir.to.covers(cell))

  // The vole is always in sight, and in one place.
  claim (result.glyph == "~@"
      or result.glyph == "@%"
      or result.glyph == "@!"
      or result.glyph == "@/")
    == (cell == game.vole)

  // A cache shows its number, underlined on straw if she can dig there, and on earth if he's on it.
  claim every cache: Cache {
    if cell == cache.cell and is_in_sight(game, cell) and game.seeds.left_in(cache) > 0 {
      result.glyph == game.seeds.left_in(cache).zero_pad(2)
        and result.background == if game.bear.covers(cell) { palette.earth } else { palette.straw }
        and result.is_underlined == not game.bear.covers(cell)
    }
  }

  // A crack shows moss just when it's plugged.
  claim every crack: Crack {
    if cell == crack.cell and is_in_sight(game, cell) {
      result.glyph
        == if game.moss.plugs_up(crack) { "%%" } else if crack.wall is none { "\\/" } else { "><" }
    }
  }

  if cell == game.vole { return vole_tile(game) }
  if game.seeds.stocked_cache_at(cell) is some(cache) { return cache_tile(game, cache) }

  if game.bear.threatens(cell) { return Symbol.threatened.tile() }

  part = game.bear.posture.part_at(cell)
  under = if part is some(found) { bear_tile(found) } else { ground_tile(cell) }
  if game.bear.is_leaving(cell) {
    return Tile { ..Symbol.leaving.tile(), background: under.background }
  }

  if Crack.all.first_where(crack => crack.cell == cell) is some(crack) {
    return crack_tile(game, crack)
  }

  // His face and the doorstep are landmarks, so nothing blows over them.
  if part == :eye or part == :nose or cell == den.doorstep { return under }
  nuisance = nuisances.filter(it => it.cell == cell).max_by(it => it.strength) else return under
  sign = sign_for(nuisance.kind, nuisance.strength)
  Tile {
    ..under,
    glyph: if part is none { sign.on_floor } else { sign.on_fur },
    color: palette.frost,
  }
}

// The vole and the marks hide whatever is under them.
spec fn is_in_sight(game: Game, cell: Cell) -> Bool {
  cell != game.vole and not game.bear.threatens(cell) and not game.bear.is_leaving(cell)
}

table sign_for(kind: comfort.Kind, strength: comfort.Strength) -> Sign {
  :draft  | 1..=2 => :faint_draft
  :draft  | 3..=4 => :draft
  :draft  | _     => :strong_draft
  :drip   | _     => :splash
  :tickle | 1..=2 => :faint_itch
  :tickle | _     => :itch
}

// She remembers how many seeds are in each cache, even when he's lying on it.
fn cache_tile(game: Game, cache: Cache) -> Tile {
  glyph = game.seeds.left_in(cache).zero_pad(2)
  if game.bear.threatens(cache.cell) {
    return Tile { ..Symbol.cache.tile(), glyph: Symbol.threatened.glyph, color: palette.danger }
  }

  if game.bear.is_leaving(cache.cell) {
    return Tile { ..Symbol.covered_cache.tile(), glyph: Symbol.leaving.glyph }
  }

  symbol: Symbol = if game.bear.covers(cache.cell) { :covered_cache } else { :cache }
  Tile { ..symbol.tile(), glyph }
}

fn crack_tile(game: Game, crack: Crack) -> Tile {
  if game.moss.plugs_up(crack) { return Symbol.moss.tile() }
  if crack.wall is none { Symbol.roof_crack.tile() } else { Symbol.wall_crack.tile() }
}

table bear_tile(part: Part) -> Tile {
  :back   => Tile { glyph: "░░", color: palette.dark_fur, background: palette.fur }
  :leg    => Tile { glyph: "░░", color: palette.face, background: palette.fur }
  :belly  => Tile { glyph: "::", color: palette.muzzle, background: palette.belly }
  :paw    => Tile { glyph: "oo", color: palette.fur, background: palette.belly }
  :tail   => Tile { glyph: "▒▒", color: palette.muzzle, background: palette.belly }
  :ear    => Tile { glyph: "▒▒", color: palette.fur, background: palette.face }
  :brow   => Tile { glyph: "░░", color: palette.face, background: palette.face }
  :eye    => Tile { glyph: "╰╯", color: palette.ink, background: palette.face }
  :muzzle => Tile { glyph: "··", color: palette.belly, background: palette.muzzle }
  :nose   => Tile { glyph: "▜▛", color: palette.ink, background: palette.muzzle }
}

fn vole_tile(game: Game) -> Tile {
  tile = Symbol.vole.tile()
  if game.bear.threatens(game.vole) { return Tile { ..tile, glyph: "@!", color: palette.danger } }
  if game.bear.is_leaving(game.vole) { return Tile { ..tile, glyph: "@/" } }
  if game.moss.is_carried { Tile { ..tile, glyph: "@%" } } else { tile }
}

fn ground_tile(cell: Cell) -> Tile {
  if cell == den.nest { return Symbol.nest.tile() }

  if cell == den.doorstep {
    return Tile { glyph: "==", color: palette.muzzle, background: palette.floor }
  }

  if den.is_floor(cell) {
    return Tile { glyph: "  ", color: palette.grit, background: palette.floor }
  }

  Tile { glyph: "▓▓", color: palette.earth, background: palette.grit }
}
