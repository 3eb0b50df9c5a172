// The column beside the map: how the vole is doing, and what's bothering the bear, or else her
// plan.
import extra/term_ui as ui
import extra/tui { Color, Run, Style }
import ./body
import ./den
import ./game { Game }
import ./outlook { Outlook }
import ./palette
import ./plan { Step }
import ./seeds { Cache }
import ./words

pub const width = 23
const bar_width = 14
const heading = Style { bold: true }
const alarming = Style { color: :red, bold: true }

pub fn show(game: Game) {
  ui.column(width: :fixed(width), () => {
    vole(game)
    ui.label("")
    stores(game)
    ui.label("")
    sleeper(game)
  })
}

pub fn show_plan(steps: [Step], game: Game, ahead: Outlook) {
  ui.column(width: :fixed(width), () => {
    ui.label("Steps", style: heading)
    if steps.is_empty() { ui.label("None yet", style: Style { dim: true }) }
    for step in steps { ui.label(words.listed_step(step, game)) }
    ui.label("")
    uncovered = Cache.all.filter(cache => not ahead.bear.covers(cache.cell))
    ui.label("Moves {ahead.moves}")
    ui.label("Seeds uncovered {uncovered.sum(cache => game.seeds.left_in(cache))}")
    if ahead.bear.covers(den.doorstep) {
      ui.label("Door blocked", style: alarming)
    } else {
      ui.label("Door clear")
    }
  })
}

fn vole(game: Game) {
  warming = game.warming()
  ui.label("You", style: heading)
  gauge(
    "Warm ",
    game.body.warmth,
    body.max_warmth,
    if game.body.is_cold() { :red } else { :yellow },
    if warming > 0 { " +{warming}" } else { " {warming}" },
  )
  gauge(
    "Fed  ",
    game.body.belly,
    body.max_belly,
    if game.body.is_starving() { :red } else { :green },
    "",
  )
  tally("Lives  ", body.fatal_bruises - game.body.bruises, body.fatal_bruises, "♥", :red)
}

fn stores(game: Game) {
  ui.label("Seeds", style: heading)
  tally("Cheeks ", game.seeds.cheeks, seeds.cheek_room, "●", :yellow)
  ui.label("Nest   {game.seeds.pantry}")
  ui.label("Buried {Cache.all.sum(cache => game.seeds.left_in(cache))}")
}

fn sleeper(game: Game) {
  ui.label("The bear", style: heading)
  if game.bear.stir is some(stir) {
    ui.label(" Moves in {stir.turns_left} ", style: Style {
      color: palette.vole,
      background: palette.danger,
      bold: true,
    })
  } else {
    ui.label(words.pose(game.bear.posture.pose))
  }

  for complaint in words.complaints(game).first_items(4) {
    ui.label(complaint, style: Style { color: :cyan })
  }

  if game.is_door_blocked() { ui.label("Blocking your door!", style: alarming) }

  // The warning under the map may be about something more urgent.
  if game.is_door_threatened() { ui.label("Will block your door!", style: alarming) }
}

fn gauge(title: Str, value: Int, most: Int, color: Color, note: Str) {
  filled = (value * bar_width).ceil_div(most)
  ui.styled_text([
    Run { text: title },
    Run { text: "█".repeat(filled), style: Style { color } },
    Run { text: "·".repeat(bar_width - filled), style: Style { dim: true } },
    Run { text: note },
  ])
}

// A row of hearts or seeds, with a dot for each that she lacks.
fn tally(title: Str, count: Int, most: Int, symbol: Str, color: Color) {
  ui.styled_text([
    Run { text: title },
    Run { text: "{symbol} ".repeat(count), style: Style { color } },
    Run { text: "· ".repeat(most - count), style: Style { dim: true } },
  ])
}
