// The page that opens the game, and that ? brings back.
import extra/term_ui as ui
import extra/tui { Run, Style }
import ./comfort { Kind }
import ./map { Sign, Symbol }
import ./palette
import ./weather

const heading = Style { bold: true }

pub fn show() {
  ui.column(gap: 1, padding: (1, 0), () => {
    ui.label("Wintering with a Bear", style: heading)
    ui.text(
      "You're a vole. You buried your seeds in the corners of this den, and a bear has gone to sleep on top of them. Spring is {weather.weeks} weeks away."
    )
    ui.text(
      "Drafts, drips and tickling make him shift. Move moss from crack to crack to coax him off a cache, dig it up, and carry the seeds home. Sleep in the nest to make them last. He's the only heater, so climb on him to warm up. Don't let him settle across your door, or come down on you."
    )
    ui.row(gap: 2, () => {
      ui.column(width: :fixed(42), () => legend())
      ui.column(() => keys())
    })

    ui.label("Time passes only when you act. Press space to go on.", style: Style {
      color: :yellow,
    })
  })
}

fn legend() {
  for symbol in Symbol.all {
    ui.styled_text([map.sample(symbol), Run { text: " {meaning(symbol)}" }])
  }

  for kind in Kind.all { explain_signs(kind) }
}

// Shows each strength of a nuisance, on the floor and on him.
fn explain_signs(kind: Kind) {
  signs = Sign.all.filter(sign => sign.kind == kind)
  ui.styled_text([
    Run {
      text: signs.map(sign => sign.on_floor).join(" "),
      style: Style { color: palette.frost, background: palette.floor },
    },
    Run { text: " {nuisance_name(kind)}, or " },
    Run {
      text: signs.map(sign => sign.on_fur).join(" "),
      style: Style { color: palette.frost, background: palette.fur },
    },
    Run { text: " on his fur" },
  ])
}

table nuisance_name(kind: Kind) -> Str {
  :draft  => "a draft"
  :drip   => "a splash from a drip"
  :tickle => "an itch"
}

table meaning(symbol: Symbol) -> Str {
  :vole          => "you"
  :nest          => "your nest, behind the doorstep"
  :cache         => "a cache of 12 seeds"
  :covered_cache => "the same, under the bear"
  :moss          => "a crack that's plugged with moss"
  :wall_crack    => "an open crack, which lets in a draft"
  :roof_crack    => "a drip, reached from on top of him"
  :threatened    => "floor that he's about to cover"
  :leaving       => "where he's about to lift off"
}

fn keys() {
  ui.label("arrows  walk (or hjkl, wasd)")
  ui.label("Shift   with any of those, scurry")
  ui.label("        until something comes up")
  ui.label("space   dig, or move moss")
  ui.label("t       tickle, or if you're")
  ui.label("        shut in the nest, nip")
  ui.label("        him until he moves")
  ui.label("z       sleep in the nest")
  ui.label(".       wait a turn")
  ui.label("p       plan moves of moss,")
  ui.label("        and see where he'd lie")
  ui.label("?, q    this page, quit")
}
