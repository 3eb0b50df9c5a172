import colors { ColorSupport }
import ./bear { Bear }
import ./helpers/setups
import ./helpers/situations

// Returns how his fur looks, and how the floor does, with this on every cell and however he lies.
// It leaves out the cracks and caches, which have symbols of their own.
fn fur_and_floor(kind: comfort.Kind, strength: comfort.Strength) -> (List<Tile>, List<Tile>) {
  var fur = List<Tile>(), floor = List<Tile>()
  plain = den.cells.filter(cell => {
    den.is_floor(cell) and seeds.cache_at(cell) is none and Crack.all.all(it => it.cell != cell)
  })

  for lying in situations.fitting_postures() {
    state = setups.at_home_with(Bear.new(lying))
    for cell in plain {
      edit seen = if lying.covers(cell) { fur } else { floor }
      seen.push_unique(tile_at(state, cell, [Nuisance { kind, cell, strength }]))
      seen.push_unique(tile_at(state, cell, []))
    }
  }

  (fur, floor)
}

fn Tile.sent(self, support: ColorSupport) -> Text {
  tui.format_runs([Run { text: @glyph, style: @style() }], support)
}

test "under any draft, splash or itch, no fur looks like any floor, at any level of color" {
  var fur = List<Tile>(), floor = List<Tile>()
  for kind in comfort.Kind.all {
    for strength in 1..=13 {
      (more_fur, more_floor) = fur_and_floor(kind, strength)
      fur.append(more_fur)
      floor.append(more_floor)
    }
  }

  for support in ColorSupport.all {
    on_fur = Set.of(fur.map(tile => tile.sent(support)))
    on_floor = Set.of(floor.map(tile => tile.sent(support)))
    expect on_fur.intersection(on_floor).keys() == []
  }
}
