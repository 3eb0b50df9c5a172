test "a crack only bothers the floor" {
  expect each(Crack.all).nuisances(each(Weather.all)).all(nuisance => den.is_floor(nuisance.cell))
}

test "a draft is strongest at its crack" {
  blown = Crack.west.nuisances(:still)
  expect blown.first() == Nuisance { kind: :draft, cell: Cell { column: 1, row: 7 }, strength: 6 }
  expect blown.last()?.cell.column == 6 and blown.last()?.strength == 1
}

test "the roof can only be reached from on top of the bear" {
  below = Cell { column: 20, row: 7 }
  expect within_reach(below, posture.first) == :roof_east
  expect within_reach(below, Posture { pose: :curled, across: -1, down: 1 }) is none
}

test "she carries one tuft at a time" {
  var moss = Moss.new()
  expect not moss.can_move(:north_west)
  moss.move(:east)
  expect moss.is_carried and not moss.can_move(:west)
  moss.move(:north_west)
  expect moss.open_cracks() == [:east, :south_east, :roof_east] and not moss.is_carried
}

fn total_strength(crack: Crack, outside: Weather) -> Int {
  crack.nuisances(outside).sum(it => it.strength)
}

test "a wind strengthens the drafts in its own wall, and a thaw the drips" {
  expect total_strength(:west, :west_wind) > total_strength(:west, :still)
  expect total_strength(:west, :east_wind) == total_strength(:west, :still)
  expect total_strength(:roof_west, :thaw) == 2 * total_strength(:roof_west, :north_wind)
}

// Draws the strengths around a crack, in rows of seven cells that begin at `left` and `top`.
fn picture(crack: Crack, outside: Weather, left: Int, top: Int, rows: Size) -> List<Text> {
  nuisances = crack.nuisances(outside)
  List.filled_by(
    rows,
    down => List
      .filled_by(7, across => {
        cell = Cell { column: left + across, row: top + down }
        strength = nuisances.filter(it => it.cell == cell).sum(it => it.strength)
        if strength == 0 { "." } else { strength.hex(1) }
      })
      .join(""),
  )
}

test picture {
  :west, :still, 1, 5, 5              => ["...321.", ".54321.", "654321.", ".54321.", "...321."]
  :east, :east_wind, 20, 4, 5         => ["1234...", "123456.", "1234567", "123456.", "1234..."]
  :north_west, :still, 6, 1, 4        => ["...6...", "..555..", "..444..", ".33333."]
  :south_east, :south_wind, 15, 13, 4 => [".44444.", "..555..", "..666..", "...7..."]
  :roof_west, :still, 7, 8, 3         => ["...2...", "..262..", "...2..."]
  :roof_east, :thaw, 16, 7, 3         => ["...4...", "..4c4..", "...4..."]
}

test "a crack blows in from the wall that it's in, and only that wall's wind lengthens it" {
  crack = each(Crack.all)
  outside = each(Weather.all)
  if crack.wall is some(wall) {
    expect not den.is_floor(crack.cell) and den.is_floor(crack.cell.toward(wall, -1))
    reach = crack.nuisances(outside).map(it => it.cell.distance(crack.cell)).max()
    expect reach == if outside.name == "{wall.name}_wind" { 7 } else { 6 }
  } else {
    expect total_strength(crack, outside) == if outside is :thaw { 28 } else { 14 }
  }

  expect crack.nuisances(outside)
    .all(it => it.kind == if crack.wall is none { :drip } else { :draft })
}
