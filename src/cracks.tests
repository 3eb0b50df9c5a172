test "a crack only bothers the floor" {
  expect each(Crack.all).nuisances(each(Weather.all)).all(nuisance => den.is_floor(nuisance.cell))
}

test "a draft is strongest at its crack" {
  blown = Crack.west.nuisances(:still)
  expect blown.first() == Nuisance { kind: :draft, cell: Cell { column: 1, row: 7 }, strength: 6 }
  expect blown.last()?.cell.column == 6 and blown.last()?.strength == 1
}

test "the roof can only be reached from on top of the bear" {
  below = Cell { column: 20, row: 7 }
  expect within_reach(below, posture.first) == :roof_east
  expect within_reach(below, Posture { pose: :curled, across: -1, down: 1 }) is none
}

test "she carries one tuft at a time" {
  var moss = Moss.new()
  expect not moss.can_move(:north_west)
  moss.move(:east)
  expect moss.is_carried and not moss.can_move(:west)
  moss.move(:north_west)
  expect moss.open_cracks() == [:east, :south_east, :roof_east] and not moss.is_carried
}

fn total_strength(crack: Crack, outside: Weather) -> Int {
  crack.nuisances(outside).sum(it => it.strength)
}

test "a wind strengthens the drafts in its own wall, and a thaw the drips" {
  expect total_strength(:west, :west_wind) > total_strength(:west, :still)
  expect total_strength(:west, :east_wind) == total_strength(:west, :still)
  expect total_strength(:roof_west, :thaw) == 2 * total_strength(:roof_west, :north_wind)
}
