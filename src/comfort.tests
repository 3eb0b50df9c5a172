import ./helpers/situations
import ./cracks { Crack }

fn on(part: Part, kind: Kind, strength: Strength) -> Nuisance {
  cell = den.cells.first_where(cell => posture.first.part_at(cell) == part)
    else panic("he has no {part}")
  Nuisance { kind, cell, strength }
}

test "left in peace, he stays in the hollow or goes back to it" {
  expect choose(posture.first, []) is none
  expect choose(Posture { pose: :sprawled, across: 1 }, []) == posture.first
}

test "a nuisance counts by its strength and by the part that it reaches" {
  expect discomfort(posture.first, [on(:nose, :draft, 5)]) == 40
  expect discomfort(posture.first, [on(:back, :draft, 5), on(:belly, :drip, 2)]) == 15
  expect discomfort(posture.first, [on(:back, :tickle, 30)]) == 0
  expect discomfort(posture.first, [Nuisance { kind: :drip, cell: den.doorstep, strength: 30 }])
    == 0
}

test "he gets his nose away from any nuisance" {
  nuisance = on(:nose, each(Kind.all), 10)
  to = choose(posture.first, [nuisance]) else panic("he didn't move")
  expect to.part_at(nuisance.cell) != :nose
}

test "of two equal postures he takes the one that's listed first" {
  expect choose(Posture { pose: :curled }, []) == Posture { pose: :paws_south }
}

test "he passes over a more comfortable posture that doesn't fit" {
  from = Posture { pose: :sprawled, across: -1 }
  in_the_wall = Posture { ..from, down: -1 }
  nuisances = den.cells
    .filter(cell => not in_the_wall.covers(cell))
    .map(cell => Nuisance { kind: :drip, cell, strength: 30 })
  to = choose(from, nuisances) else panic("he didn't move")
  expect to.fits() and discomfort(in_the_wall, nuisances) < discomfort(to, nuisances)
}

test "curled up, he turns around if only that relieves him" {
  from = Posture { pose: :curled }
  turned = Posture { ..from, faces_east: true }
  nuisances = den.cells
    .filter(cell => turned.part_at(cell) is none | some(:back))
    .map(cell => Nuisance { kind: :tickle, cell, strength: 30 })
  expect choose(from, nuisances) == turned
}

test "soreness counts in full against each posture that covers the doorstep, and no other" {
  nuisances = [on(:nose, :draft, 5)]
  for lying in situations.fitting_postures() {
    expect discomfort(lying, nuisances, 70) - discomfort(lying, nuisances)
      == if lying.covers(den.doorstep) { 70 } else { 0 }
  }
}

fn in_still_air(open: [Crack]) -> List<Nuisance> { open.flat_map(crack => crack.nuisances(:still)) }

test "being curled costs him 25, so he'll curl up to be more comfortable by just 1" {
  nuisances = in_still_air([:north_east, :east, :south_east])
  from = Posture { pose: :paws_south }
  curled = Posture { pose: :curled }
  expect choose(from, nuisances) == curled
  expect discomfort(curled, nuisances) == 118
  expect discomfort(Posture { ..from, across: -1 }, nuisances) == 119
}

test "his tail minds a tickle by 4, which is enough to move him" {
  itch = Nuisance { kind: :tickle, cell: Cell { column: 24, row: 8 }, strength: 12 }
  nuisances = in_still_air([:north_west, :south_east, :roof_west]) + [itch]
  south = Posture { ..posture.first, down: 1 }
  expect posture.first.part_at(itch.cell) == :tail
  expect choose(posture.first, nuisances) == south
  expect discomfort(south, nuisances) == 145 and discomfort(posture.first, nuisances) == 155
}

// Returns what a draft, a drip and a tickle of strength 1 on this part each add to his discomfort.
fn costs_on(part: Part) -> List<Int> {
  [Kind.draft, :drip, :tickle].map(kind => discomfort(posture.first, [on(part, kind, 1)]))
}

test costs_on {
  :nose   => [8, 9, 8]
  :ear    => [4, 8, 6]
  :brow   => [3, 4, 3]
  :eye    => [3, 4, 3]
  :muzzle => [3, 4, 3]
  :belly  => [3, 5, 3]
  :paw    => [3, 3, 5]
  :tail   => [2, 3, 4]
  :leg    => [2, 2, 2]
  :back   => [1, 1, 0]
}

test "left in peace, each shuffle from the middle costs him 25, and so does being curled" {
  for lying in situations.fitting_postures() {
    faults = [lying.across != 0, lying.down != 0, lying.pose is :curled].count(is_so => is_so)
    expect discomfort(lying, []) == 25 * faults
  }
}
