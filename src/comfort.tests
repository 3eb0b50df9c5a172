import ./coaxing

fn on(part: Part, kind: Kind, strength: Strength) -> Nuisance {
  cell = den.cells.first_where(cell => posture.first.part_at(cell) == part)
    else panic("he has no {part}")
  Nuisance { kind, cell, strength }
}

test "left in peace, he stays in the hollow or goes back to it" {
  expect choose(posture.first, []) is none
  expect choose(Posture { pose: :sprawled, across: 1 }, []) == posture.first
}

test "a nuisance counts by its strength and by the part that it reaches" {
  expect discomfort(posture.first, [on(:nose, :draft, 5)]) == 40
  expect discomfort(posture.first, [on(:back, :draft, 5), on(:belly, :drip, 2)]) == 15
  expect discomfort(posture.first, [on(:back, :tickle, 30)]) == 0
  expect discomfort(posture.first, [Nuisance { kind: :drip, cell: den.doorstep, strength: 30 }])
    == 0
}

test "he gets his nose away from any nuisance" {
  nuisance = on(:nose, each(Kind.all), 10)
  to = choose(posture.first, [nuisance]) else panic("he didn't move")
  expect to.part_at(nuisance.cell) != :nose
}

test "of two equal postures he takes the one that's listed first" {
  expect choose(Posture { pose: :curled }, []) == Posture { pose: :paws_south }
}

test "he passes over a more comfortable posture that doesn't fit" {
  from = Posture { pose: :sprawled, across: -1 }
  in_the_wall = Posture { ..from, down: -1 }
  nuisances = den.cells
    .filter(cell => not in_the_wall.covers(cell))
    .map(cell => Nuisance { kind: :drip, cell, strength: 30 })
  to = choose(from, nuisances) else panic("he didn't move")
  expect to.fits() and discomfort(in_the_wall, nuisances) < discomfort(to, nuisances)
}

test "curled up, he turns around if only that relieves him" {
  from = Posture { pose: :curled }
  turned = Posture { ..from, faces_east: true }
  nuisances = den.cells
    .filter(cell => turned.part_at(cell) is none | some(:back))
    .map(cell => Nuisance { kind: :tickle, cell, strength: 30 })
  expect choose(from, nuisances) == turned
}

test "soreness counts in full against each posture that covers the doorstep, and no other" {
  nuisances = [on(:nose, :draft, 5)]
  for lying in coaxing.fitting_postures() {
    expect discomfort(lying, nuisances, 70) - discomfort(lying, nuisances)
      == if lying.covers(den.doorstep) { 70 } else { 0 }
  }
}
