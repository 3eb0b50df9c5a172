fn warming_at(column: Int, row: Int) -> Int { warming(Cell { column, row }, posture.first, []) }

// His flank is in row 5, and his tail ends in column 24. The nest is 4 cells from his paw.
test warming_at {
  14, 8  => 6
  14, 4  => 1
  14, 3  => -2
  14, 2  => -4
  14, 1  => -5
  25, 8  => 1
  16, 17 => -1
}

test "drafts and drips chill her, and tickling doesn't" {
  cell = Cell { column: 14, row: 8 }
  expect warming(cell, posture.first, [
    Nuisance { kind: each(comfort.Kind.draft, :drip), cell, strength: 5 },
  ]) == 3
  expect warming(cell, posture.first, [Nuisance { kind: :tickle, cell, strength: 5 }]) == 6
}

test "only the nest shelters her, and she stays warm there just when he's within three cells" {
  lying = posture.any_posture()
  fur = den.cells.filter(cell => lying.covers(cell))
  for cell in den.cells.filter(cell => den.is_open(cell)) {
    distance = fur.map(other => other.distance(cell)).min() else panic("he covers nothing")
    expect (warming(cell, lying, []) >= 0) == (distance <= if cell == den.nest { 3 } else { 1 })
  }
}
