// The test that calls this runs once for every posture, whether or not it fits.
pub fn any_posture() -> Posture {
  Posture {
    pose: each(Pose.all),
    faces_east: each(false, true),
    across: each(-1..=1),
    down: each(-1..=1),
  }
}

test "he has one nose and two eyes, and covers over a third of the floor" {
  posture = any_posture()
  expect den.cells.count(cell => posture.part_at(cell) == :nose) == 1
  expect den.cells.count(cell => posture.part_at(cell) == :eye) == 2
  expect den.cells.count(cell => posture.covers(cell)) * 3
    > den.cells.count(cell => den.is_floor(cell))
}

test "a posture fits just when all of him is on the floor" {
  posture = any_posture()
  expect posture.fits() == den.cells.all(cell => den.is_floor(cell) or not posture.covers(cell))
}

test "he can't sprawl into a rounded corner, though he can curl up there" {
  expect first.fits()
  expect not Posture { pose: :sprawled, across: -1, down: -1 }.fits()
  expect Posture { pose: :curled, across: -1, down: -1 }.fits()
}

test "a move changes one thing, and can be undone" {
  from = any_posture()
  for to in from.neighbors() {
    shuffles = (to.across - from.across).abs() + (to.down - from.down).abs()
    expect shuffles + [to.pose != from.pose, to.faces_east != from.faces_east].count(is_so => is_so)
      == 1
    expect to.neighbors().has(from)
  }
}

test "from the hollow he can shuffle four ways or roll onto either side" {
  expect first.neighbors() == [
    Posture { pose: :sprawled, down: -1 },
    Posture { pose: :sprawled, across: 1 },
    Posture { pose: :sprawled, down: 1 },
    Posture { pose: :sprawled, across: -1 },
    Posture { pose: :paws_south },
    Posture { pose: :paws_north },
  ]
}

test "curled up, he can also turn around, which is listed last" {
  faces_east = each(false, true)
  curled = Posture { pose: :curled, faces_east, down: 1 }
  expect curled.neighbors() == [
    Posture { ..curled, down: 0 },
    Posture { ..curled, across: 1 },
    Posture { ..curled, across: -1 },
    Posture { ..curled, pose: :paws_south },
    Posture { ..curled, pose: :paws_north },
    Posture { ..curled, faces_east: not faces_east },
  ]
}

test "he can get from how he lay down to every posture that fits" {
  var reached: List<Posture> = [first], at = 0
  while at < reached.size {
    for to in reached[at].neighbors().filter(to => to.fits()) { reached.push_unique(to) }
    at += 1
  }

  posture = any_posture()
  expect reached.has(posture) == posture.fits()
}

test "turning around mirrors him, and a shuffle moves all of him two cells" {
  posture = any_posture()
  middle = Posture { pose: posture.pose }
  for cell in den.cells {
    column = if posture.faces_east { den.columns - 1 - cell.column } else { cell.column }
    moved = Cell { column: column + 2 * posture.across, row: cell.row + 2 * posture.down }
    expect posture.part_at(moved) == middle.part_at(cell)
  }
}
