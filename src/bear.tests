import ./helpers/situations

test "he stirs for five turns, and then takes the posture that he showed, come what may" {
  from = Posture { pose: :sprawled, across: 1 }
  downpour = den.cells
    .filter(cell => not from.covers(cell))
    .map(cell => Nuisance { kind: :drip, cell, strength: 30 })
  var sleeper = Bear.new(from)
  sleeper.pass_turn([])
  for turns_left in reverse 1..=5 {
    expect sleeper.posture == from and sleeper.stir == Stir { to: posture.first, turns_left }
    sleeper.pass_turn(downpour)
  }

  expect sleeper.posture == posture.first and sleeper.stir is none
}

// Whether a vole on the floor can walk to a cell that isn't threatened in this many steps.
fn can_escape(sleeper: Bear, from: Cell, steps: Int) -> Bool {
  not sleeper.threatens(from)
    or (steps > 0 and den.Direction.all.any(way => {
      den.is_floor(from.toward(way)) and can_escape(sleeper, from.toward(way), steps - 1)
    }))
}

test "wherever he moves, a vole can get clear with a turn to spare" {
  from = posture.any_posture()
  for to in from.neighbors().filter(to => from.fits() and to.fits()) {
    sleeper = Bear { posture: from, stir: Stir { to, turns_left: stir_turns } }
    expect den.cells.all(cell => can_escape(sleeper, cell, stir_turns - 1))
  }
}

// He lies in each way that fits, and is at each turn of each stir that he can make from there.
pub fn every_stir() -> List<Bear> {
  var found = List<Bear>()
  for from in situations.fitting_postures() {
    for to in from.neighbors().filter(to => to.fits()) {
      for turns_left in 1..=stir_turns {
        found.push(Bear { posture: from, stir: Stir { to, turns_left } })
      }
    }
  }

  found
}

// He lies across the door in each way that fits, and is still or at each turn of each stir.
pub fn every_way_across_the_door() -> List<Bear> {
  still = situations.fitting_postures().map(lying => Bear.new(lying))
  (still + every_stir()).filter(sleeper => sleeper.covers(den.doorstep))
}
