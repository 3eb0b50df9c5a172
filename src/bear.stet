// The bear from turn to turn: he chooses a posture, stirs, and then moves into it.
import ./comfort { Nuisance }
import ./den { Cell }
import ./posture { Posture }

pub const stir_turns = 5
const soreness_per_nip = 10

pub type Countdown = Int where 1 <= it <= stir_turns

// The vole gets `turns_left` more actions before he moves.
pub data Stir { to: Posture, turns_left: Countdown }

pub type Bear {
  pub readonly posture: Posture,
  pub readonly stir: Stir? = none,
  pub readonly soreness: Size = 0,
}
  claim @posture.fits()
  claim if @stir is some(stir) { stir.to.fits() }
  claim @soreness == 0 or @posture.covers(den.doorstep)

pub fn Bear.new(lying: Posture) -> Bear {
  require lying.fits()

  Bear { posture: lying }
}

pub fn Bear.covers(self, cell: Cell) -> Bool { @posture.covers(cell) }

// Whether this is bare ground that he's about to come down on.
pub fn Bear.threatens(self, cell: Cell) -> Bool {
  @stir is some(stir) and stir.to.covers(cell) and not @covers(cell)
}

// Whether he lies on this cell, and is about to lift off it.
pub fn Bear.is_leaving(self, cell: Cell) -> Bool {
  @stir is some(stir) and @covers(cell) and not stir.to.covers(cell)
}

// Whether a vole on the floor can walk clear of the cells that he threatens in this many steps.
pub fn Bear.is_safety_within(self, steps: Int, from: Cell) -> Bool {
  den.cells.any(
    cell => den.is_floor(cell) and not @threatens(cell) and cell.steps_to(from) <= steps
  )
}

// She nips whichever part of him is on the doorstep.
pub fn Bear.nip(edit self) {
  require @covers(den.doorstep)

  @soreness += soreness_per_nip
}

pub fn Bear.pass_turn(edit self, nuisances: [Nuisance]) {
  claim follows(old self, self, nuisances, old @soreness)

  stir = @stir else {
    @stir =
      comfort.choose(@posture, nuisances, @soreness).map(to => Stir { to, turns_left: stir_turns })
    return
  }

  if stir.turns_left > 1 {
    @stir = Stir { ..stir, turns_left: stir.turns_left - 1 }
  } else {
    (@posture, @stir) = (stir.to, none)
    if not stir.to.covers(den.doorstep) { @soreness = 0 }
  }
}

// All that he may do in a turn for which he's this sore. Once he has shown a posture, nothing
// changes his mind or hurries him.
pub spec fn follows(before: Bear, after: Bear, nuisances: [Nuisance], soreness: Size) -> Bool {
  match (before.stir, after.stir) {
    (none, none) => after.posture == before.posture
      and comfort.choose(before.posture, nuisances, soreness) is none
    (none, some(begun)) => after.posture == before.posture
      and begun.turns_left == 5
      and comfort.choose(before.posture, nuisances, soreness) == begun.to
    (some(shown), some(still)) => after.posture == before.posture
      and still.to == shown.to
      and still.turns_left == shown.turns_left - 1
    (some(shown), none) => shown.turns_left == 1 and after.posture == shown.to
  }
}
