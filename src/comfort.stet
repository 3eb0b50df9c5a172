// How uncomfortable the bear would be in a posture, and which one he'd move to.
import ./den { Cell }
import ./posture { Part, Pose, Posture }

pub type Kind = draft | drip | tickle
pub type Strength = Int where 1 <= it <= 30

// Something that bothers whichever part of him lies on its cell.
pub data Nuisance { kind: Kind, cell: Cell, strength: Strength }

// Returns what's left of these itches a turn later.
pub fn faded(itches: [Nuisance]) -> List<Nuisance> {
  claim result.sum(itch => itch.strength) == itches.sum(itch => itch.strength) - itches.size

  itches.filter_map(itch => Strength.of(itch.strength - 1)
    .map(strength => Nuisance { ..itch, strength }))
}

// How much each part minds a draft, a drip and a tickle.
table sensitivities(part: Part) -> [u8; 3] {
  :nose                    => [8, 9, 8]
  :ear                     => [4, 8, 6]
  :brow or :eye or :muzzle => [3, 4, 3]
  :belly                   => [3, 5, 3]
  :paw                     => [3, 3, 5]
  :tail                    => [2, 3, 4]
  :leg                     => [2, 2, 2]
  :back                    => [1, 1, 0]
}

pub fn sensitivity(part: Part, kind: Kind) -> Int { sensitivities(part)[Int(kind)] }

pub fn is_ticklish(part: Part) -> Bool { sensitivity(part, :tickle) > 0 }

// His nose and ears mind each nuisance most, and his back least.
claim every kind: Kind {
  every part: Part {
    sensitivity(:back, kind) <= sensitivity(part, kind)
      and (part is :nose | :ear
        or sensitivity(part, kind) < min(sensitivity(:nose, kind), sensitivity(:ear, kind)))
  }
}

// Left in peace, he drifts back to the hollow in the middle of the den and stretches out.
const ache_per_shuffle = 25

table cramp(pose: Pose) -> Int {
  :sprawled or :paws_south or :paws_north => 0
  :curled                                 => 25
}

pub fn Nuisance.bother(self, lying: Posture) -> Int {
  part = lying.part_at(@cell) else return 0
  @strength * sensitivity(part, @kind)
}

// Soreness from her nips counts in full for as long as any part of him is on the doorstep.
pub fn discomfort(lying: Posture, nuisances: [Nuisance], soreness: Size = 0) -> Int {
  claim result >= 0

  ache = (lying.across.abs() + lying.down.abs()) * ache_per_shuffle
  sting = if lying.covers(den.doorstep) { soreness } else { 0 }
  ache + cramp(lying.pose) + sting + nuisances.sum(nuisance => nuisance.bother(lying))
}

// Returns the posture that he'd move to, or none if he'd stay as he is.
pub fn choose(from: Posture, nuisances: [Nuisance], soreness: Size = 0) -> Posture? {
  // No neighbor that fits is more comfortable than where he ends up.
  claim every other: Posture {
    if posture.is_one_move(from, other) and other.fits() {
      discomfort(result else from, nuisances, soreness) <= discomfort(other, nuisances, soreness)
    }
  }

  // He only moves to a neighbor that fits, and that's a relief.
  claim if result is some(to) {
    posture.is_one_move(from, to)
      and to.fits()
      and discomfort(to, nuisances, soreness) < discomfort(from, nuisances, soreness)
  }

  // Ties go to shuffles (north, east, south, west), then rolls, then turning.
  claim if result is some(to) {
    every other: Posture {
      if posture.is_one_move(from, other)
          and other.fits()
          and discomfort(other, nuisances, soreness) == discomfort(to, nuisances, soreness) {
        posture.tie_rank(from, to) <= posture.tie_rank(from, other)
      }
    }
  }

  var best: Posture? = none, least = discomfort(from, nuisances, soreness)
  for other in from.neighbors() {
    felt = discomfort(other, nuisances, soreness)
    if felt < least and other.fits() { (best, least) = (other, felt) }
  }

  best
}
