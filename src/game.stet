// One winter: its state, and what a turn does to it. This module knows nothing about the screen.
import ./bear { Bear }
import ./comfort { Nuisance }
import ./cracks { Moss }
import ./den { Cell, Direction }
import ./posture

// `work` moves the moss at a crack.
pub type Action = walk(Direction) | work | wait

// Why an action can't be taken. A refused action doesn't use up a turn.
pub type Refusal = wall | door_blocked | nothing_here | no_moss | already_plugged

pub type Game {
  pub readonly turn: Size,
  pub readonly vole: Cell,
  pub readonly bear: Bear,
  pub readonly moss: Moss,
}
  claim den.is_open(@vole)

pub fn Game.new() -> Game {
  Game { turn: 0, vole: den.nest, bear: Bear.new(posture.first), moss: Moss.new() }
}

pub fn Game.is_door_blocked(self) -> Bool { @bear.covers(den.doorstep) }

pub fn Game.nuisances(self) -> List<Nuisance> {
  @moss.open_cracks().flat_map(crack => crack.nuisances())
}

// Takes the vole's action, and then lets one turn pass.
pub fn Game.play(edit self, action: Action) {
  claim if fails { identical(self, old self) }

  match action {
    :walk(direction) => @walk(direction)
    :work => @move_moss()
    :wait => {}
  }

  @bear.pass_turn(@nuisances())
  @turn += 1
}

fn Game.walk(edit self, direction: Direction) {
  next = @vole.toward(direction)
  if not den.is_open(next) { fail Refusal.wall }
  if @is_door_blocked() and (next == den.nest or @vole == den.nest) { fail Refusal.door_blocked }
  @vole = next
}

fn Game.move_moss(edit self) {
  crack = cracks.within_reach(@vole, @bear.posture) else fail Refusal.nothing_here
  if not @moss.can_move(crack) {
    fail if @moss.is_carried { Refusal.already_plugged } else { Refusal.no_moss }
  }

  @moss.move(crack)
}
