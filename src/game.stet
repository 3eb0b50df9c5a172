// One winter: its state, and what a turn does to it. This module knows nothing about the screen.
import ./den { Cell, Direction }
import ./posture { Posture }

pub type Action = walk(Direction) | wait

// Why an action can't be taken. A refused action doesn't use up a turn.
pub type Refusal = wall | door_blocked

pub type Game { pub readonly turn: Size, pub readonly vole: Cell, pub readonly bear: Posture }
  claim den.is_open(@vole)

pub fn Game.new() -> Game { Game { turn: 0, vole: den.nest, bear: posture.first } }

pub fn Game.is_door_blocked(self) -> Bool { @bear.covers(den.doorstep) }

// Takes the vole's action, and then lets one turn pass.
pub fn Game.play(edit self, action: Action) {
  claim if fails { identical(self, old self) }

  match action {
    :walk(direction) => @walk(direction)
    :wait => {}
  }

  @turn += 1
}

fn Game.walk(edit self, direction: Direction) {
  next = @vole.toward(direction)
  if not den.is_open(next) { fail Refusal.wall }
  if @is_door_blocked() and (next == den.nest or @vole == den.nest) { fail Refusal.door_blocked }
  @vole = next
}
