// What the game says to the player.
import ./game { Refusal }

pub table refusal(reason: Refusal) -> Str {
  :wall         => "The earth is frozen hard."
  :door_blocked => "He's lying across the door of your nest."
}
