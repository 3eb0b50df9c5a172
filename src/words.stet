// What the game says to the player.
import ./game { Refusal }

pub table refusal(reason: Refusal) -> Str {
  :wall            => "The earth is frozen hard."
  :door_blocked    => "He's lying across the door of your nest."
  :nothing_here    => "There's nothing to do here."
  :no_moss         => "You have no moss. Pull some out of another crack."
  :already_plugged => "You can carry only one tuft, and this crack is plugged already."
}
