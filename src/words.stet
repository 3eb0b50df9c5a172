// What the game says to the player.
import ./game { Refusal }

pub table refusal(reason: Refusal) -> Str {
  :wall            => "The earth is frozen hard."
  :door_blocked    => "He's lying across the door of your nest."
  :nothing_here    => "There's nothing to do here."
  :no_moss         => "You have no moss. Pull some out of another crack."
  :already_plugged => "You can carry only one tuft, and this crack is plugged already."
  :cache_covered   => "Your seeds are right here, under all this bear."
  :cache_empty     => "You've dug this cache bare."
  :cheeks_full     => "Your cheeks are full. Take the seeds home to your nest."
  :game_over       => "This winter is over."
}
