// What the game says to the player.
import ./game { Refusal }

pub table refusal(reason: Refusal) -> Str { :wall => "The earth is frozen hard." }
