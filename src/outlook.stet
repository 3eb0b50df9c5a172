// What the bear would do if she left him in peace, worked out on a copy of all that he answers to.
import ./bear { Bear }
import ./comfort { Nuisance }
import ./cracks { Crack, Moss }
import ./game { Game }
import ./weather { Weather }

// There's no calendar here, so the weather lasts. `moves` counts those that he has finished.
pub data Outlook {
  bear: Bear,
  moss: Moss,
  outside: Weather,
  itches: List<Nuisance>,
  moves: Size = 0,
}

pub fn Outlook.of(game: Game) -> Outlook {
  Outlook { bear: game.bear, moss: game.moss, outside: game.weather(), itches: game.itches }
}

pub fn Outlook.nuisances(self) -> List<Nuisance> { @moss.lets_in(@outside) + @itches }

// An itch can hold him still as well as move him, so he isn't at rest until they've all faded.
pub fn Outlook.is_at_rest(self) -> Bool {
  @bear.stir is none
    and @itches.is_empty()
    and comfort.choose(@bear.posture, @nuisances(), @bear.soreness) is none
}

// This goes a turn at a time, since what he chooses depends on how far the itches have faded.
pub fn Outlook.settle(edit self) {
  claim @is_at_rest()

  while not @is_at_rest() { @pass_turn() }
}

// Opens or plugs a crack, and lets him settle.
pub fn Outlook.move_moss(edit self, crack: Crack) {
  @moss.move(crack)
  @settle()
}

// Turns the weather, and lets him settle.
pub fn Outlook.change_weather(edit self, outside: Weather) {
  @outside = outside
  @settle()
}

fn Outlook.pass_turn(edit self) {
  if @bear.stir?.turns_left == 1 { @moves += 1 }
  @itches = comfort.faded(@itches)
  @bear.pass_turn(@nuisances())
}
