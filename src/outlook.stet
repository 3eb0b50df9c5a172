// What the bear would do if she left him in peace, worked out on a copy of all that he answers to.
import ./bear { Bear }
import ./comfort { Nuisance }
import ./cracks { Crack, Moss }
import ./game { Action, Game }
import ./weather { Weather }

// There's no calendar here, so the weather lasts. `moves` counts those that he has finished.
pub data Outlook {
  bear: Bear,
  moss: Moss,
  outside: Weather,
  itches: List<Nuisance>,
  moves: Size = 0,
}

pub fn Outlook.of(game: Game) -> Outlook {
  Outlook { bear: game.bear, moss: game.moss, outside: game.weather(), itches: game.itches }
}

pub fn Outlook.nuisances(self) -> List<Nuisance> { @moss.lets_in(@outside) + @itches }

// An itch can hold him still as well as move him, so he isn't at rest until they've all faded.
pub fn Outlook.is_at_rest(self) -> Bool {
  @bear.stir is none
    and @itches.is_empty()
    and comfort.choose(@bear.posture, @nuisances(), @bear.soreness) is none
}

// This goes a turn at a time, since what he chooses depends on how far the itches have faded.
pub fn Outlook.settle(edit self) {
  claim @is_at_rest() and @moss == old @moss and @outside == old @outside
  claim terminates

  while not @is_at_rest() {
    // The itches fade, and after that each posture that he chooses is a relief.
    decreases (@itching(), @unrest())

    @pass_turn()
  }
}

// Opens or plugs a crack, and lets him settle.
pub fn Outlook.move_moss(edit self, crack: Crack) {
  @moss.move(crack)
  @settle()
}

// Turns the weather, and lets him settle.
pub fn Outlook.change_weather(edit self, outside: Weather) {
  @outside = outside
  @settle()
}

spec fn Outlook.itching(self) -> Int { @itches.sum(itch => itch.strength) }

// How he'll feel once any stir is over, leaving out the itches, and then how long that will take.
spec fn Outlook.unrest(self) -> Int {
  felt =
    comfort.discomfort(@bear.stir?.to else @bear.posture, @moss.lets_in(@outside), @bear.soreness)
  felt * 6 + (@bear.stir?.turns_left else 0)
}

fn Outlook.pass_turn(edit self) {
  claim terminates
  claim 0 <= @itching() == (old self).itching() - old @itches.size
  claim if (old @itches).is_empty() and not (old self).is_at_rest() {
    0 <= @unrest() < (old self).unrest()
  }

  if @bear.stir?.turns_left == 1 { @moves += 1 }
  @itches = comfort.faded(@itches)
  @bear.pass_turn(@nuisances())
}

// The rest of this file is for the prover, and is never run. It shows that the turns which `settle`
// goes through are those of the real game.

// Given the moss and the weather, a turn in which she waits, sleeps or works goes as it's foreseen.
pub fn is_turn_foreseen(before: Game, action: Action) -> Bool {
  require action is :wait | :sleep | :work

  claim result

  var after = before
  after.play(action) catch _ { return true }
  var ahead = Outlook { ..Outlook.of(before), moss: after.moss, outside: after.weather() }
  ahead.pass_turn()
  has_moved = before.bear.stir is not none and after.bear.stir is none
  ahead == Outlook { ..Outlook.of(after), moves: if has_moved { 1 } else { 0 } }
}

// Once he's at rest, he stays as he is.
pub fn is_rest_lasting(rested: Outlook) -> Bool {
  require rested.is_at_rest()

  claim result

  var later = rested
  later.pass_turn()
  later == rested
}
