// What the player sees besides the game itself.
import ./game { Action, Game }
import ./words
import ./sleep

pub type Mode = reading_help | awake | asleep

pub type App {
  pub readonly game: Game,
  pub readonly message: Text = "",
  pub mode: Mode = :reading_help,
}

pub fn App.new(seed: u32) -> App { App { game: Game.new(seed) } }

pub fn App.act(edit self, action: Action) {
  @mode = :awake
  before = @game
  @game.play(action) catch refusal {
    @message = words.refusal(refusal)
    return
  }

  @message = words.news(before, @game)
  if action is not :sleep { return }
  match sleep.alarm(before, @game) {
    some(alarm) => @message = "{words.waking(alarm)} {@message}"
    none => @mode = :asleep
  }
}

pub fn App.wake(edit self) { (@mode, @message) = (:awake, "You wake up.") }
