// What the player sees besides the game itself.
import ./game { Action, Game }
import ./words
import ./sleep

pub type App {
  pub readonly game: Game,
  pub readonly message: Text = "",
  pub readonly is_asleep: Bool = false,
}

pub fn App.new(seed: u32) -> App { App { game: Game.new(seed) } }

pub fn App.act(edit self, action: Action) {
  @is_asleep = false
  before = @game
  @game.play(action) catch refusal {
    @message = words.refusal(refusal)
    return
  }

  @message = words.news(before, @game)
  if action is not :sleep { return }
  match sleep.alarm(before, @game) {
    some(alarm) => @message = "{words.waking(alarm)} {@message}"
    none => @is_asleep = true
  }
}

pub fn App.wake(edit self) { (@is_asleep, @message) = (false, "You wake up.") }
