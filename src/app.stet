// What the player sees besides the game itself.
import ./game { Action, Game }
import ./words

pub type App { pub readonly game: Game, pub readonly message: Text = "" }

pub fn App.new(seed: u32) -> App { App { game: Game.new(seed) } }

pub fn App.act(edit self, action: Action) {
  before = @game
  @game.play(action) catch refusal {
    @message = words.refusal(refusal)
    return
  }

  @message = words.news(before, @game)
}
