// Returns an app in which she's awake in this game, and has just been told this.
pub fn showing(state: Game, message: Str) -> App {
  App { ..App.new(1), game: state, message, mode: :awake }
}

pub fn told(shown: App, message: Str) -> App { App { ..shown, message } }
