// The steps that she means to take, and where they'd leave him.
import ./cracks { Crack, Moss }
import ./game { Game }
import ./outlook { Outlook }
import ./weather

pub const max_steps = 8

// In `new_week`, the weather turns to the forecast.
pub type Step = open(Crack) | plug(Crack) | new_week

// `move` adds a step that opens the crack if it's plugged by then, and plugs it if it's open.
pub type Edit = move(Crack) | new_week | undo

// Why an edit can't be made.
pub type Refusal = no_moss | already_plugged | has_new_week | last_week | full | no_steps

// Each step can be taken after those before it, starting from the game as it is now.
pub type Plan { pub readonly steps: List<Step> = [] }
  claim @steps.size <= 8
  claim @steps.count(step => step is :new_week) <= 1

pub fn Plan.new() -> Plan { Plan {} }

// Returns how he'd come to rest after the last step, if she let him settle before each one.
pub fn Plan.foresee(self, game: Game) -> Outlook {
  claim result.is_at_rest()

  var ahead = Outlook.of(game)
  ahead.settle()
  for step in @steps {
    match step {
      :open(crack) | :plug(crack) => ahead.moss.move(crack)
      :new_week => ahead.outside = game.forecast()
    }

    ahead.settle()
  }

  ahead
}

pub fn Plan.revise(edit self, change: Edit, game: Game) {
  // An edit is refused just when the rules forbid it, wherever she stands.
  spec moss = (old self).foresee(game).moss
  claim succeeds == match change {
    :move(crack) => old @steps.size < 8 and moss.plugs_up(crack) != moss.is_carried
    :new_week => old @steps.size < 8 and not (old @steps).has(:new_week) and game.turn < 900
    :undo => old @steps.size > 0
  }

  // It adds its step at the end, or takes back the last.
  claim if fails { identical(self, old self) }
  claim if succeeds {
    @steps == match change {
      :move(crack) =>
        old @steps + [if moss.plugs_up(crack) { Step.open(crack) } else { Step.plug(crack) }]
      :new_week => old @steps + [Step.new_week]
      :undo => (old @steps)[..old @steps.size - 1]
    }
  }

  match change {
    :undo => _ = @steps.pop() else fail Refusal.no_steps
    _ if @steps.size == max_steps => fail Refusal.full
    :move(crack) => @steps.push(move_at(crack, @foresee(game).moss))
    :new_week => {
      if @steps.has(:new_week) { fail Refusal.has_new_week }
      if weather.week_of(game.turn) + 1 >= weather.weeks { fail Refusal.last_week }
      @steps.push(:new_week)
    }
  }
}

fn move_at(crack: Crack, moss: Moss) -> Step {
  if not moss.can_move(crack) {
    fail if moss.is_carried { Refusal.already_plugged } else { Refusal.no_moss }
  }

  if moss.plugs_up(crack) { :open(crack) } else { :plug(crack) }
}
