// The steps that she means to take, and where they'd leave him.
import ./cracks { Crack, Moss }
import ./game { Game }
import ./outlook { Outlook }
import ./posture { Posture }
import ./weather

pub const max_steps = 8

// In `new_week`, the weather turns to the forecast.
pub type Step = open(Crack) | plug(Crack) | new_week

fn Step.crack(self) -> Crack? {
  match self {
    :open(crack) | :plug(crack) => crack
    :new_week => none
  }
}

// Whether she should let him settle before this move of moss.
pub fn Step.is_too_soon(self, game: Game) -> Bool {
  crack = @crack() else return false
  var patient = Outlook.of(game), hasty = Outlook.of(game)
  patient.settle()
  if patient.moves > 0 { return true }

  // An itch that's too faint to move him can still tip his answer to the moss. That matters only if
  // she could move it now.
  if cracks.within_reach(game.vole, game.bear.posture) != crack { return false }
  patient.move_moss(crack)
  hasty.move_moss(crack)
  hasty.bear != patient.bear
}

// `move` adds a step that opens the crack if it's plugged by then, and plugs it if it's open.
pub type Edit = move(Crack) | new_week | undo

// Why an edit can't be made.
pub type Refusal = no_moss | already_plugged | has_new_week | last_week | full | no_steps

// Each step can be taken after those before it, starting from the game as it is now.
// `shown` is how the plan had him lying when she last closed it.
pub type Plan { pub readonly steps: List<Step> = [], pub readonly shown: Posture? = none }
  claim @steps.size <= 8
  claim @steps.count(step => step is :new_week) <= 1

pub fn Plan.new() -> Plan { Plan {} }

// Returns how he'd come to rest after the last step, if she let him settle before each one.
pub fn Plan.foresee(self, game: Game) -> Outlook {
  claim result.is_at_rest() and result.itches.is_empty()

  var ahead = Outlook.of(game)
  ahead.settle()
  for step in @steps {
    match step {
      :open(crack) | :plug(crack) => ahead.move_moss(crack)
      :new_week => ahead.change_weather(game.forecast())
    }
  }

  ahead
}

pub fn Plan.revise(edit self, change: Edit, game: Game) {
  // An edit is refused just when the rules forbid it, wherever she stands.
  spec moss = (old self).foresee(game).moss
  claim succeeds == match change {
    :move(crack) => old @steps.size < 8 and moss.plugs_up(crack) != moss.is_carried
    :new_week => old @steps.size < 8 and not (old @steps).has(:new_week) and game.turn < 900
    :undo => old @steps.size > 0
  }

  // It adds its step at the end, or takes back the last.
  claim if fails { identical(self, old self) }
  claim if succeeds {
    @steps == match change {
      :move(crack) =>
        old @steps + [if moss.plugs_up(crack) { Step.open(crack) } else { Step.plug(crack) }]
      :new_week => old @steps + [Step.new_week]
      :undo => (old @steps)[..old @steps.size - 1]
    }
  }

  match change {
    :undo => _ = @steps.pop() else fail Refusal.no_steps
    _ if @steps.size == max_steps => fail Refusal.full
    :move(crack) => @steps.push(move_at(crack, @foresee(game).moss))
    :new_week => {
      if @steps.has(:new_week) { fail Refusal.has_new_week }
      if weather.week_of(game.turn) + 1 >= weather.weeks { fail Refusal.last_week }
      @steps.push(:new_week)
    }
  }
}

fn move_at(crack: Crack, moss: Moss) -> Step {
  if not moss.can_move(crack) {
    fail if moss.is_carried { Refusal.already_plugged } else { Refusal.no_moss }
  }

  if moss.plugs_up(crack) { :open(crack) } else { :plug(crack) }
}

pub fn Plan.remember(edit self, game: Game) { @shown = @foresee(game).bear.posture }

// Whether the steps that remain would still leave him lying as she was shown.
pub fn Plan.holds(self, game: Game) -> Bool { @shown == @foresee(game).bear.posture }

// Crosses off what a turn has done. Returns whether she dropped the plan by moving some other moss.
pub fn Plan.follow(edit self, before: Game, after: Game) -> Bool {
  // She drops a plan just by moving moss that isn't the first that it lists.
  spec listed = (old @steps).filter(step => step is not :new_week)
  spec moved = crack_moved(before.moss, after.moss)
  claim result == (old @steps.size > 0 and moved is not none and listed.first()?.crack() != moved)
  claim if result { @steps.is_empty() }

  // Otherwise a move of moss crosses off the first, and a new week its own step.
  claim if not result and old @steps.size > 0 {
    @steps.filter(step => step is not :new_week) == if moved is none { listed } else { listed[1..] }
  }

  claim @steps.has(:new_week)
    == (not result and (old @steps).has(:new_week) and before.turn / 100 == after.turn / 100)
  claim if moved is none and before.turn / 100 == after.turn / 100 { identical(self, old self) }

  if @steps.is_empty() { return false }
  if crack_moved(before.moss, after.moss) is some(crack) {
    if @steps.find_where(step => step is not :new_week) is some(at)
        and @steps[at].crack() == crack {
      _ = @steps.remove(at)
    } else {
      @steps.clear()
      return true
    }
  }

  if after.has_week_turned(before) { @steps = @steps.filter(step => step is not :new_week) }

  false
}

fn crack_moved(before: Moss, after: Moss) -> Crack? {
  claim match result {
    some(crack) => before.plugs_up(crack) != after.plugs_up(crack)
    none => every crack: Crack { before.plugs_up(crack) == after.plugs_up(crack) }
  }

  Crack.all.first_where(crack => before.plugs_up(crack) != after.plugs_up(crack))
}
