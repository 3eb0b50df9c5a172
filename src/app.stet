// Runs the game for the player: it takes her turns, sleeps and scurries, and keeps her plan, the
// latest message and the mode. Every change of mode is made here.
import ./arrows
import ./den { Direction }
import ./game { Action, Game }
import ./plan { Plan }
import ./scurry
import ./words
import ./sleep

// She's `startled` when a new danger has just woken her. It takes a key other than z to go on, so
// that a z that's held down can't send her back to sleep before the warning has been read.
pub type Mode = reading_help | awake | asleep | startled | confirming_quit

// The plan while it's open. It has a message of its own, so that the news is still there when it
// closes.
pub data PlanPage { message: Text = "" }

pub type App {
  pub readonly winter_number: u32,
  pub readonly game: Game,
  pub readonly message: Text = "",
  pub readonly mode: Mode = :reading_help,
  pub readonly plan: Plan = Plan.new(),
  // The plan stays open behind the help and the question about quitting, so it isn't a Mode.
  pub readonly plan_page: PlanPage? = none,
  pub arrows: arrows.Watcher = arrows.Watcher.new(),
}

pub fn App.new(winter_number: u32) -> App { App { winter_number, game: Game.new(winter_number) } }

pub fn App.start_over(edit self, winter_number: u32) {
  self = App { ..App.new(winter_number), mode: :awake }
}

pub fn App.is_under_way(self) -> Bool { @game.turn > 0 and @game.outcome() is none }

pub fn App.open_help(edit self) { @mode = :reading_help }

pub fn App.ask_to_quit(edit self) { @mode = :confirming_quit }

// Closes the help or the question about quitting, or gets her up if she's startled. Either way
// she's then awake, even if she was asleep before, and the message stays.
pub fn App.carry_on(edit self) { @mode = :awake }

pub fn App.wake(edit self) { (@mode, @message) = (:awake, "You wake up.") }

pub fn App.act(edit self, action: Action) {
  // After a turn of sleep she stays asleep, unless something wakes her.
  claim (@mode is :asleep)
    == (action is :sleep and @game.turn > old @game.turn and sleep.alarm(old @game, @game) is none)

  // She sleeps on only in the nest, and only while there's nothing to be warned of.
  claim if @mode is :asleep {
    action is :sleep
      and @game.vole == den.nest
      and @game.outcome() is none
      and words.warning(@game) is none
  }

  // If she lay down with nothing to be warned of, a warning always startles her.
  claim if action is :sleep and words.warning(old @game) is none and @game.outcome() is none {
    (@mode is :startled) == (words.warning(@game) is not none)
  }

  @mode = :awake
  before = @game
  @game.play(action) catch refusal {
    @message = words.refusal(refusal)
    return
  }

  has_dropped_plan = @plan.follow(before, @game)
  @message = words.news(before, @game, has_dropped_plan)
  if action is not :sleep { return }
  match sleep.alarm(before, @game) {
    some(alarm) => @message = "{words.waking(alarm)} {@message}"
    none => @mode = :asleep
  }

  if sleep.is_startling(before, @game) { @mode = :startled }
}

// Takes step after step, each an ordinary turn, until something stops her.
pub fn App.scurry(edit self, way: Direction) {
  // It leaves everything just as single steps would, even if the first is refused, except that she
  // may be told not to step onto a mark.
  claim {
    taken = @game.turn - old @game.turn
    identical(self, walked(old self, way, max(taken, 1)))
      or (@game.bear.threatens(@game.vole.toward(way))
        and identical(self, App { ..walked(old self, way, taken), message: words.not_that_way }))
  }

  // It never hurts her.
  claim @game.body.bruises == old @game.body.bruises

  // Only its last step is shown, so no earlier one may bring a threat to her door.
  claim every step in 1..@game.turn - old @game.turn { not brings_threat(old self, way, step) }

  // It's still the same winter, and no page has opened.
  claim @game.winter == old @game.winter and @game.turn >= old @game.turn
  claim (@mode is :awake or @mode == old @mode) and @plan_page == old @plan_page

  if scurry.stop_before_step(@game, way) is some(stop) { return @explain(stop) }
  loop {
    spec steps = @game.turn - old @game.turn

    invariant steps >= 0 and identical(self, walked(old self, way, steps))
    invariant steps == 0 or @game.allows(:walk(way))
    invariant scurry.stop_before_step(@game, way) is none
    invariant @game.body.bruises == old @game.body.bruises
    invariant every step in 1..=steps { not brings_threat(old self, way, step) }

    before = copy @game
    @act(:walk(way))
    if scurry.stop_after_step(before, @game, way) is some(stop) { return @explain(stop) }
  }
}

// Only the marks need a word. For any other stop, the message stays as her last step left it.
fn App.explain(edit self, stop: scurry.Stop) {
  if stop is :marks { @message = words.not_that_way }
}

spec fn walked(start: App, way: Direction, steps: Int) -> App {
  if steps <= 0 { start } else { after_step(walked(start, way, steps - 1), way) }
}

// Whether the doorstep is marked after this step, and wasn't before it.
spec fn brings_threat(start: App, way: Direction, step: Int) -> Bool {
  walked(start, way, step).game.bear.threatens(den.doorstep)
    and not walked(start, way, step - 1).game.bear.threatens(den.doorstep)
}

fn after_step(before: App, way: Direction) -> App {
  var after = before
  after.act(:walk(way))
  after
}

pub fn App.open_plan(edit self) { @plan_page = PlanPage {} }

pub fn App.revise_plan(edit self, change: plan.Edit) {
  edit page = @plan_page else panic("the plan isn't open")
  page.message = ""
  @plan.revise(change, @game) catch refusal { page.message = words.plan_refusal(refusal) }
}

pub fn App.close_plan(edit self) {
  @plan.remember(@game)
  @plan_page = none
}
