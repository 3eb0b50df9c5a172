// What the game says to the player.
import ./comfort { Kind }
import ./cracks { Crack }
import ./den
import ./events
import ./game { Game, Outcome, Refusal }
import ./plan { Plan, Step }
import ./posture { Part, Pose }
import ./seeds
import ./sleep { Alarm }
import ./weather

pub table refusal(reason: Refusal) -> Str {
  :wall              => "The earth is frozen hard."
  :door_blocked      => "He's lying across the door of your nest."
  :nothing_here      => "There's nothing to do here."
  :no_moss           => "You have no moss. Pull some out of another crack."
  :already_plugged   => "You can carry only one tuft, and this crack is plugged already."
  :cache_covered     => "Your seeds are right here, under all this bear."
  :cache_empty       => "You've dug this cache bare."
  :cheeks_full       => "Your cheeks are full. Take the seeds home to your nest."
  :nothing_to_tickle => "Climb onto him first."
  :not_ticklish      => "The fur on his back is too thick. Try a paw, an ear or his nose."
  :not_in_nest       => "You can only sleep in your nest."
  :too_cold          => "You're too cold to sleep."
  :game_over         => "This winter is over."
}

pub const not_that_way = "Not that way. He's about to come down there."

pub fn plan_refusal(reason: plan.Refusal) -> Text {
  match reason {
    :no_moss => refusal(:no_moss)
    :already_plugged => refusal(:already_plugged)
    :has_new_week => "The forecast reaches only one week ahead, and your plan has it already."
    :last_week => "This is the last week, so there's no more weather to plan for."
    :full => "A plan can have only {plan.max_steps} steps. Press u to take one back."
    :no_steps => "There's no step to take back."
  }
}

table crack_name(crack: Crack) -> Str {
  :north_west => "north-west"
  :north_east => "north-east"
  :east       => "east"
  :south_east => "south-east"
  :south_west => "south-west"
  :west       => "west"
  :roof_west  => "west roof"
  :roof_east  => "east roof"
}

// A step as the panel lists it.
pub fn listed_step(step: Step, game: Game) -> Text {
  match step {
    :open(crack) => "Open {crack_name(crack)} ({crack.number()})"
    :plug(crack) => "Plug {crack_name(crack)} ({crack.number()})"
    :new_week => "Wait for {game.forecast().title}"
  }
}

// Returns what she has to do next to carry out her plan, if any steps remain.
pub fn next_step(planned: Plan, game: Game) -> Text? {
  // She's given a step just while the steps would leave him as she was shown.
  claim (result is none) == planned.steps.is_empty()
  claim says(result, "Plan: ")
    == (planned.steps.size > 0 and planned.shown == planned.foresee(game).bear.posture)

  step = try planned.steps.first()
  if not planned.holds(game) { return "Your plan no longer holds. Press p." }
  advice = if step.is_too_soon(game) { " Let him settle first." } else { "" }
  match step {
    :open(crack) => "Plan: open the {crack_name(crack)} crack.{advice}"
    :plug(crack) => "Plan: plug the {crack_name(crack)} crack.{advice}"
    :new_week => "Plan: wait for the new week."
  }
}

pub table waking(alarm: Alarm) -> Str {
  :game_over => ""
  :door      => "A rumble at the door wakes you."
  :cold      => "You wake up shivering."
  :last_seed => "You wake, and eat the last seed in the nest."
  :hunger    => "Hunger wakes you."
  :new_week  => "You wake to a new week."
}

pub fn calendar(game: Game) -> Text {
  if game.turn >= weather.spring { return "Spring" }
  week = weather.week_of(game.turn) + 1
  turns_left = week * weather.turns_per_week - game.turn
  next = if week == weather.weeks { "spring" } else { game.forecast().title }

  "Week {week} of {weather.weeks}: {game.weather().title}   Forecast: {next} in {turns_left.with_noun("turn", "turns")}"
}

pub table pose(lying: Pose) -> Str {
  :sprawled                  => "Flat on his back"
  :paws_south or :paws_north => "On his side"
  :curled                    => "Curled up"
}

table kind_name(kind: Kind) -> Str {
  :draft  => "Draft"
  :drip   => "Drip"
  :tickle => "Tickle"
}

fn part_name(part: Part) -> Str {
  if part is :brow | :eye | :muzzle { "face" } else { part.name }
}

// Returns what's bothering him, with the worst first.
pub fn complaints(game: Game) -> List<Text> {
  var bothers = Map<Text, Int>()
  if game.bear.posture.part_at(den.doorstep) is some(part) {
    bothers["Nip on his {part_name(part)}"] = game.bear.soreness
  }

  for nuisance in game.nuisances() {
    part = game.bear.posture.part_at(nuisance.cell) else continue
    bothers.get_or_insert(
      "{kind_name(nuisance.kind)} on his {part_name(part)}",
      0,
    ) += nuisance.bother(game.bear.posture)
  }

  bothers.entry_list().filter(it => it.value > 0).sorted_by(it => -it.value).map(it => it.key)
}

// Tells what has happened in a turn. She can drop her plan only by moving moss.
pub fn news(before: Game, after: Game, has_dropped_plan: Bool) -> Text {
  var told = List<Text>()
  for event in events.between(before, after) {
    told.push(match event {
      :bruised => "He comes down on you! You wriggle out, bruised."
      :moss_moved => if after.moss.is_carried {
        "You tug the moss out."
      } else {
        "You plug the crack."
      }
      :seed_dug => "You dig up a seed."
      :cheeks_emptied => "You empty your cheeks into the nest."
      :weather_turned => "The weather turns to {after.weather().title}."
      :cache_uncovered => "He has moved off some of your seeds!"
    })

    if event is :moss_moved and has_dropped_plan { told.push("You drop your plan.") }
  }

  told.join(" ")
}

// Returns what she has to act on soon, if there's anything.
pub fn warning(game: Game) -> Text? {
  // She's told that he'll land on her just when he will, whatever else is wrong.
  claim says(result, "He'll be on top of you") == game.bear.threatens(game.vole)

  // The other warnings are true, and she always gets one if any is.
  claim if says(result, "You're freezing") { game.body.warmth <= 33 }
  claim if says(result, "You're starving") { game.body.belly <= 99 }
  claim if says(result, "He's about to lie across your door") { game.bear.threatens(den.doorstep) }
  claim (result is none)
    == (game.body.warmth > 33
      and game.body.belly > 99
      and not game.bear.threatens(game.vole)
      and not game.bear.threatens(den.doorstep))

  // She's sent to climb onto him just when she's off him and free to go. Otherwise she's told
  // whether she's getting warmer where she is.
  spec is_with_him =
    game.bear.covers(game.vole) or (game.vole == den.nest and game.bear.covers(den.doorstep))
  claim if says(result, "You're freezing") {
    is_warming = game.warming() > 0
    (result == "You're freezing. Climb onto the bear.") == not is_with_him
      and (result == "You're freezing, but he's warming you.") == (is_with_him and is_warming)
      and (result == "You're freezing. Get out of the draft or drip.")
        == (is_with_him and not is_warming)
  }

  if game.bear.stir is some(stir) and game.bear.threatens(game.vole) {
    return "He'll be on top of you in {stir.turns_left.with_noun("turn", "turns")}. Get off the cells marked !!"
  }

  if game.body.is_cold() { return cold_warning(game) }
  if game.body.is_starving() { return "You're starving. Find a seed." }
  if game.is_door_threatened() { return "He's about to lie across your door." }
  none
}

fn cold_warning(game: Game) -> Str {
  if not game.bear.covers(game.vole) and not game.is_shut_in() {
    "You're freezing. Climb onto the bear."
  } else if game.warming() > 0 {
    "You're freezing, but he's warming you."
  } else {
    "You're freezing. Get out of the draft or drip."
  }
}

spec fn says(text: Text?, opening: Str) -> Bool { text is some(said) and said.starts_with(opening) }

// Says what she can do where she's standing.
pub fn hint(game: Game) -> Str {
  // A key that she's told to press is never refused, and she's told of space whenever it works.
  claim if game.outcome() is none {
    result.contains("Space") == game.allows(:work)
      and (not result.contains("t to nip") or game.allows(:tickle))
      and (not result.contains("z to sleep") or game.allows(:sleep))
  }

  // Shut in, she's told to nip him until he's about to lift off the doorstep, and then to leave.
  spec is_shut_in = game.vole == den.nest and game.bear.covers(den.doorstep)
  spec will_be_clear = game.bear.stir is some(stir) and not stir.to.covers(den.doorstep)
  claim result.contains("t to nip") == (is_shut_in and not will_be_clear)
  claim result.contains("about to move off your door") == (is_shut_in and will_be_clear)

  // She's pointed to the plan only until she has dug a seed, and to sleep only after that.
  spec has_dug = any cache: seeds.Cache { game.seeds.left_in(cache) != 12 }
  claim if result.starts_with("Press p to plan") { not has_dug }
  claim if result.starts_with("Press z to sleep") { has_dug }

  if game.vole == den.nest { return nest_hint(game) }
  job = game.job() catch reason {
    return if reason is :cache_covered {
      "Coax him off these seeds with a draft or a drip."
    } else {
      ""
    }
  }

  match job {
    :dig(_) => "Space digs up a seed."
    :move_moss(_) if game.moss.is_carried => "Space plugs this crack."
    :move_moss(_) => "Space pulls the moss out of this crack."
  }
}

fn nest_hint(game: Game) -> Str {
  if game.is_door_blocked() {
    return if game.bear.is_leaving(den.doorstep) {
      "He's about to move off your door. Leave as soon as he does."
    } else if game.body.is_cold() {
      "You're shut in. Press t to nip him until he moves."
    } else {
      "You're shut in. Press t to nip him until he moves, or z to sleep."
    }
  }

  if game.bear.stir is some(stir) and game.is_door_threatened() {
    // Her first step is onto the doorstep.
    return if game.bear.is_safety_within(stir.turns_left - 1, den.doorstep) {
      "Get out now, or you'll be shut in."
    } else {
      "It's too late to get out. He'd come down on you."
    }
  }

  if game.body.is_cold() or game.seeds.pantry == 0 { return "" }
  if not game.seeds.is_any_dug() { return "Press p to plan how to coax him off your seeds." }
  "Press z to sleep, which makes your seeds last three times as long."
}

pub fn ending(game: Game, outcome: Outcome) -> Text {
  week = min(weather.week_of(game.turn) + 1, weather.weeks)
  match outcome {
    :spring => "Spring! The bear yawns and lumbers out, and never knows that you were there. You saved {(game.seeds.pantry + game.seeds.cheeks).with_noun("seed", "seeds")} to plant."
    :frozen => "You froze in week {week}, too far from the only warm thing in the den."
    :starved => "You starved in week {week}. The bear sleeps on."
    :squashed => "He rolled on you once too often, in week {week}. He didn't mean it."
  }
}
