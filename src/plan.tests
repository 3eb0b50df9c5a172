import ./helpers/setups { AnyState }
import ./helpers/turns

// Returns why the plan refuses this, if it does.
fn Plan.try_edit(edit self, change: Edit, state: Game) -> Refusal? {
  @revise(change, state) catch refusal { return refusal }
  none
}

// Makes these edits in a week that counts from 1, and returns why the last was refused.
fn last_refusal(week: Int, changes: List<Edit>) -> Refusal? {
  var state = Game.new(1), plan = Plan.new(), refusal: Refusal? = none
  for _ in 1..week { turns.see_new_week(edit state) }
  for change in changes { refusal = plan.try_edit(change, state) }
  refusal
}

const eight_moves: List<Edit> = List.filled(8, Edit.move(:roof_west))

test last_refusal {
  1, [:move(:south_east)]                      => :no_moss
  1, [:move(:north_east), :move(:east)]        => :already_plugged
  1, [:move(:north_east), :move(:south_east)]  => none
  1, [:move(:north_east), :undo, :move(:east)] => none
  1, [:new_week, :move(:west), :new_week]      => :has_new_week
  1, [:new_week, :undo, :new_week]             => none
  9, [:new_week]                               => none
  10, [:new_week]                              => :last_week
  10, [:move(:west)]                           => none
  1, eight_moves                               => none
  1, eight_moves + [Edit.move(:west)]          => :full
  1, eight_moves + [Edit.new_week]             => :full
  1, [:undo]                                   => :no_steps
}

test "a step opens a crack that's plugged by then, and plugs one that's open" {
  var plan = Plan.new()
  for crack in [Crack.west, :west, :east, :north_west] { plan.revise(:move(crack), Game.new(1)) }
  expect plan.steps == [:open(:west), :plug(:west), :open(:east), :plug(:north_west)]
}

// Takes each step in the real game once he's at rest, and compares each rest with what the plan
// showed up to that step.
fn check_by_playing(changes: [Edit], start: Game) {
  var plan = Plan.new(), state = start
  var moves = turns.wait_until_he_rests(edit state)
  for change in changes {
    if change is :undo or plan.try_edit(change, start) is not none { continue }
    if change is :move(crack) {
      if not turns.work_at(edit state, crack) { return }
    } else {
      turns.see_new_week(edit state)
    }

    moves += turns.wait_until_he_rests(edit state)
    expect plan.foresee(start) == Outlook { ..Outlook.of(state), moves }
  }
}

test "after each step, he really comes to rest as the plan showed" (
  chosen: AnyState,
  changes: List<Edit>,
) {
  check_by_playing(changes, setups.in_any_state(chosen))
}

test "he comes to rest as planned after any two moves of moss, wherever the week turns" {
  var start = Game.new(1)
  for _ in 0..each(0..9) { turns.see_new_week(edit start) }
  for from in Crack.all.filter(crack => start.moss.plugs_up(crack)) {
    for to in start.moss.open_cracks() {
      check_by_playing([:move(from), :move(to), :new_week], start)
      check_by_playing([:move(from), :new_week, :move(to)], start)
      check_by_playing([:new_week, :move(from), :move(to)], start)
    }
  }
}

// Makes a plan, and then plays a turn. Returns the steps that remain, and whether it was dropped.
fn followed(changes: List<Edit>, worked: Crack?, is_new_week: Bool) -> (List<Step>, Bool) {
  before = Game.new(1)
  var plan = Plan.new(), after = copy before
  for change in changes { plan.revise(change, before) }
  if worked is some(crack) { expect turns.work_at(edit after, crack) } else { after.play(:wait) }
  if is_new_week { turns.see_new_week(edit after) }
  is_dropped = plan.follow(before, after)
  (plan.steps, is_dropped)
}

test followed {
  [:new_week, :move(:west)], none, false                   => ([:new_week, :open(:west)], false)
  [:move(:west), :move(:west), :move(:west)], :west, false => ([:plug(:west), :open(:west)], false)
  [:new_week, :move(:west)], :west, false                  => ([:new_week], false)
  [:move(:west), :new_week, :move(:west)], none, true      => ([:open(:west), :plug(:west)], false)
  [:move(:west), :new_week, :move(:west)], :west, true     => ([:plug(:west)], false)
  [:move(:west), :move(:west), :move(:east)], :east, false => ([], true)
  [:new_week], :east, false                                => ([], true)
  [:new_week], :east, true                                 => ([], true)
  [], :east, false                                         => ([], false)
}

test "a new week crosses off its step, even if the weather stays the same" {
  var number: u32 = 0
  while Game.new(number).winter.by_week[1] != Game.new(number).winter.by_week[2] { number += 1 }
  var state = Game.new(number), plan = Plan.new()
  turns.see_new_week(edit state)
  plan.revise(:new_week, state)
  before = state
  turns.see_new_week(edit state)
  expect not plan.follow(before, state) and plan.steps == []
}

test "at a crack, it's too soon just if he'd still move, or an itch would make the plan untrue" {
  set_time_limit(120s)

  // She has just stepped on him, or tickled him.
  moments = setups.itching_at_a_crack(each(weather.Weather.all), each(2, 12))
  var tipped = 0
  for (start, crack) in moments.chunks(3).map(three => three[0]) {
    var plan = Plan.new(), waited = copy start, worked = copy start
    plan.revise(:move(crack), start)
    will_move = turns.wait_until_he_rests(edit waited) > 0
    worked.play(:work)
    _ = turns.wait_until_he_rests(edit worked)
    is_untrue = worked.bear != plan.foresee(start).bear
    expect plan.steps[0].is_too_soon(start) == (will_move or is_untrue)
    if is_untrue and not will_move { tipped += 1 }
  }

  expect tipped > 0
}
