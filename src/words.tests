import ./bear { Bear }
import ./body { Body }
import ./helpers/robot { Robot }
import ./helpers/setups
import ./helpers/situations

test "he complains of the worst thing first" {
  game = Game.new(1)
  expect complaints(game) == [
    "Draft on his leg", "Drip on his belly", "Draft on his back", "Draft on his ear",
    "Drip on his back",
  ]
}

// Returns how much each complaint that he could have bothers him.
fn bother_by_complaint(state: Game) -> Map<Text, Int> {
  var found = Map<Text, Int>()
  for nuisance in state.nuisances() {
    part = state.bear.posture.part_at(nuisance.cell) else continue
    place = if ["brow", "eye", "muzzle"].has(part.name) { "face" } else { part.name }
    found.get_or_insert("{nuisance.kind.name} on his {place}", 0) += nuisance.strength
      * comfort.sensitivity(part, nuisance.kind)
  }

  is_back = state.bear.posture.part_at(den.doorstep) == :back
  found[if is_back { "nip on his back" } else { "nip on his paw" }] = state.bear.soreness
  found
}

fn check_complaints(state: Game) {
  bothers = bother_by_complaint(state)
  said = complaints(state)
    .map(complaint => bothers.get(complaint.lower_ascii()) else panic("nothing is a {complaint}"))
  expect said == bothers.values().filter(bother => bother > 0).sorted().reversed()
}

test "all through a winter, he complains of just what bothers him, from the worst down" {
  for shown in robot.moments(each(0, 1), Robot {}) { check_complaints(shown.game) }
}

test "his soreness takes its place among his complaints, by its size, until he's off the door" {
  for sleeper in bear.every_way_across_the_door() {
    var state = setups.at_home_with(sleeper)
    while state.is_shut_in() {
      state.play(:tickle)
      check_complaints(state)
      expect complaints(state).any(it => it.starts_with("Nip")) == state.is_shut_in()
    }
  }
}

test "she's advised to plan until she has dug a seed, and then to sleep, while that's wise" {
  has_dug = each(false, true)
  var state = if has_dug { setups.having_dug(each(seeds.Cache.all)) } else { Game.new(1) }
  expect hint(state)
    == if has_dug {
      "Press z to sleep, which makes your seeds last three times as long."
    } else {
      "Press p to plan how to coax him off your seeds."
    }

  while not state.body.is_cold() { state.play(:sleep) }
  expect hint(state) == "" and warning(state) == "You're freezing. Climb onto the bear."
}

// Plays some winters carelessly, and returns the first moment that's wanted.
fn first_moment(is_wanted: fn(Game) -> Bool) -> Game {
  for number in 0..40 {
    moments = robot.moments(number, Robot { heeds_marks: false })
    if moments.first_where(shown => is_wanted(shown.game)) is some(found) { return found.game }
  }

  panic("it never happens")
}

test "she isn't told to get out of the nest just as he comes down on the doorstep" {
  var state = first_moment(
    it => it.vole == den.nest and it.bear.threatens(den.doorstep) and it.bear.stir?.turns_left == 1
  )
  advice = hint(state)
  had = state.body.bruises
  state.play(:walk(:north))
  expect state.body.bruises == had + 1
  expect not advice.contains("Get out now")
}

// Whether any way of walking leaves her outside the nest, and unhurt, once he has moved.
fn can_end_up_outside(state: Game) -> Bool {
  if state.bear.stir is none { return state.vole != den.nest and state.body.bruises == 0 }
  den.Direction.all.any(way => {
    var next = state
    next.play(:walk(way)) catch _ { return false }
    can_end_up_outside(next)
  })
}

test "whenever he's about to block the door, she's told to get out just if she can do it unhurt" {
  stirs = bear.every_stir().filter(sleeper => sleeper.threatens(den.doorstep))
  expect stirs.size > 100
  for sleeper in stirs {
    state = setups.at_home_with(sleeper)
    expect (hint(state) == "Get out now, or you'll be shut in.") == can_end_up_outside(state)
  }
}

test "shut in by his back, she's told to nip him, and can" {
  var state =
    first_moment(it => it.vole == den.nest and it.bear.posture.part_at(den.doorstep) == :back)
  expect hint(state) == "You're shut in. Press t to nip him until he moves, or z to sleep."
  expect state.play(:tickle) succeeds
}

test "wherever she's freezing, what she's told is what would happen if she stayed" {
  set_time_limit(120s)
  start = game.arranged(setups.in_week_of(each(weather.Weather.all)), body: Body { warmth: 20 })
  moss = setups.moss_leaving(
    each(
      [Crack.north_west, :east, :south_west, :roof_east],
      [Crack.north_east, :south_east, :west, :roof_west],
    )
  )
  for lying in situations.fitting_postures() {
    for vole in den.cells.filter(cell => den.is_open(cell)) {
      var state = game.arranged(start, vole: vole, bear: Bear.new(lying), moss: moss)
      said = warning(state) else panic("she isn't warned")
      can_climb = not lying.covers(vole) and not (vole == den.nest and lying.covers(den.doorstep))
      is_chilled = state.nuisances().any(it => it.cell == vole)
      state.play(:wait)
      expect said.contains("Climb onto") == can_climb
      expect said.contains("he's warming you") == (not can_climb and state.body.warmth > 20)
      expect said.contains("Get out of") == (not can_climb and state.body.warmth <= 20)
      expect is_chilled or not said.contains("draft or drip")
    }
  }
}
