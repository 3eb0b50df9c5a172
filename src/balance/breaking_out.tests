// Checks that nipping always gets her out of the nest in time.
import ../bear
import ../comfort
import ../den
import ../game { Game, arranged }
import ../helpers/robot
import ../helpers/setups { Itch, in_week_of, moss_leaving }
import ../helpers/situations
import ../weather { Weather }

// She presses t until the door is clear, for 40 turns at most, and then leaves at once. Returns
// whether she's outside and unhurt when he next lies still.
fn can_break_out(start: Game) -> Bool {
  var state = start
  while state.is_door_blocked() {
    if state.turn == start.turn + 40 { return false }
    state.play(:tickle) catch _ { return false }
  }

  state.play(:walk(:north))
  while state.bear.stir is not none { state.play(robot.with_care(state, :wait)) }
  state.vole != den.nest and state.body.bruises == 0
}

test "however she's shut in, t gets him off the door in 40 turns, and she gets clear unhurt" {
  set_time_limit(120s)
  start = in_week_of(each(Weather.all))

  // A stir that has only just begun holds him up the longest.
  sleepers = bear.every_way_across_the_door().filter(it => it.stir?.turns_left is none | some(5))
  expect sleepers.size > 40 and situations.openings().size == 126
  for open in situations.openings() {
    moss = moss_leaving(open)
    expect sleepers.filter(it => not can_break_out(arranged(start, bear: it, moss: moss))) == []
  }
}

// She's shut in this many turns before a week begins, with the moss in one of its 126 ways.
type Plight {
  week: Int where 1 <= it <= 9,
  turns_before: Int where 1 <= it <= 40,
  opening: Int where 0 <= it <= 125,
  itches: List<Itch>,
}

test "she can still break out if he itches, and the weather turns" (winter: u32, plight: Plight) {
  var start = arranged(
    Game.new(winter),
    turn: plight.week * 100 - plight.turns_before,
    moss: moss_leaving(situations.openings()[plight.opening]),
  )
  setups.add_itches(edit start, plight.itches)

  expect bear.every_way_across_the_door().filter(it => not can_break_out(arranged(start, bear: it)))
    == []
}

// This is why 40 turns of nipping are always enough, however the weather changes on the way. By the
// 30th nip every itch has faded. A stir that's under way then is over by the 34th turn, and the one
// that he begins on the 35th ends on the 40th.
test "after 30 nips, his next move is off the doorstep" {
  outside = each(Weather.all)
  across_the_door = situations.fitting_postures().filter(lying => lying.covers(den.doorstep))
  for open in situations.openings() {
    nuisances = open.flat_map(crack => crack.nuisances(outside))
    for lying in across_the_door {
      for nips in 30..=35 {
        expect comfort.choose(lying, nuisances, nips * 10) is some(to)
          and not to.covers(den.doorstep)
      }
    }
  }
}
