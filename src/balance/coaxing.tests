// Checks that the den is a fair puzzle, which a change to any shape, crack or sensitivity could
// undo.
import ../comfort
import ../den
import ../helpers/situations { Moves, fitting_postures, openings }
import ../seeds { Cache }
import ../weather { Weather }

test "however he lies, six moves of moss can get him off any cache and leave the door clear" {
  moves = Moves.new(each(Weather.all))
  for cache in Cache.all {
    needed = moves.needed_to_clear([cache.cell, den.doorstep])
    expect moves.from.keys().filter(it => not (needed.get(it) is some(count) and count <= 6)) == []
  }
}

// This is why 40 turns of nipping are always enough, however the weather changes on the way. By the
// 30th nip every itch has faded. A stir that's under way then is over by the 34th turn, and the one
// that he begins on the 35th ends on the 40th.
test "after 30 nips, his next move is off the doorstep" {
  outside = each(Weather.all)
  across_the_door = fitting_postures().filter(lying => lying.covers(den.doorstep))
  for open in openings() {
    nuisances = open.flat_map(crack => crack.nuisances(outside))
    for lying in across_the_door {
      for nips in 30..=35 {
        expect comfort.choose(lying, nuisances, nips * 10) is some(to)
          and not to.covers(den.doorstep)
      }
    }
  }
}
