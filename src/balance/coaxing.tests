// Checks that the den is a fair puzzle, which a change to any shape, crack or sensitivity could
// undo.
import ../den
import ../helpers/situations { Moves }
import ../seeds { Cache }
import ../weather { Weather }

test "however he lies, six moves of moss can get him off any cache and leave the door clear" {
  moves = Moves.new(each(Weather.all))
  for cache in Cache.all {
    needed = moves.needed_to_clear([cache.cell, den.doorstep])
    expect moves.from.keys().filter(it => not (needed.get(it) is some(count) and count <= 6)) == []
  }
}
