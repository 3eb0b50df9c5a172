// A search of all that moss can do, with no tickling. It checks that the den is a fair puzzle,
// which a change to any shape, crack or sensitivity could undo.
import ./comfort
import ./cracks { Crack }
import ./den
import ./posture { Pose, Posture }
import ./seeds { Cache }
import ./weather { Weather }

// Three cracks are open, or four while she carries a tuft.
pub data Situation { lying: Posture, open: List<Crack> }

// Lets him shift until he comes to rest.
pub fn Situation.settled(self, outside: Weather) -> Situation {
  nuisances = @open.flat_map(crack => crack.nuisances(outside))
  var lying = @lying
  while comfort.choose(lying, nuisances) is some(next) { lying = next }
  Situation { lying, open: @open }
}

// Returns the cracks that she can reach, and then plug or open.
pub fn Situation.workable(self) -> List<Crack> {
  Crack.all.filter(crack => {
    @open.has(crack) == (@open.size == 4) and (crack.wall is not none or @lying.covers(crack.cell))
  })
}

pub fn Situation.after_working(self, crack: Crack, outside: Weather) -> Situation {
  open = Crack.all.filter(other => @open.has(other) != (other == crack))
  Situation { lying: @lying, open }.settled(outside)
}

fn resting_situations(outside: Weather) -> Set<Situation> {
  var found = Set<Situation>()
  for bits in 0..256 {
    open = Crack.all.filter(crack => ((bits >> Int(crack)) & 1) == 1)
    if open.size is not 3 | 4 { continue }
    for lying in fitting_postures() { found.add(Situation { lying, open }.settled(outside)) }
  }

  found
}

fn fitting_postures() -> List<Posture> {
  var found = List<Posture>()
  for pose in Pose.all {
    for faces_east in [false, true] {
      for across in -1..=1 {
        for down in -1..=1 { found.push(Posture { pose, faces_east, across, down }) }
      }
    }
  }

  found.filter(lying => lying.fits())
}

test "however he lies, six moves of moss can get him off any cache and leave the door clear" {
  outside = each(Weather.all)
  moves = Map.of(
    resting_situations(outside).keys(),
    from => (from, from.workable().map(crack => from.after_working(crack, outside))),
  )
  for cache in Cache.all {
    var unsolved = Set.of(
      moves.keys().filter(it => it.lying.covers(cache.cell) or it.lying.covers(den.doorstep))
    )

    // Each round solves whatever is one move from being solved already.
    for _ in 0..6 {
      solved = unsolved.keys()
        .filter(from => (moves.get(from) else panic("it's a key")).any(to => not unsolved.has(to)))
      for situation in solved { _ = unsolved.swap_remove(situation) }
    }

    expect unsolved.keys() == []
  }
}
