// A search of all that moss can do, with no tickling and no walking.
import ../comfort
import ../cracks { Crack }
import ../den { Cell }
import ../posture { Pose, Posture }
import ../weather { Weather }

// Three cracks are open, or four while she carries a tuft.
pub data Situation { lying: Posture, open: List<Crack> }

// Lets him shift until he comes to rest.
pub fn Situation.settled(self, outside: Weather) -> Situation {
  nuisances = @open.flat_map(crack => crack.nuisances(outside))
  var lying = @lying
  while comfort.choose(lying, nuisances) is some(next) { lying = next }
  Situation { lying, open: @open }
}

// Returns the cracks that she can reach, and then plug or open.
pub fn Situation.workable(self) -> List<Crack> {
  Crack.all.filter(crack => {
    @open.has(crack) == (@open.size == 4) and (crack.wall is not none or @lying.covers(crack.cell))
  })
}

pub fn Situation.after_working(self, crack: Crack, outside: Weather) -> Situation {
  open = Crack.all.filter(other => @open.has(other) != (other == crack))
  Situation { lying: @lying, open }.settled(outside)
}

// Returns the cracks that are open, for each way that the moss can be.
pub fn openings() -> List<List<Crack>> {
  List
    .filled_by(256, bits => Crack.all.filter(crack => ((bits >> Int(crack)) & 1) == 1))
    .filter(open => open.size is 3 | 4)
}

pub fn resting_situations(outside: Weather) -> Set<Situation> {
  var found = Set<Situation>()
  for open in openings() {
    for lying in fitting_postures() { found.add(Situation { lying, open }.settled(outside)) }
  }

  found
}

pub fn fitting_postures() -> List<Posture> {
  var found = List<Posture>()
  for pose in Pose.all {
    for faces_east in [false, true] {
      for across in -1..=1 {
        for down in -1..=1 { found.push(Posture { pose, faces_east, across, down }) }
      }
    }
  }

  found.filter(lying => lying.fits())
}

// Where each move of moss leads, from every way that he can come to rest.
pub data Moves { from: Map<Situation, List<Situation>> }

pub fn Moves.new(outside: Weather) -> Moves {
  Moves {
    from: Map.of(
      resting_situations(outside).keys(),
      from => (from, from.workable().map(crack => from.after_working(crack, outside))),
    ),
  }
}

// Returns the fewest moves that get him off these cells, for each situation in which any do.
pub fn Moves.needed_to_clear(self, cells: [Cell]) -> Map<Situation, Int> {
  var needed = Map<Situation, Int>(), count = 0
  var solved = @from.keys().filter(it => not cells.any(cell => it.lying.covers(cell)))

  // Each round solves whatever is one move from being solved already.
  while not solved.is_empty() {
    for situation in solved { needed[situation] = count }
    count += 1
    solved = @from.filter_map(
      (from, next) => if not needed.has(from) and next.any(to => needed.has(to)) {
        from
      } else {
        none
      }
    )
  }

  needed
}
