// A simple player for tests, who can predict the bear.
import ../app { App }
import ./situations { Situation }
import ../comfort
import ../cracks { Crack }
import ../den { Cell, Direction }
import ../game { Action, Game }
import ../posture { Posture }
import ../seeds { Cache }
import ../weather

pub data Robot { moves_moss: Bool = true, heeds_marks: Bool = true, is_warming_up: Bool = false }

// Lets the robot play a winter, and passes on each moment before it acts, with her up and the help
// closed. Returns how the winter ended.
pub fn play_winter(number: Int, take player: Robot, see: fn(edit App)) -> App {
  var shown = App.new(u32(number))
  while shown.game.outcome() is none {
    shown.carry_on()
    see(edit shown)
    shown.act(player.choose(shown.game))
  }

  shown
}

// Returns the moments of that winter, in order.
pub fn moments(number: Int, player: Robot) -> List<App> {
  var found = List<App>()
  _ = play_winter(number, player, (edit shown) => found.push(shown))
  found
}

pub fn steps(from: Cell, to: Cell) -> Int {
  (from.column - to.column).abs() + (from.row - to.row).abs()
}

fn ticklishness(state: Game, cell: Cell) -> Int {
  part = state.bear.posture.part_at(cell) else return 0
  comfort.sensitivity(part, :tickle)
}

// She sleeps if she can.
fn rest(state: Game) -> Action {
  if state.vole == den.nest and not state.body.is_cold() { :sleep } else { :wait }
}

pub fn walk_to(state: Game, goal: Cell) -> Action {
  if state.vole == den.nest {
    return if state.is_door_blocked() { rest(state) } else { :walk(:north) }
  }

  if state.vole == den.doorstep and goal == den.nest {
    return if state.is_door_blocked() or state.bear.threatens(den.doorstep) {
      :wait
    } else {
      :walk(:south)
    }
  }

  target = if goal == den.nest { den.doorstep } else { goal }
  ways = Direction.all.filter(way => den.is_floor(state.vole.toward(way)))
  :walk(
    ways.min_by(
      way => (steps(state.vole.toward(way), target), ticklishness(state, state.vole.toward(way)))
    ) else panic("she's walled in")
  )
}

fn nearest(from: Cell, is_wanted: fn(Cell) -> Bool) -> Cell {
  den.cells.filter(cell => den.is_floor(cell) and is_wanted(cell)).min_by(cell => steps(from, cell))
    else panic("there's no such cell")
}

fn uncovered(state: Game, lying: Posture) -> List<Cache> {
  Cache.all.filter(cache => state.seeds.left_in(cache) > 0 and not lying.covers(cache.cell))
}

// Returns the nearest crack where moving moss, once or twice, leaves him as she wants him.
fn crack_to_work(state: Game, is_wanted: fn(Posture) -> Bool) -> Crack? {
  now = situation(state)
  outside = state.weather()
  nearest_first = now.workable().sorted_by(crack => steps(state.vole, crack.cell))
  for crack in nearest_first {
    if is_wanted(now.after_working(crack, outside).lying) { return crack }
  }

  for crack in nearest_first {
    then = now.after_working(crack, outside)
    if then.workable().any(second => is_wanted(then.after_working(second, outside).lying)) {
      return crack
    }
  }

  none
}

pub fn situation(state: Game) -> Situation {
  Situation { lying: state.bear.posture, open: state.moss.open_cracks() }
}

fn Robot.coax(self, state: Game, is_wanted: fn(Posture) -> Bool) -> Action? {
  if not @moves_moss { return none }
  if is_wanted(situation(state).settled(state.weather()).lying) { return rest(state) }

  crack = try crack_to_work(state, is_wanted)
  if cracks.within_reach(state.vole, state.bear.posture) == crack { return :work }
  walk_to(state, crack.cell)
}

fn nearest_safe(state: Game, from: Cell) -> Cell {
  nearest(from, cell => not state.bear.threatens(cell))
}

pub fn Robot.choose(edit self, state: Game) -> Action {
  action = @preference(state)
  if @heeds_marks { with_care(state, action) } else { action }
}

// Returns the action, unless that would leave no time to get out of his way.
pub fn with_care(state: Game, action: Action) -> Action {
  stir = state.bear.stir else return action
  next = if action is :walk(way) { state.vole.toward(way) } else { state.vole }
  if next == den.nest or steps(next, nearest_safe(state, next)) < stir.turns_left { return action }
  if state.bear.threatens(state.vole) {
    walk_to(state, nearest_safe(state, state.vole))
  } else {
    :wait
  }
}

// What she'd like to do next, before checking that it leaves her time to get out of his way.
fn Robot.preference(edit self, state: Game) -> Action {
  @is_warming_up = state.body.warmth < if @is_warming_up { 95 } else { 34 }
  if @is_warming_up { return warm_up(state) }
  if @heeds_marks and state.vole == den.nest and state.bear.threatens(den.doorstep) {
    return :walk(:north)
  }

  if needs_seeds(state) and @forage(state) is some(action) { return action }
  if state.vole == den.nest { return :sleep }
  if state.is_door_blocked() and @coax(state, it => not it.covers(den.doorstep)) is some(action) {
    return action
  }

  walk_to(state, den.nest)
}

fn warm_up(state: Game) -> Action {
  chilly = state.nuisances().filter(it => it.kind != :tickle).map(it => it.cell)
  fur = nearest(state.vole, cell => state.bear.covers(cell) and not chilly.has(cell))
  if fur == state.vole { :wait } else { walk_to(state, fur) }
}

// She reckons on 30 turns from each seed, and goes home first if she's starving and has food there.
fn needs_seeds(state: Game) -> Bool {
  if state.body.is_starving() and state.seeds.pantry > 0 { return false }
  (state.seeds.pantry + state.seeds.cheeks) * 30 < weather.spring - state.turn
}

fn Robot.forage(self, state: Game) -> Action? {
  cheeks = state.seeds.cheeks
  if uncovered(state, state.bear.posture).min_by(cache => steps(state.vole, cache.cell))
      is some(cache) {
    if cache.cell == state.vole and cheeks < seeds.cheek_room { return :work }
    if cheeks < 3 { return walk_to(state, cache.cell) }
  }

  if cheeks > 0 or state.seeds.pantry >= 5 { return none }
  @coax(state, lying => not uncovered(state, lying).is_empty())
}
