// One winter: its state, and what a turn does to it. This module knows nothing about the screen.
import ./bear { Bear }
import ./body { Body }
import ./comfort { Nuisance }
import ./cracks { Crack, Moss }
import ./den { Cell, Direction }
import ./posture
import ./seeds { Cache, Seeds }
import ./weather { Weather, Winter }

// `work` digs at a cache, or moves the moss at a crack. `tickle` is a nip while she's shut in.
pub type Action = walk(Direction) | work | tickle | wait | sleep

// What `work` can come to.
pub type Job = dig(Cache) | move_moss(Crack)

// Why an action can't be taken. A refused action doesn't use up a turn.
pub type Refusal =
  | wall
  | door_blocked
  | nothing_here
  | no_moss
  | already_plugged
  | cache_covered
  | cache_empty
  | cheeks_full
  | nothing_to_tickle
  | not_ticklish
  | not_in_nest
  | too_cold
  | game_over

pub type Outcome = spring | frozen | starved | squashed

// An itch fades by 1 each turn.
const footstep_itch = 3
const tickle_itch = 13

pub type Game {
  pub readonly winter: Winter,
  pub readonly turn: Size,
  pub readonly vole: Cell,
  pub readonly body: Body,
  pub readonly bear: Bear,
  pub readonly moss: Moss,
  pub readonly seeds: Seeds,
  pub readonly itches: List<Nuisance> = [],
}
  claim den.is_open(@vole)

  // An itch is always a tickle, and no cell has two.
  claim every itch in @itches { itch.kind is :tickle }
  claim every later in 0..@itches.size {
    every earlier in 0..later { @itches[earlier].cell != @itches[later].cell }
  }

pub fn Game.new(seed: u32) -> Game {
  Game {
    winter: Winter.new(seed),
    turn: 0,
    vole: den.nest,
    body: Body {},
    bear: Bear.new(posture.first),
    moss: Moss.new(),
    seeds: Seeds.new(),
  }
}

// Returns a copy to draw, in which he and the moss are as a plan would leave them.
pub fn Game.imagined(self, sleeper: Bear, moss: Moss) -> Game {
  Game { ..self, bear: sleeper, moss, itches: [] }
}

pub fn Game.is_door_blocked(self) -> Bool { @bear.covers(den.doorstep) }

// Whether he's stirring toward blocking the door. A stir that keeps him across it doesn't count.
pub fn Game.is_door_threatened(self) -> Bool { @bear.threatens(den.doorstep) }

pub fn Game.is_door_newly_threatened(self, before: Game) -> Bool {
  @is_door_threatened() and not before.is_door_threatened()
}

pub fn Game.is_shut_in(self) -> Bool { @vole == den.nest and @is_door_blocked() }

pub fn Game.has_week_turned(self, before: Game) -> Bool {
  weather.week_of(@turn) != weather.week_of(before.turn)
}

pub fn Game.weather(self) -> Weather { @winter.on_turn(@turn) }

// Next week's weather.
pub fn Game.forecast(self) -> Weather {
  claim if @turn < 900 { result == @winter.by_week[@turn / 100 + 1] }

  @winter.on_turn(@turn + weather.turns_per_week)
}

pub fn Game.nuisances(self) -> List<Nuisance> {
  claim result == @all_that_bothers()

  @moss.lets_in(@weather()) + @itches
}

// Returns how much warmth she gains in a turn where she is, which is negative if she loses it.
pub fn Game.warming(self) -> Int { body.warming(@vole, @bear.posture, @nuisances()) }

// Returns how the winter ended, or none if it hasn't.
pub fn Game.outcome(self) -> Outcome? {
  // She wins by being alive at spring, and loses only for the reason that's given.
  spec is_alive = @body.bruises < 3 and @body.warmth > 0 and @body.belly > 0
  claim match result {
    none => is_alive and @turn < 1000
    some(:spring) => is_alive and @turn >= 1000
    some(:squashed) => @body.bruises == 3
    some(:frozen) => @body.warmth == 0
    some(:starved) => @body.belly == 0
  }

  if @body.bruises == body.fatal_bruises { return :squashed }
  if @body.warmth == 0 { return :frozen }
  if @body.belly == 0 { return :starved }
  if @turn >= weather.spring { :spring } else { none }
}

// Returns what keeps her from taking a step this way, if anything does.
pub fn Game.obstacle(self, direction: Direction) -> Refusal? {
  next = @vole.toward(direction)
  if not den.is_open(next) { return :wall }
  if @is_door_blocked() and (next == den.nest or @vole == den.nest) { :door_blocked } else { none }
}

// Returns what `work` would do where she stands, or fails with why it would be refused.
pub fn Game.job(self) -> Job {
  if seeds.cache_at(@vole) is some(cache) {
    if @seeds.left_in(cache) == 0 { fail Refusal.cache_empty }
    if @bear.covers(cache.cell) { fail Refusal.cache_covered }
    if @seeds.cheeks == seeds.cheek_room { fail Refusal.cheeks_full }
    return :dig(cache)
  }

  crack = cracks.within_reach(@vole, @bear.posture) else fail Refusal.nothing_here
  if not @moss.can_move(crack) {
    fail if @moss.is_carried { Refusal.already_plugged } else { Refusal.no_moss }
  }

  :move_moss(crack)
}

// Takes the vole's action, and then lets one turn pass.
pub fn Game.play(edit self, action: Action) {
  claim if fails { identical(self, old self) }
  claim succeeds == (old self).allows(action)

  // She moves only by walking, a cell at a time.
  claim if succeeds {
    @vole == if action is :walk(way) { (old @vole).toward(way) } else { old @vole }
  }

  // Moss moves only when she works at its crack.
  claim every crack: Crack {
    (@moss.plugs_up(crack) != (old @moss).plugs_up(crack))
      == (succeeds and action is :work and (old self).reaches(crack))
  }

  // A cache only changes when she digs a seed out of it, which she can't do through the bear.
  claim every cache: Cache {
    @seeds.left_in(cache)
      == (old self).seeds.left_in(cache)
        - (if (old self).digs(action, cache) and succeeds { 1 } else { 0 })
  }

  // An itch is an old one that has faded by 1, or is where she has just touched him off his back.
  claim if succeeds {
    every itch in @itches {
      (any had in old @itches { had.cell == itch.cell and had.strength == itch.strength + 1 })
        or (action is :walk(_) | :tickle
          and itch.cell == @vole
          and (old @bear).posture.part_at(itch.cell) is some(part)
          and part is not :back)
    }
  }

  // One turn passes, and the forecast holds.
  claim if succeeds { @turn == old @turn + 1 and @winter == old @winter }

  // Each nip makes him sorer by 10, and that lasts just until he's clear of the doorstep.
  spec is_nip = action is :tickle and old @vole == den.nest
  spec soreness = old @bear.soreness + (if is_nip { 10 } else { 0 })
  claim if succeeds {
    @bear.soreness == if @bear.covers(den.doorstep) { soreness } else { 0 }
  }

  // He answers to that, the open cracks, the weather and the itches, and keeps to his warnings.
  claim if succeeds {
    bear.follows(old @bear, @bear, @all_that_bothers(), soreness)
  }

  // She's hurt only by ending the last turn of a stir on a cell that was marked.
  claim if succeeds {
    is_caught = (old @bear).threatens(@vole) and (old @bear).stir?.turns_left == 1
    @body.bruises == old @body.bruises + (if is_caught { 1 } else { 0 })
  }

  // He's the only heater.
  claim if @body.warmth > old @body.warmth { body.is_near(@vole, @bear.posture) }

  // She never freezes to death in her sleep.
  claim if succeeds and action is :sleep { @body.warmth > 0 }

  // Every seed that's eaten feeds her.
  claim if succeeds {
    @body.belly
      == max(old @body.belly - (if action is :sleep { 1 } else { 3 }), 0)
        + 45 * (@seeds.eaten - old @seeds.eaten)
  }

  // With a seed at hand she eats as soon as she has room, so she can't starve.
  claim if succeeds and (@seeds.cheeks > 0 or (@vole == den.nest and @seeds.pantry > 0)) {
    @body.belly > 0 and (@seeds.eaten == old @seeds.eaten + 1 or @body.belly + 45 > 300)
  }

  // Whatever she carries in goes into the nest's store.
  claim if @vole == den.nest and old @vole != den.nest { @seeds.cheeks == 0 }

  // The nest's store can't be reached from outside it.
  claim if @vole != den.nest { @seeds.pantry == old @seeds.pantry }

  // Nobody passes a blocked door.
  claim if (old @bear).covers(den.doorstep) { (@vole == den.nest) == (old @vole == den.nest) }

  if @outcome() is not none { fail Refusal.game_over }
  match action {
    :walk(direction) => @walk(direction)
    :work => match @job() {
      :dig(cache) => @seeds.dig(cache)
      :move_moss(crack) => @moss.move(crack)
    }
    :tickle => if @is_shut_in() { @bear.nip() } else { @tickle() }
    :wait => {}
    :sleep => {
      if @vole != den.nest { fail Refusal.not_in_nest }
      if @body.is_cold() { fail Refusal.too_cold }
    }
  }

  @pass_turn(is_asleep: action is :sleep)
}

fn Game.pass_turn(edit self, is_asleep: Bool) {
  require @body.bruises < body.fatal_bruises

  @turn += 1
  @itches = comfort.faded(@itches)
  nuisances = @nuisances()
  was_on_floor = not @bear.covers(@vole)
  @bear.pass_turn(nuisances)

  // If he comes down on her, she wriggles out on top of him.
  if was_on_floor and @bear.covers(@vole) { @body.bruises += 1 }
  @body.warm_by(body.warming(@vole, @bear.posture, nuisances))
  @body.grow_hungry(is_asleep)
  if @body.has_room_for_seed() { @nibble() }
}

fn Game.nibble(edit self) {
  require @body.has_room_for_seed()

  if @seeds.cheeks > 0 {
    @seeds.eat_from_cheeks()
  } else if @vole == den.nest and @seeds.pantry > 0 {
    @seeds.eat_from_pantry()
  } else {
    return
  }

  @body.eat_seed()
}

fn Game.walk(edit self, direction: Direction) {
  if @obstacle(direction) is some(refusal) { fail refusal }
  next = @vole.toward(direction)
  @vole = next
  if next == den.nest { @seeds.empty_cheeks() }
  if @bear.posture.part_at(next) is some(part) and comfort.is_ticklish(part) {
    @itch(next, footstep_itch)
  }
}

fn Game.tickle(edit self) {
  part = @bear.posture.part_at(@vole) else fail Refusal.nothing_to_tickle
  if not comfort.is_ticklish(part) { fail Refusal.not_ticklish }
  @itch(@vole, tickle_itch)
}

// Itches on one cell don't add up, so there's a limit to what tickling can do without moss.
fn Game.itch(edit self, cell: Cell, strength: comfort.Strength) {
  claim every itch in @itches { itch.cell == cell or (old @itches).has(itch) }

  if @itches.first_where(itch => itch.cell == cell) is some(had) and had.strength >= strength {
    return
  }

  @itches.retain(itch => itch.cell != cell)
  @itches.push(Nuisance { kind: :tickle, cell, strength })
}

// The rest of this file is for the claims, and is never run. It states the rules in its own words
// and numbers, so that a slip in the code above can't change them too.

// What this week's weather sends through each crack that has no moss in it, and the itches.
pub spec fn Game.all_that_bothers(self) -> [Nuisance] {
  this_week = @winter.by_week[min(@turn / 100, 9)]
  Crack.all.filter(crack => not @moss.plugs_up(crack)).flat_map(crack => crack.nuisances(this_week))
    + @itches
}

// Everything that she may do, none of which is ever refused.
pub spec fn Game.allows(self, action: Action) -> Bool {
  @outcome() is none and match action {
    :walk(way) => den.is_open(@vole.toward(way))
      and not (@bear.covers(den.doorstep) and (@vole == den.nest or @vole.toward(way) == den.nest))
    :work => (any cache: Cache {
      @digs(action, cache) and @seeds.left_in(cache) > 0 and @seeds.cheeks < 6
    })
      or (any crack: Crack {
        @reaches(crack) and @moss.plugs_up(crack) != @moss.is_carried
      })
    :tickle => if @vole == den.nest {
      @bear.covers(den.doorstep)
    } else {
      @bear.posture.part_at(@vole) is some(part) and part is not :back
    }
    :wait => true
    :sleep => @vole == den.nest and @body.warmth > 33
  }
}

// A crack in the roof can be reached only from on top of him.
spec fn Game.reaches(self, crack: Crack) -> Bool {
  -1 <= crack.cell.column - @vole.column <= 1
    and -1 <= crack.cell.row - @vole.row <= 1
    and (crack.wall is not none or @bear.covers(@vole))
}

spec fn Game.digs(self, action: Action, cache: Cache) -> Bool {
  action is :work and @vole == cache.cell and not @bear.covers(cache.cell)
}
