// The rules of a single turn.
import ./helpers/setups { at_home_with, in_week_of }
import ./words

// Only this module may set a game's fields, so the set-ups in helpers/ go through these two.
pub fn arranged(
  start: Game,
  turn: Size? = none,
  vole: Cell? = none,
  body: Body? = none,
  bear: Bear? = none,
  moss: Moss? = none,
  seeds: Seeds? = none,
) -> Game {
  Game {
    ..start,
    turn: turn else start.turn,
    vole: vole else start.vole,
    body: body else start.body,
    bear: bear else start.bear,
    moss: moss else start.moss,
    seeds: seeds else start.seeds,
  }
}

pub fn add_itch(edit state: Game, cell: Cell, strength: comfort.Strength) {
  state.itch(cell, strength)
}

test "a step takes a turn, and bumping into a wall doesn't" {
  var game = Game.new(1)
  expect game.play(:walk(:west)) fails :wall
  game.play(:walk(:north))
  expect game.vole == den.doorstep and game.turn == 1
}

test "she can climb over him" {
  var game = Game.new(1)
  for _ in 0..8 { game.play(:walk(:north)) }
  expect game.bear.posture.part_at(game.vole) == :belly
}

test "she can't get in or out while he lies on the doorstep" {
  sleeper = Bear.new(posture.Posture { pose: :curled, down: 1 })
  var inside = Game { ..Game.new(1), bear: sleeper }
  expect inside.play(:walk(:north)) fails :door_blocked
  var outside = Game { ..Game.new(1), bear: sleeper, vole: den.doorstep }
  expect outside.play(:walk(:south)) fails :door_blocked
}

fn Game.wait_for(edit self, turns: Int) {
  for _ in 0..turns { @play(:wait) }
}

test "he lies still until moss is moved, and then gets his face out of the draft" {
  var game = Game { ..Game.new(1), vole: Cell { column: 1, row: 7 } }
  game.wait_for(10)
  expect game.bear == Bear.new(posture.first)

  game.play(:work)
  expect game.moss.is_carried and game.bear.stir is not none
  game.wait_for(5)
  expect game.bear.posture == posture.Posture { pose: :sprawled, down: 1 }
}

test "moss can't be moved without a crack, a tuft or room for it" {
  var game = Game.new(1)
  expect game.play(:work) fails :nothing_here
  game.vole = Cell { column: 18, row: 16 }
  expect game.play(:work) fails :no_moss
  game.vole = Cell { column: 9, row: 16 }
  game.play(:work)
  game.vole = Cell { column: 1, row: 7 }
  expect game.play(:work) fails :already_plugged
}

test "he has gone to sleep on every cache" {
  cache = each(Cache.all)
  var game = Game { ..Game.new(1), vole: cache.cell }
  expect game.play(:work) fails :cache_covered
}

test "she digs a cheekful at a time, and unloads it in the nest" {
  sleeper = Bear.new(posture.Posture { pose: :sprawled, down: 1 })
  var game = Game { ..Game.new(1), bear: sleeper }
  for refusal in [Refusal.cheeks_full, :cache_empty] {
    game.vole = Cache.north_east.cell
    for _ in 0..6 {
      (game.bear, game.body) = (sleeper, Body {})
      game.play(:work)
    }

    expect game.seeds.cheeks == 6
    expect game.refusal_of(:work) == refusal
    game.vole = den.doorstep
    game.play(:walk(:south))
  }

  expect game.seeds.buried == [12, 0, 12, 12] and game.seeds.cheeks == 0
  expect game.seeds.pantry + game.seeds.eaten == 16
}

fn Game.refusal_of(edit self, action: Action) -> Refusal? {
  @play(action) catch refusal { return refusal }
  none
}

// He has just begun to stir, and will shuffle south onto the cell that she's on.
fn in_his_way() -> Game {
  var game = Game { ..Game.new(1), vole: Cell { column: 1, row: 7 } }
  game.play(:work)
  Game { ..game, vole: Cell { column: 13, row: 13 } }
}

test "she's bruised once if she stays on a marked cell, and the third bruise is the last" {
  var game = in_his_way()
  game.body.bruises = each(0, 2)
  had = game.body.bruises
  game.wait_for(4)
  expect game.body.bruises == had
  game.play(:wait)
  expect game.body.bruises == had + 1
  expect game.outcome() == if had == 2 { some(Outcome.squashed) } else { none }
}

test "climbing onto him at the last moment is safe" {
  var game = in_his_way()
  game.wait_for(4)
  game.play(:walk(:north))
  expect game.bear.posture != posture.first and game.body.bruises == 0
}

fn Game.wait_for_end(edit self) -> Outcome {
  loop {
    if @outcome() is some(outcome) { return outcome }
    @play(:wait)
  }
}

test "she freezes far from him, and starves on top of him" {
  var far = Game { ..Game.new(1), vole: Cell { column: 14, row: 1 } }
  expect far.wait_for_end() == :frozen and far.turn == 20
  var near = Game { ..Game.new(1), vole: Cell { column: 14, row: 8 } }
  expect near.wait_for_end() == :starved and near.turn == 100 and near.seeds.pantry == 4
}

test "the nest only slows the cold, so she can freeze in it" {
  var game = Game { ..Game.new(1), body: Body { warmth: 10 } }
  expect game.wait_for_end() == :frozen and game.turn == 10
}

test "she eats from her cheeks as soon as she has room" {
  var game = Game { ..Game.new(1), vole: Cell { column: 14, row: 8 } }
  game.seeds.dig(:north_west)
  game.wait_for(14)
  expect game.seeds.cheeks == 1
  game.play(:wait)
  expect game.seeds.cheeks == 0 and game.body.belly == 300
}

test "she eats from the pantry as soon as she has room" {
  var game = Game.new(1)
  game.wait_for(14)
  expect game.seeds.pantry == 4
  game.play(:wait)
  expect game.seeds.pantry == 3 and game.body.belly == 300
}

test "spring ends the game" {
  var game = Game { ..Game.new(1), turn: weather.spring - 1 }
  game.play(:wait)
  expect game.outcome() == :spring
  expect game.play(:wait) fails :game_over
}

test "the seeds that she has saved at spring include those in her cheeks" {
  var game = Game { ..Game.new(1), turn: weather.spring - 1, vole: den.doorstep }
  for _ in 0..2 { game.seeds.dig(:north_west) }
  game.play(:wait)
  expect game.seeds.cheeks == 2 and words.ending(game, :spring).contains("You saved 6 seeds")
}

test "tickling his nose makes him move, and the itch fades" {
  var game = Game { ..Game.new(1), vole: Cell { column: 6, row: 10 } }
  game.play(:tickle)
  game.wait_for(5)
  expect game.bear.posture.part_at(Cell { column: 6, row: 10 }) != :nose
  game.wait_for(7)
  expect game.itches.is_empty()
}

test "footsteps itch a little, and itches on one cell don't add up" {
  var game = Game { ..Game.new(1), vole: Cell { column: 14, row: 8 } }
  game.play(:walk(:east))
  expect game.itches == [Nuisance { kind: :tickle, cell: game.vole, strength: 2 }]
  for _ in 0..2 { game.play(:tickle) }
  expect game.itches == [Nuisance { kind: :tickle, cell: game.vole, strength: 12 }]
}

test "footsteps on his back don't tickle him" {
  var game = Game { ..Game.new(1), vole: Cell { column: 13, row: 4 } }
  game.play(:walk(:south))
  expect game.bear.posture.part_at(game.vole) == :back and game.itches == []
}

test "a footstep doesn't soothe a stronger itch, and itches elsewhere fade as they were" {
  var game = Game { ..Game.new(1), vole: Cell { column: 14, row: 8 } }
  for action in [Action.tickle, :walk(:east), :tickle, :walk(:west)] { game.play(action) }
  expect game.itches.map(itch => (itch.cell.column, itch.strength)) == [(14, 9), (15, 11)]
}

test "she can't tickle the floor or his back" {
  var game = Game.new(1)
  expect game.play(:tickle) fails :nothing_to_tickle
  game.vole = Cell { column: 14, row: 5 }
  expect game.play(:tickle) fails :not_ticklish
}

test "a nip at the paw that's on the doorstep takes a turn awake, and leaves no itch" {
  var game = Game { ..Game.new(1), bear: Bear.new(posture.Posture { pose: :paws_south, down: 1 }) }
  expect game.is_door_blocked()
  game.play(:tickle)
  expect game.bear.soreness == 10 and game.itches == []
  expect game.turn == 1 and game.body.belly == 297
}

test "on top of him at the doorstep, she tickles and doesn't nip" {
  lying = posture.Posture { pose: each(:paws_south, :paws_north), down: 1 }
  var game = Game { ..at_home_with(Bear.new(lying)), vole: den.doorstep }
  is_paw = lying.pose is :paws_south
  expect game.refusal_of(:tickle) == if is_paw { none } else { some(Refusal.not_ticklish) }
  expect game.bear.soreness == 0 and game.itches.size == if is_paw { 1 } else { 0 }
}

test "a nip during a stir counts but doesn't change it, and he's sore until he's off the doorstep" {
  for sleeper in bear.every_way_across_the_door() {
    stir = sleeper.stir else continue
    var game = at_home_with(sleeper)
    for _ in 0..stir.turns_left { game.play(:tickle) }
    expect game.bear.posture == stir.to
    expect game.bear.soreness == if game.is_door_blocked() { 10 * stir.turns_left } else { 0 }
  }
}

// The first open cracks are in the north wall, the south wall and the roof.
fn totals_of_drafts_and_drips(outside: Weather) -> (Int, Int) {
  nuisances = in_week_of(outside).nuisances()
  (
    nuisances.filter(it => it.kind is :draft).sum(it => it.strength),
    nuisances.filter(it => it.kind is :drip).sum(it => it.strength),
  )
}

test totals_of_drafts_and_drips {
  :still      => (126, 14)
  :north_wind => (153, 14)
  :east_wind  => (126, 14)
  :south_wind => (153, 14)
  :west_wind  => (126, 14)
  :thaw       => (126, 28)
}

// Returns where he means to go when the still first week gives way to this weather.
fn answer_to(outside: Weather) -> posture.Posture? {
  var game = Game { ..setups.before_week_of(outside), turn: 98 }
  game.play(:wait)
  if game.bear.stir is not none { panic("he stirred before the week was over") }
  game.play(:wait)
  game.bear.stir?.to
}

test "a new week's weather moves him at once, if it comes in through an open crack" {
  expect answer_to(:north_wind) == posture.Posture { pose: :sprawled, down: 1 }
  expect answer_to(each(Weather.south_wind, :thaw)) == posture.Posture { pose: :paws_north }
  expect answer_to(each(Weather.east_wind, :west_wind)) is none
}

test "a draft chills her, and more so when the wind is behind it" {
  (outside, chill) = each((Weather.still, 3), (Weather.north_wind, 4))
  var game = Game { ..in_week_of(outside), vole: Cell { column: 9, row: 1 } }
  calm = body.warming(game.vole, game.bear.posture, [])
  game.play(:wait)
  expect game.body.warmth == body.max_warmth + calm - chill
}
