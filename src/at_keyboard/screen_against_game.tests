// Reads the screen as a player would, at each turn of some very different winters, and compares it
// with the state of the game. What a symbol means is read from the help page.
import colors { ColorSupport }
import extra/tui
import ../app { App }
import ../bear
import ../body { Body }
import ../comfort { Nuisance }
import ../cracks { Crack }
import ../den { Cell }
import ../game { Action, Game }
import ../helpers/reading { Look, Screen, from_column, messages, panel }
import ../helpers/setups
import ../helpers/turns { after }
import ../palette
import ../helpers/robot { Robot }
import ../seeds { Cache }
import ../words

data Legend {
  vole: Look,
  nest: Look,
  cache: Look,
  covered_cache: Look,
  moss: Look,
  wall_crack: Look,
  roof_crack: Look,
  threatened: Look,
  leaving: Look,
}

fn Legend.read() -> Legend {
  var shown = App.new(0)
  page = Screen.of(edit shown)
  Legend {
    vole: page.sample("you "),
    nest: page.sample("your nest"),
    cache: page.sample("a cache of 12 seeds"),
    covered_cache: page.sample("the same, under the bear"),
    moss: page.sample("a crack that's plugged"),
    wall_crack: page.sample("an open crack"),
    roof_crack: page.sample("a drip"),
    threatened: page.sample("floor that he's about to cover"),
    leaving: page.sample("where he's about to lift off"),
  }
}

fn Screen.sample(self, meaning: Str) -> Look {
  for row, line in @text.lines() {
    if from_column(line, 4).starts_with(meaning) { return @look(1, row) }
  }

  panic("the help doesn't explain {meaning}")
}

test "no two symbols look the same, however few colors the terminal has" {
  support = each(ColorSupport.no_color, :ansi16, :ansi256, :true_color)
  legend = Legend.read()
  looks = [
    legend.vole,
    legend.nest,
    legend.cache,
    legend.covered_cache,
    legend.moss,
    legend.wall_crack,
    legend.roof_crack,
    legend.threatened,
    legend.leaving,
  ]
  expect looks.all(look => looks.count(other => other.sent(support) == look.sent(support)) == 1)
  expect looks.all(look => look.style.color != look.style.background)
}

test "the floor that he's about to cover is red" {
  legend = Legend.read()
  expect legend.threatened.style.background == tui.Color.numbered(124)
}

// Returns what's sent to a terminal that has these colors.
fn Look.sent(self, support: ColorSupport) -> Text {
  tui.format_runs([tui.Run { text: @glyph, style: @style }], support)
}

test "with no colors, a cache that she can dig doesn't look like one that he's on" {
  legend = Legend.read()
  expect legend.cache.sent(:no_color) != legend.covered_cache.sent(:no_color)
}

test "with no colors, a draft on his leg doesn't look like the same draft on the floor" {
  var shown = App.new(1)
  shown.carry_on()
  (leg, floor) = (Cell { column: 9, row: 4 }, Cell { column: 10, row: 4 })
  expect shown.game.bear.posture.part_at(leg) == :leg and not shown.game.bear.covers(floor)
  screen = Screen.of(edit shown)
  expect screen.look_at(leg).sent(:no_color) != screen.look_at(floor).sent(:no_color)
}

test "the help explains drafts, splashes and itches as the map draws them, and the less plain keys" {
  var shown = App.new(0)
  page = Screen.of(edit shown)
  lines = page.text.lines()
  for explanation in [
    "≈≈ ~~ ~  a draft, or ≈░ ~░ -░ on his fur",
    "', a splash from a drip, or ,░ on his fur",
    "** '' an itch, or *░ '░ on his fur",
    "Shift   with any of those, scurry",
    "until something comes up",
    "shut in the nest, nip",
    "p       plan moves of moss,",
    "and see where he'd lie",
  ] {
    expect lines.any(line => line.contains(explanation))
  }
}

// Returns the symbol that has to be on a cell, if it has one.
fn Legend.symbol_on(self, state: Game, cell: Cell) -> Look? {
  if cell == state.vole {
    return if state.moss.is_carried { Look { ..@vole, glyph: "@%" } } else { @vole }
  }

  for cache in Cache.all {
    count = state.seeds.left_in(cache)
    if cache.cell == cell and count > 0 {
      look = if state.bear.covers(cell) { @covered_cache } else { @cache }
      return Look { ..look, glyph: "{count / 10}{count % 10}" }
    }
  }

  for crack in Crack.all {
    if crack.cell != cell { continue }
    if state.moss.plugs_up(crack) { return @moss }
    return if den.is_floor(cell) { @roof_crack } else { @wall_crack }
  }

  if cell == den.nest { @nest } else { none }
}

fn check_map(screen: Screen, state: Game, legend: Legend, cells: [Cell]) {
  nuisances = state.nuisances()
  for cell in cells {
    look = screen.look_at(cell)
    is_covered = state.bear.covers(cell)
    will_be_covered = (state.bear.stir?.to else state.bear.posture).covers(cell)
    if will_be_covered and not is_covered {
      expect look.glyph == if cell == state.vole { "@!" } else { legend.threatened.glyph }

      // The vole and a cache keep their own backgrounds.
      if cell == state.vole or has_cache(state, (count, at) => count > 0 and at == cell) {
        expect look.style.color == legend.threatened.style.background
      } else {
        expect look == legend.threatened
      }
    } else if is_covered and not will_be_covered {
      expect look.glyph == if cell == state.vole { "@/" } else { legend.leaving.glyph }
    } else if legend.symbol_on(state, cell) is some(symbol) {
      expect look == symbol
    } else if not den.is_floor(cell) {
      expect look.glyph == "▓▓"
    } else {
      expect (look.style.background == palette.floor) == not is_covered
      expect plain_glyphs(state, cell, nuisances).has(look.glyph)
    }
  }
}

// Returns how a cell of the floor may look, when it has no symbol.
fn plain_glyphs(state: Game, cell: Cell, nuisances: [Nuisance]) -> List<Str> {
  part = state.bear.posture.part_at(cell)
  if part == :eye { return ["╰╯"] }
  if part == :nose { return ["▜▛"] }
  if cell != den.doorstep
      and nuisances.filter(it => it.cell == cell).max_by(it => it.strength) is some(worst) {
    (on_floor, on_fur): (Str, Str) = match (worst.kind, worst.strength) {
      (:draft, 1 | 2) => ("~ ", "-░")
      (:draft, 3 | 4) => ("~~", "~░")
      (:draft, _) => ("≈≈", "≈░")
      (:drip, _) => ("',", ",░")
      (:tickle, 1 | 2) => ("''", "'░")
      (:tickle, _) => ("**", "*░")
    }

    return [if part is none { on_floor } else { on_fur }]
  }

  if part is not none { return ["░░", "::", "oo", "▒▒", "··"] }
  if cell == den.doorstep { ["=="] } else { ["  "] }
}

fn check_panel(screen: Screen, state: Game) {
  lines = panel(screen.text).map(line => line.trim())
  warming = body.warming(state.vole, state.bear.posture, state.nuisances())
  expect lines[1].starts_with("Warm") and lines[1].cut_last(' ').1?.to_int() == warming
  expect is_near_to(lines[1].count("█"), state.body.warmth, 100)
  expect lines[2].starts_with("Fed") and is_near_to(lines[2].count("█"), state.body.belly, 300)
  expect lines[3].starts_with("Lives") and lines[3].count("♥") == 3 - state.body.bruises
  expect lines[6].starts_with("Cheeks") and lines[6].count("●") == state.seeds.cheeks
  expect lines[7] == "Nest   {state.seeds.pantry}"
  expect lines[8] == "Buried {state.seeds.buried.sum()}"
  expect lines[11] == match (state.bear.stir, state.bear.posture.pose) {
    (some(stir), _) => "Moves in {stir.turns_left}"
    (none, :sprawled) => "Flat on his back"
    (none, :curled) => "Curled up"
    (none, :paws_south | :paws_north) => "On his side"
  }

  expect lines[12..].starts_with(words.complaints(state).first_items(4))
  expect lines.has("Will block your door!") == screen.look_at(den.doorstep).glyph.ends_with("!")
  expect lines.has("Blocking your door!") == state.bear.covers(den.doorstep)
}

// Whether a gauge of 14 blocks shows this value, rounded up so that it's never empty too soon.
fn is_near_to(blocks: Int, value: Int, most: Int) -> Bool {
  (blocks - 1) * most < value * 14 <= blocks * most
}

fn check_calendar(screen: Screen, state: Game) {
  titles = state.winter.by_week.map(week => week.title) + ["spring"]
  week = state.turn / 100
  expect screen.text.lines()[0].contains(
    "Week {week + 1} of 10: {titles[week]}   Forecast: {titles[week + 1]} in {100 - state.turn % 100} turn"
  )
}

fn check_warnings(screen: Screen, state: Game) {
  said = messages(screen.text)
  is_in_his_way = screen.look_at(state.vole).glyph == "@!"
  is_cold = state.body.warmth < 34
  is_starving = state.body.belly < 100
  is_door_marked = screen.look_at(den.doorstep).glyph.ends_with("!")

  // There's room for one warning, which is the most urgent.
  shown = ["on top of you", "You're freezing", "You're starving", "lie across your door"].map(
    warning => said.contains(warning)
  )
  most_urgent = [is_in_his_way, is_cold, is_starving, is_door_marked].find(true)
  expect shown == List.filled_by(4, at => at == most_urgent)
  if is_in_his_way and state.bear.stir is some(stir) {
    expect said.contains("on top of you in {stir.turns_left} turn")
  }

  is_home = state.vole == den.nest
  advice_on_leaving = ["Get out now", "too late to get out"].count(advice => said.contains(advice))
  expect advice_on_leaving == if is_home and is_door_marked { 1 } else { 0 }
  is_shut_in = is_home and not can_play(state, :walk(:north))
  is_door_clearing = screen.look_at(den.doorstep).glyph == "//"
  expect (is_home and can_play(state, :tickle)) == is_shut_in
  expect said.contains("You're shut in") == (is_shut_in and not is_door_clearing)
  expect said.contains("Press t") == (is_shut_in and not is_door_clearing)
  expect said.contains("about to move off your door") == (is_shut_in and is_door_clearing)
  expect not said.contains("…")

  // Colors vary with the terminal, so nothing may be pointed out by one.
  expect not said.words()
    .any(word => word is "red" | "green" | "yellow" | "blue" | "brown" | "white")
}

fn can_play(state: Game, action: Action) -> Bool { after(state, action) is not none }

// The hint says what space would do.
fn check_hint(screen: Screen, state: Game) {
  said = messages(screen.text)
  worked = after(state, :work) else state
  expect said.contains("Space digs") == (worked.seeds.buried != state.seeds.buried)
  expect said.contains("Space pulls") == (worked.moss.is_carried and not state.moss.is_carried)
  expect said.contains("Space plugs") == (state.moss.is_carried and not worked.moss.is_carried)
  expect said.contains("Coax him off") == has_cache(
    state,
    (count, cell) => count > 0 and cell == state.vole and state.bear.covers(cell),
  )
}

fn check_news(screen: Screen, before: Game, state: Game) {
  said = messages(screen.text)
  expect said.contains("He comes down on you!")
    == (not before.bear.covers(state.vole) and state.bear.covers(state.vole))
  expect said.contains("You dig up a seed")
    == (state.seeds.buried.sum() < before.seeds.buried.sum())
  expect said.contains("You tug")
    == (state.moss.open_cracks().size > before.moss.open_cracks().size)
  expect said.contains("You plug")
    == (state.moss.open_cracks().size < before.moss.open_cracks().size)
  expect said.contains("You empty your cheeks")
    == (state.vole == den.nest and before.seeds.cheeks > 0)
  expect said.contains("The weather turns to {state.weather().title}")
    == (state.weather() != before.weather())
  expect said.contains("moved off some of your seeds") == has_cache(
    state,
    (count, cell) => count > 0 and before.bear.covers(cell) and not state.bear.covers(cell),
  )
  if said.contains("A rumble") { expect state.bear.threatens(den.doorstep) }
  if said.contains("shivering") { expect state.body.is_cold() }
  if said.contains("Hunger wakes") { expect state.body.is_starving() }
  if said.contains("the last seed") { expect state.seeds.pantry == 0 }
  if said.contains("a new week") { expect state.turn % 100 == 0 }
}

fn check_ending(screen: Screen, state: Game) {
  week = min(state.turn / 100 + 1, 10)
  expect messages(screen.text).contains(match state.outcome() else panic("it isn't over") {
    :spring => "You saved {state.seeds.pantry + state.seeds.cheeks} seed"
    :frozen => "You froze in week {week},"
    :starved => "You starved in week {week}."
    :squashed => "once too often, in week {week}."
  })

  expect screen.look(0, den.rows + 1).style.color
    == if state.outcome() == :spring { :green } else { :red }
}

const winters = 8

// She ignores the marks, and in the last two winters the moss too, so that she gets into trouble.
fn careless(number: Int) -> Robot { Robot { moves_moss: number < 6, heeds_marks: false } }

test "the screen tells the truth" {
  set_time_limit(120s)
  legend = Legend.read()
  number = each(0..winters)
  var before = Game.new(u32(number))
  var ended = robot.play_winter(number, careless(number), (edit shown) => {
    screen = Screen.of(edit shown)
    check_map(screen, shown.game, legend, den.cells)
    check_panel(screen, shown.game)
    check_warnings(screen, shown.game)
    check_hint(screen, shown.game)
    check_calendar(screen, shown.game)
    check_news(screen, before, shown.game)
    before = shown.game
  })

  check_ending(Screen.of(edit ended), ended.game)
}

// Whether anything on the screen says in words that he's about to block the door.
fn warns_of_door(start: App) -> Bool {
  var shown = copy start
  screen = Screen.of(edit shown)
  messages(screen.text).contains("lie across your door")
    or panel(screen.text).has("Will block your door!")
}

test "at each turn of every stir toward her door she's told of it, whatever else is wrong" {
  set_time_limit(120s)
  her = Body { warmth: each(20, 100), belly: each(50, 300) }
  for sleeper in bear.every_stir().filter(it => it.threatens(den.doorstep)) {
    for vole in [den.nest, den.doorstep, Cell { column: 14, row: 1 }] {
      expect warns_of_door(
        app.showing(game.arranged(setups.standing_with(sleeper, vole), body: her), "")
      )
    }
  }
}

// Returns where each way of passing time leaves her, when she's next asked for a key.
fn next_choices(start: App) -> List<App> {
  var found = List<App>()
  for way in den.Direction.all {
    var walked = copy start, scurried = copy start
    walked.act(:walk(way))
    scurried.scurry(way)
    found += [walked, scurried]
  }

  var slept = copy start
  slept.act(:sleep)
  while slept.mode is :asleep { slept.act(:sleep) }
  found + [slept]
}

test "whether she walks, scurries or sleeps, she has been told before he blocks the door" {
  set_time_limit(120s)
  var blockings = 0
  for number in 0..winters {
    for shown in robot.moments(number, careless(number)) {
      if not shown.game.is_door_blocked()
          and next_choices(shown).any(it => it.game.is_door_blocked()) {
        expect warns_of_door(shown)
        blockings += 1
      }
    }
  }

  expect blockings > 0
}

fn is_ever(is_so: fn(Game) -> Bool) -> Bool {
  for number in 0..winters {
    if robot.moments(number, careless(number)).any(shown => is_so(shown.game)) { return true }
  }

  false
}

fn has_cache(state: Game, is_wanted: fn(Int, Cell) -> Bool) -> Bool {
  Cache.all.any(cache => is_wanted(state.seeds.left_in(cache), cache.cell))
}

// If the balance changes and this fails, watch other winters.
test "the careless winters show her in every kind of trouble, and the caches in every state" {
  set_time_limit(120s)
  expect is_ever(it => it.bear.threatens(it.vole)) and is_ever(it => it.body.bruises == 2)
  expect is_ever(it => it.bear.is_leaving(it.vole))
  expect is_ever(it => it.body.is_cold()) and is_ever(it => it.body.is_starving())
  expect is_ever(it => it.bear.threatens(den.doorstep) and it.vole == den.nest)
  expect is_ever(it => it.is_door_blocked() and it.vole == den.nest)
  expect is_ever(it => it.is_door_blocked() and it.vole != den.nest)
  expect is_ever(it => it.moss.is_carried) and is_ever(it => it.moss.plugs_up(:north_west))
  expect is_ever(
    it => it.seeds.cheeks == 6 and has_cache(it, (count, cell) => count > 0 and cell == it.vole)
  )
  expect is_ever(it => has_cache(it, (count, _) => count == 0))
  expect is_ever(it => has_cache(it, (count, cell) => count > 0 and it.bear.threatens(cell)))
  expect is_ever(it => has_cache(it, (count, cell) => count > 0 and it.bear.is_leaving(cell)))
  expect is_ever(it => has_cache(it, (count, cell) => 0 < count < 10 and it.bear.covers(cell)))
  expect is_ever(it => has_cache(it, (count, cell) => 0 < count < 10 and not it.bear.covers(cell)))
}

// The cracks in the order of their keys.
const numbered = [
  Crack.north_west,
  :north_east,
  :east,
  :south_east,
  :south_west,
  :west,
  :roof_west,
  :roof_east,
]

// Compares the plan with a game in which she has carried it out.
fn check_plan(screen: Screen, played: Game, moves: Int, legend: Legend) {
  var labeled = List<Cell>()
  for at, crack in numbered {
    cell = if crack.cell == played.vole { crack.cell.toward(:east) } else { crack.cell }
    sign = if played.moss.plugs_up(crack) {
      "%"
    } else if den.is_floor(crack.cell) {
      "\\"
    } else {
      ">"
    }

    expect screen.look_at(cell).glyph == "{at + 1}{sign}"
    labeled.push(cell)
  }

  check_map(screen, played, legend, den.cells.filter(cell => not labeled.has(cell)))
  uncovered = Cache.all.filter(cache => not played.bear.covers(cache.cell))
  expect panel(screen.text).filter(line => line != "").last_items(3) == [
    "Moves {moves}",
    "Seeds uncovered {uncovered.sum(cache => played.seeds.left_in(cache))}",
    if played.is_door_blocked() { "Door blocked" } else { "Door clear" },
  ]
  expect not screen.text.contains("…")
}

// Opens the plan, adds a move at this crack and then the new week if they're allowed, and checks
// the screen each time.
fn check_planning(start: App, crack: Crack, legend: Legend) {
  var shown = copy start, played = start.game
  var moves = turns.wait_until_he_rests(edit played)
  shown.open_plan()
  check_plan(Screen.of(edit shown), played, moves, legend)
  check_calendar(Screen.of(edit shown), start.game)
  if played.moss.can_move(crack) and turns.work_at(edit played, crack) {
    shown.revise_plan(:move(crack))
    moves += turns.wait_until_he_rests(edit played)
    check_plan(Screen.of(edit shown), played, moves, legend)
  }

  if start.game.turn >= 900 { return }
  shown.revise_plan(:new_week)
  turns.see_new_week(edit played)
  moves += turns.wait_until_he_rests(edit played)
  check_plan(Screen.of(edit shown), played, moves, legend)
}

test "the plan shows the den as it is once she has carried it out" {
  set_time_limit(120s)
  legend = Legend.read()
  number = each(0..winters)
  for shown in robot.moments(number, careless(number)).filter(it => it.game.turn % 5 == 0) {
    check_planning(shown, numbered[shown.game.turn % 8], legend)
  }
}

test "under a crack in the roof, both she and its number are on the plan" {
  (crack, way, steps) =
    each((Crack.roof_west, den.Direction.west, 6), (Crack.roof_east, den.Direction.east, 3))
  var shown = App.new(1)
  while shown.game.vole.row > crack.cell.row { shown.act(:walk(:north)) }
  for _ in 0..steps { shown.act(:walk(way)) }
  expect shown.game.vole == crack.cell
  check_planning(shown, crack, Legend.read())
}
