// The calendar, and each week's weather.
import random
import ./den { Direction }

pub const weeks = 10
pub const turns_per_week = 100
pub const spring = weeks * turns_per_week

// `wind` is the wall that the wind blows against.
pub table Weather | title: Str   | wind: Direction? {
  still           | "still air"  | none
  north_wind      | "north wind" | :north
  east_wind       | "east wind"  | :east
  south_wind      | "south wind" | :south
  west_wind       | "west wind"  | :west
  thaw            | "thaw"       | none
}

pub type Winter { pub readonly by_week: List<Weather> }
  // Every winter begins still and ends in a thaw.
  claim @by_week.size == 10 and @by_week[0] == :still and @by_week[9] == :thaw

// The seed orders the weeks between the first and the last.
pub fn Winter.new(seed: u32) -> Winter {
  var middle: List<Weather> = [
    :north_wind,
    :north_wind,
    :east_wind,
    :east_wind,
    :south_wind,
    :west_wind,
    :west_wind,
    :thaw,
  ]
  var rng = random.new(seed)
  rng.shuffle(edit middle)
  middle.insert(0, :still)
  middle.push(:thaw)
  Winter { by_week: middle }
}

// Weeks count from 0.
pub fn week_of(turn: Size) -> Size { turn / turns_per_week }

// Spring is one long thaw.
pub fn Winter.on_turn(self, turn: Size) -> Weather {
  if turn >= spring { :thaw } else { @by_week[week_of(turn)] }
}

test "every winter begins still, ends in a thaw and has every kind of weather" (seed: u32) {
  winter = Winter.new(seed)
  expect winter.by_week.size == weeks and Weather.all.all(kind => winter.by_week.has(kind))
  expect winter.on_turn(turns_per_week - 1) == :still and winter.on_turn(turns_per_week) != :still
  expect winter.on_turn(spring - 1) == :thaw
}

test "the seed decides the winter" {
  expect Winter.new(1) == Winter.new(1) and Winter.new(1) != Winter.new(2)
}
