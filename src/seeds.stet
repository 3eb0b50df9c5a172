// Where the vole's seeds are: in the ground, in her cheeks, in the nest's pantry, or eaten.
import ./den { Cell }

// The caches never move.
pub table Cache | cell: Cell {
  north_west    | Cell { column: 6, row: 5 }
  north_east    | Cell { column: 20, row: 4 }
  south_west    | Cell { column: 6, row: 12 }
  south_east    | Cell { column: 19, row: 13 }
}

pub fn cache_at(cell: Cell) -> Cache? {
  claim if result is some(cache) { cache.cell == cell }

  Cache.all.first_where(cache => cache.cell == cell)
}

pub const cheek_room = 6
const per_cache = 12
const in_pantry_at_first = 4
const total = 4 * per_cache + in_pantry_at_first

pub type Count = Int where 0 <= it <= total

pub type Seeds {
  pub readonly buried: [Count; 4],
  pub readonly cheeks: Count,
  pub readonly pantry: Count,
  pub readonly eaten: Count,
}
  claim @buried[0] + @buried[1] + @buried[2] + @buried[3] + @cheeks + @pantry + @eaten == 52
  claim @cheeks <= cheek_room

pub fn Seeds.new() -> Seeds {
  Seeds { buried: [per_cache; 4], cheeks: 0, pantry: in_pantry_at_first, eaten: 0 }
}

pub fn Seeds.left_in(self, cache: Cache) -> Count { @buried[Int(cache)] }

// Returns the cache on this cell, if it still has seeds.
pub fn Seeds.stocked_cache_at(self, cell: Cell) -> Cache? {
  cache = try cache_at(cell)
  if @left_in(cache) > 0 { cache } else { none }
}

pub fn Seeds.is_any_dug(self) -> Bool { @buried != [per_cache; 4] }

pub fn Seeds.dig(edit self, cache: Cache) {
  require @left_in(cache) > 0 and @cheeks < cheek_room

  @buried[Int(cache)] -= 1
  @cheeks += 1
}

pub fn Seeds.empty_cheeks(edit self) { (@pantry, @cheeks) = (@pantry + @cheeks, 0) }

pub fn Seeds.eat_from_cheeks(edit self) {
  require @cheeks > 0

  (@cheeks, @eaten) = (@cheeks - 1, @eaten + 1)
}

pub fn Seeds.eat_from_pantry(edit self) {
  require @pantry > 0

  (@pantry, @eaten) = (@pantry - 1, @eaten + 1)
}
