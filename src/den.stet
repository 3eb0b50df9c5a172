// The den's floor plan, which never changes.

pub const columns = 28
pub const rows = 18

// A place on the map. Column 0 is the west wall, and row 0 the north wall.
pub data Cell { column: Int, row: Int }

pub table Direction | across: Int | down: Int {
  north             | 0           | -1
  east              | 1           | 0
  south             | 0           | 1
  west              | -1          | 0
}

// The nest is a hole in the south wall, and the doorstep is the only cell that leads to it.
pub const nest = Cell { column: 16, row: 17 }
pub const doorstep = Cell { column: 16, row: 16 }

pub fn Cell.toward(self, direction: Direction, steps: Int = 1) -> Cell {
  Cell { column: @column + direction.across * steps, row: @row + direction.down * steps }
}

// The distance with diagonals allowed, so the eight cells around one are all 1 away.
pub fn Cell.distance(self, other: Cell) -> Int {
  max((@column - other.column).abs(), (@row - other.row).abs())
}

// How far she has to walk, since she can't go diagonally.
pub fn Cell.steps_to(self, other: Cell) -> Int {
  (@column - other.column).abs() + (@row - other.row).abs()
}

// How thick the side walls are in a row. They're thicker at each end, which rounds the corners.
table wall_thickness(row: Int) -> Int {
  1       => 4
  2 or 15 => 2
  16      => 3
  else    => 1
}

pub fn is_floor(cell: Cell) -> Bool {
  wall = wall_thickness(cell.row)
  1 <= cell.row < rows - 1 and wall <= cell.column < columns - wall
}

// Whether there's room for a vole.
pub fn is_open(cell: Cell) -> Bool { is_floor(cell) or cell == nest }

// Every cell of the map, walls included.
pub const cells: List<Cell> =
  List.filled_by(columns * rows, at => Cell { column: at % columns, row: at / columns })

pub const walls: List<Cell> = cells.filter(cell => not is_floor(cell))

pub proof fn walls_are_complete(cell: Cell) {
  require 0 <= cell.column < columns and 0 <= cell.row < rows

  claim is_floor(cell) or walls.has(cell)

  prove cells[cell.row * columns + cell.column] == cell
  prove walls == cells.filter(other => not is_floor(other))
}

test "the doorstep is the only way into the nest" {
  expect Direction.all.map(way => nest.toward(way)).filter(cell => is_open(cell)) == [doorstep]
}
