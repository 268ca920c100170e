// The squares that the neighborhood is divided into, and the ticks that time is divided into.

pub const columns = 24
pub const rows = 15
pub const square_count = columns * rows

// A square is 5 m on a side, so a millimeter of water on it is 25 liters.
pub const square_meters = 25
pub const liters_per_mm = square_meters

pub const seconds_per_tick = 3
pub const ticks_per_minute = 60 / seconds_per_tick
pub const ticks_per_hour = 60 * ticks_per_minute

// Squares are numbered row by row from the northwest corner.
pub type Square = Int where 0 <= it < square_count

pub table Direction | columns: Int | rows: Int {
  north             | 0            | -1
  east              | 1            | 0
  south             | 0            | 1
  west              | -1           | 0
}

pub fn square_at(column: Int, row: Int) -> Square {
  require 0 <= column < columns and 0 <= row < rows

  row * columns + column
}

pub fn column_of(square: Square) -> Int { square % columns }
pub fn row_of(square: Square) -> Int { square / columns }

// Returns none at the edge of the map.
pub fn neighbor(square: Square, direction: Direction) -> Square? {
  column = column_of(square) + direction.columns
  row = row_of(square) + direction.rows
  if 0 <= column < columns and 0 <= row < rows { square_at(column, row) } else { none }
}

pub fn neighbors(square: Square) -> List<Square> {
  Direction.all.filter_map(direction => neighbor(square, direction))
}

// The creek runs along the south edge, just off the map.
pub fn is_by_creek(square: Square) -> Bool { row_of(square) == rows - 1 }

// One tick's part of an hourly amount, rounded so that the parts add up to it exactly.
pub fn share_of_hour(per_hour: Size, tick: Size) -> Size {
  per_hour * (tick + 1) / ticks_per_hour - per_hour * tick / ticks_per_hour
}

test "the map doesn't wrap around at its edges" {
  expect neighbors(square_at(0, 0)) == [square_at(1, 0), square_at(0, 1)]
  expect neighbor(square_at(columns - 1, 3), :east) is none
  expect neighbor(square_at(3, rows - 1), :south) is none
}
