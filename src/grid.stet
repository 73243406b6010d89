// The squared paper that the land is sketched on. It's as large as fits an 80 by 24 terminal.

pub const columns = 12
pub const rows = 8
pub const square_count = columns * rows

// Squares are numbered in reading order.
pub type Square = Int where 0 <= it < square_count

pub type Side = north | east | south | west

pub fn square_at(column: Int, row: Int) -> Square? {
  if 0 <= column < columns and 0 <= row < rows { row * columns + column } else { none }
}

// Returns none at the edge of the paper.
pub fn neighbor(square: Square, side: Side) -> Square? {
  // A step never wraps around the paper or cuts a corner.
  claim if result is some(other) {
    (other % columns - square % columns).abs() + (other / columns - square / columns).abs() == 1
  }

  (column, row) = (square % columns, square / columns)
  match side {
    :north => square_at(column, row - 1)
    :east => square_at(column + 1, row)
    :south => square_at(column, row + 1)
    :west => square_at(column - 1, row)
  }
}

pub table opposite(side: Side) -> Side {
  :north => :south
  :east  => :west
  :south => :north
  :west  => :east
}

// The two directions in which a fence on this side of a square runs.
pub table along(side: Side) -> [Side; 2] {
  :north or :south => [:west, :east]
  :east or :west   => [:north, :south]
}

test "rows don't wrap around" {
  expect Side.all.map(side => neighbor(11, side)) == [none, none, 23, 10]
  expect Side.all.map(side => neighbor(84, side)) == [72, 85, none, none]
}
