// The squares of the mail room's floor.
import json { Json }

pub const columns = 9
pub const rows = 5
pub const square_count = columns * rows

// Squares are numbered along each row, from the top left.
pub type Square = Int where 0 <= it < square_count

pub table Direction | across: Int | down: Int | degrees: Int {
  east              | 1           | 0         | 0
  south             | 0           | 1         | 90
  west              | -1          | 0         | 180
  north             | 0           | -1        | 270
}

pub Direction is Json

pub table clockwise(direction: Direction) -> Direction {
  :east  => :south
  :south => :west
  :west  => :north
  :north => :east
}

pub fn opposite(direction: Direction) -> Direction { clockwise(clockwise(direction)) }

pub fn column_of(square: Square) -> Int { square % columns }
pub fn row_of(square: Square) -> Int { square / columns }

pub fn square_at(column: Int, row: Int) -> Square? {
  if 0 <= column < columns and 0 <= row < rows { row * columns + column } else { none }
}

// This is none where there's a wall.
pub fn neighbor(square: Square, direction: Direction) -> Square? {
  claim match direction {
    :east => if square % columns == columns - 1 { result is none } else { result == square + 1 }
    :west => if square % columns == 0 { result is none } else { result == square - 1 }
    :south => if square / columns == rows - 1 { result is none } else { result == square + columns }
    :north => if square / columns == 0 { result is none } else { result == square - columns }
  }

  square_at(column_of(square) + direction.across, row_of(square) + direction.down)
}

// Gives a name such as "C2", for the third square of the second row.
pub fn name(square: Square) -> Text {
  column = column_of(square)
  "{"ABCDEFGHI"[column..column + 1]}{row_of(square) + 1}"
}

expect neighbor(8, :east) is none and neighbor(9, :west) is none
expect neighbor(3, :north) is none and neighbor(40, :south) is none
expect neighbor(11, :south) == 20
expect name(11) == "C2" and name(44) == "I5"
