// The squares of the pool, and the ways between them.

pub const width = 15
pub const height = 9
pub const cell_count = width * height

// Cells are numbered row by row, from the north-west corner.
pub type Cell = Int where 0 <= it < cell_count

pub table Direction | dx: Int | dy: Int {
  north             | 0       | -1
  east              | 1       | 0
  south             | 0       | 1
  west              | -1      | 0
}

pub table opposite(direction: Direction) -> Direction {
  :north => :south
  :east  => :west
  :south => :north
  :west  => :east
}

pub fn column(cell: Cell) -> Int { cell % width }
pub fn row(cell: Cell) -> Int { cell / width }

// Returns none at the edge of the pool.
pub fn neighbor(cell: Cell, direction: Direction) -> Cell? {
  // A step goes to the next square, and never wraps around an edge.
  claim if result is some(next) {
    column(next) == column(cell) + direction.dx and row(next) == row(cell) + direction.dy
  }

  claim (result is not none)
    == (0 <= column(cell) + direction.dx < width and 0 <= row(cell) + direction.dy < height)

  match direction {
    :north => if cell >= width { cell - width } else { none }
    :east => if column(cell) < width - 1 { cell + 1 } else { none }
    :south => if cell < cell_count - width { cell + width } else { none }
    :west => if column(cell) > 0 { cell - 1 } else { none }
  }
}

// The steps from one cell to another if no rock is in the way.
pub fn open_distance(from: Cell, to: Cell) -> Int {
  (column(from) - column(to)).abs() + (row(from) - row(to)).abs()
}

pub fn column_letter(x: Int) -> Char { Char(u8('A' + x)) }

// A name such as "C4".
pub fn cell_name(cell: Cell) -> Text { "{column_letter(column(cell))}{row(cell) + 1}" }

test cell_name {
  0   => "A1"
  47  => "C4"
  134 => "O9"
}
