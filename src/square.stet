// What a formula gives at one square, and how many squares a grid can have.

pub table Fault    | description: Str {
  division_by_zero | "divides by zero"
  bad_shift        | "shifts by a count that isn't from 0 to 31"
}

pub type Square = value(i32) | fault(Fault)

// A bit of a color's number.
pub type Plane = low | high

// The largest size that an answer is tested at.
pub const max_size = 256

// The number of rows in a grid, which is also its number of columns.
pub type GridSize = Int where 1 <= it <= max_size

// A row or a column. Its range lets the loops that paint targets run with no overflow checks.
pub type Coordinate = i32 where 0 <= it < max_size

// Whether a grid's squares, row by row, are as `is_right` says, given a row, a column and a color.
pub spec fn has_colors(
  colors: [u8],
  size: GridSize,
  is_right: fn(Coordinate, Coordinate, Int) -> Bool,
) -> Bool {
  colors.size == size * size and every row in 0..size {
    every column in 0..size {
      is_right(i32(row), i32(column), colors.get(row * size + column) else 0)
    }
  }
}

// Counts the squares in some of a grid's rows that pass a test, which is given a row and a column.
pub spec fn count_squares(top: Int, bottom: Int, size: Int, passes: fn(Int, Int) -> Bool) -> Int {
  range_list(top, bottom).sum(row => range_list(0, size).count(column => passes(row, column)))
}
