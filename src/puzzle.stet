// The puzzles. Each target is painted straight from its description, and not by a formula, so a
// mistake in the evaluator can't change a target to match.
import ./picture { Palette }
import ./square { GridSize, max_size }

pub table Sizes | step: GridSize | remainder: Size | description: Str {
  any_size      | 1              | 0               | "every size"
  even          | 2              | 0               | "every even size"
  odd           | 2              | 1               | "every odd size"
  thirds        | 3              | 0               | "every multiple of 3"
}

// They're in order of difficulty. Par is the length of a tidy answer, and can often be beaten.
pub table Puzzle | shown_size: GridSize | sizes: Sizes | par: Int | topic: Str {
  poland         | 8                    | :even        | 6        | "one comparison"
  france         | 9                    | :thirds      | 5        | "division"
  checkers       | 8                    | :any_size    | 7        | "remainders"
  scotland       | 9                    | :any_size    | 14       | "either of two conditions"
  frame          | 8                    | :any_size    | 26       | "the edges of the grid"
  czechia        | 12                   | :even        | 20       | "choosing with ? and :"
  diamond        | 11                   | :odd         | 26       | "abs"
  japan          | 11                   | :odd         | 42       | "squared distances"
  tiles          | 8                    | :any_size    | 10       | "masks and shifts"
  sierpinski     | 8                    | :any_size    | 6        | "a bit trick"
  rings          | 12                   | :any_size    | 28       | "min and max"
  spiral         | 11                   | :odd         | 45       | "all of the above"
}

// A picture only settles one size, so this has to settle all the others.
pub table Puzzle.description(self) -> Str {
  :poland     => "The top half is white, and the bottom half is red."
  :france     => "Three upright stripes of equal width: blue, white and red."
  :checkers   => "A checkerboard whose top left square is white."
  :scotland   => "Both diagonals are white, on blue."
  :frame      => "The squares along the four edges are green, and the rest are white."
  :czechia    => "White above red. A blue wedge on the left reaches to both diagonals, and\nincludes them."
  :diamond    => "A square is yellow if it's no more steps from the middle square than the edge\nis. A step goes up, down, left or right."
  :japan      => "A square is red if its center is at most 3/10 of the size from the grid's\ncenter, in a straight line."
  :tiles      => "Tiles of 2 by 2, from the top left. One row of tiles alternates white and blue,\nand the next red and yellow."
  :sierpinski => "The top row and the left column are black. Any other square is black if the\nsquares above it and to its left differ."
  :rings      => "Rings that are one square wide go red, yellow, blue, red and so on, from the\nedge inward."
  :spiral     => "A black path leaves the top left corner to the right, and winds inward. It\nkeeps a gap of one white square from its last lap."
}

pub table Puzzle.palette(self) -> Palette {
  :poland or :japan                   => [:white, :red]
  :france                             => [:blue, :white, :red]
  :checkers or :sierpinski or :spiral => [:white, :black]
  :scotland                           => [:blue, :white]
  :frame                              => [:white, :green]
  :czechia                            => [:white, :red, :blue]
  :diamond                            => [:green, :yellow]
  :tiles                              => [:white, :blue, :red, :yellow]
  :rings                              => [:red, :yellow, :blue]
}

pub fn Puzzle.is_tested_at(self, size: GridSize) -> Bool { size % @sizes.step == @sizes.remainder }

// The sizes are in rising order.
pub fn Puzzle.tested_sizes(self) -> List<GridSize> {
  claim every size: GridSize { result.has(size) == @is_tested_at(size) }
  claim result.is_sorted()

  var sizes = List<GridSize>()
  sizes.reserve(max_size)
  for size in 1..max_size + 1 {
    invariant sizes.is_sorted() and every earlier in sizes { earlier < size }

    if @is_tested_at(size) { sizes.push(size) }
  }

  sizes
}

// Returns each square's color number, row by row.
pub simd fn Puzzle.target(self, size: GridSize) -> List<u8> {
  n = i32(size)
  last = n - 1
  middle = n / 2
  match self {
    :poland => painted(size, (row, _) => u8(row >= middle))
    :france => painted(size, (_, column) => u8(3 * column >= n) + u8(3 * column >= 2 * n))
    :checkers => painted(size, (row, column) => u8(row % 2 != column % 2))
    :scotland => painted(size, (row, column) => u8((column == row) | (column == last - row)))
    :frame => painted(size, (row, column) => u8(steps_to_edge(row, column, last) == 0))
    :czechia => painted(size, (row, column) => if column <= min(row, last - row) {
      2
    } else {
      u8(row >= middle)
    })
    :diamond => painted(
      size,
      (row, column) => u8((row - middle).abs() + (column - middle).abs() <= u32(middle)),
    )
    :japan => painted(size, (row, column) => {
      (down, across) = (row - middle, column - middle)
      u8(100 * (down * down + across * across) <= 9 * n * n)
    })
    :tiles => painted(size, (row, column) => u8(row / 2 % 2 * 2 + column / 2 % 2))
    :sierpinski => sierpinski(size)
    :rings => painted(size, (row, column) => u8(steps_to_edge(row, column, last) % 3))
    :spiral => spiral(size)
  }
}

// A row or a column. Its range lets the loops that paint targets run with no overflow checks.
type Line = i32 where 0 <= it < max_size

inline fn painted(size: GridSize, color_at: fn(Line, Line) -> u8) -> List<u8> {
  var colors = List.filled(size * size, u8(0))
  for row in 0..size {
    edit strip = colors[row * size..row * size + size]
    for column in 0..size { strip[column] = color_at(i32(row), i32(column)) }
  }

  colors
}

inline fn steps_to_edge(row: Line, column: Line, last: Line) -> i32 {
  min(min(row, last - row), min(column, last - column))
}

fn sierpinski(size: GridSize) -> List<u8> {
  var colors = List.filled(size * size, u8(1))
  for row in 1..size {
    var left: u8 = 1
    for at in row * size + 1..row * size + size {
      left ^= colors[at - size]
      colors[at] = left
    }
  }

  colors
}

// The first three legs run the length of the grid, and after that every other leg is 2 shorter.
fn spiral(size: GridSize) -> List<u8> {
  strides = [1, size, -1, -size]
  var colors = List.filled(size * size, u8(0)), at = 0, leg = 0, length = size - 1
  colors[at] = 1
  while length > 0 {
    for _ in 0..length {
      at += strides[leg % 4]
      colors[at] = 1
    }

    if leg > 0 and leg % 2 == 0 { length -= 2 }
    leg += 1
  }

  colors
}
