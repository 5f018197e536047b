// The puzzles. Each target is painted straight from its description, and not by a formula, so a
// mistake in the evaluator can't change a target to match.
part proofs/targets

import ./picture { Palette }
import ./square { GridSize, max_size }

pub table Sizes | step: GridSize | remainder: Size | description: Str {
  any_size      | 1              | 0               | "every size"
  even          | 2              | 0               | "every even size"
  odd           | 2              | 1               | "every odd size"
  thirds        | 3              | 0               | "every multiple of 3"
}

// They're in order of difficulty. Par is the length of a tidy answer, and can often be beaten.
pub table Puzzle | shown_size: GridSize | sizes: Sizes | par: Int | topic: Str {
  poland         | 8                    | :even        | 6        | "one comparison"
  france         | 9                    | :thirds      | 5        | "division"
  checkers       | 8                    | :any_size    | 7        | "remainders"
  scotland       | 9                    | :any_size    | 14       | "either of two conditions"
  frame          | 8                    | :any_size    | 26       | "the edges of the grid"
  czechia        | 12                   | :even        | 20       | "choosing with ? and :"
  diamond        | 11                   | :odd         | 26       | "abs"
  japan          | 11                   | :odd         | 42       | "squared distances"
  tiles          | 8                    | :any_size    | 10       | "masks and shifts"
  sierpinski     | 8                    | :any_size    | 6        | "a bit trick"
  rings          | 12                   | :any_size    | 28       | "min and max"
  spiral         | 11                   | :odd         | 45       | "all of the above"
}

// A picture only settles one size, so this has to settle all the others.
pub table Puzzle.description(self) -> Str {
  :poland     => "The top half is white, and the bottom half is red."
  :france     => "Three upright stripes of equal width: blue, white and red."
  :checkers   => "A checkerboard whose top left square is white."
  :scotland   => "Both diagonals are white, on blue."
  :frame      => "The squares along the four edges are green, and the rest are white."
  :czechia    => "White above red. A blue wedge on the left reaches to both diagonals, and\nincludes them."
  :diamond    => "A square is yellow if it's no more steps from the middle square than the edge\nis. A step goes up, down, left or right."
  :japan      => "A square is red if its center is at most 3/10 of the size from the grid's\ncenter, in a straight line."
  :tiles      => "Tiles of 2 by 2, from the top left. One row of tiles alternates white and blue,\nand the next red and yellow."
  :sierpinski => "The top row and the left column are black. Any other square is black if the\nsquares above it and to its left differ."
  :rings      => "Rings that are one square wide go red, yellow, blue, red and so on, from the\nedge inward."
  :spiral     => "A black path leaves the top left corner to the right, and winds inward. It\nkeeps a gap of one white square from its last lap."
}

pub table Puzzle.palette(self) -> Palette {
  :poland or :japan                   => [:white, :red]
  :france                             => [:blue, :white, :red]
  :checkers or :sierpinski or :spiral => [:white, :black]
  :scotland                           => [:blue, :white]
  :frame                              => [:white, :green]
  :czechia                            => [:white, :red, :blue]
  :diamond                            => [:green, :yellow]
  :tiles                              => [:white, :blue, :red, :yellow]
  :rings                              => [:red, :yellow, :blue]
}

pub fn Puzzle.is_tested_at(self, size: GridSize) -> Bool { size % @sizes.step == @sizes.remainder }

// The sizes are in rising order.
pub fn Puzzle.tested_sizes(self) -> List<GridSize> {
  claim every size: GridSize { result.has(size) == @is_tested_at(size) }
  claim every j in 0..result.size {
    every i in 0..j { result[i] < result[j] }
  }

  claim result.is_sorted()

  var sizes = List<GridSize>()
  sizes.reserve(max_size)
  for size in 1..max_size + 1 {
    if @is_tested_at(size) { sizes.push(size) }
  }

  sizes
}

// Each picture, a square at a time. It's what the claims mean by a square's color.
pub spec fn Puzzle.color_at(self, row: Line, column: Line, size: GridSize) -> Int {
  (last, middle) = (size - 1, size / 2)
  (down, across) = (row - middle, column - middle)
  ring = ring_of(row, column, size)
  match self {
    :poland => Int(row >= middle)
    :france => 3 * column / size
    :checkers => (row + column) % 2
    :scotland => Int(row == column or row + column == last)
    :frame => Int(ring == 0)
    :czechia => if column <= row and row + column <= last { 2 } else { Int(row >= middle) }
    :diamond => Int(down.abs() + across.abs() <= middle)
    :japan => Int(100 * (down * down + across * across) <= 9 * size * size)
    :tiles => row / 2 % 2 * 2 + column / 2 % 2
    :sierpinski => Int(row & column == 0)
    :rings => ring % 3
    :spiral => Int(is_on_spiral(row, column, size))
  }
}

spec fn ring_of(row: Int, column: Int, size: Int) -> Int {
  min(min(row, column), size - 1 - max(row, column))
}

// Every other ring is black, and each is cut or joined just below its top left corner.
spec fn is_on_spiral(row: Int, column: Int, size: Int) -> Bool {
  (ring_of(row, column, size) % 2 == 0) != (column == row - 1 and 2 * row + row % 2 <= size)
}

// Every square's color is in its puzzle's palette.
pub proof fn color_is_in_palette(puzzle: Puzzle, row: Line, column: Line, size: GridSize) {
  require row < size, column < size
  claim 0 <= puzzle.color_at(row, column, size) < puzzle.palette().size
}

// Whether a grid's squares, row by row, are as `is_right` says, given a row, a column and a color.
pub spec fn has_colors(
  colors: [u8],
  size: GridSize,
  is_right: fn(Line, Line, Int) -> Bool,
) -> Bool {
  colors.size == size * size and every row in 0..size {
    every column in 0..size {
      is_right(i32(row), i32(column), colors.get(row * size + column) else 0)
    }
  }
}

// Returns each square's color number, row by row.
pub simd fn Puzzle.target(self, size: GridSize) -> List<u8> {
  claim has_colors(result, size, (row, column, color) => color == @color_at(row, column, size))

  n = i32(size)
  last = n - 1
  middle = n / 2
  match self {
    :poland => painted(size, (row, _) => u8(row >= middle))
    :france => painted(size, (_, column) => u8(3 * column >= n) + u8(3 * column >= 2 * n))
    :checkers => painted(size, (row, column) => u8(row % 2 != column % 2))
    :scotland => painted(size, (row, column) => u8((column == row) | (column == last - row)))
    :frame => painted(size, (row, column) => u8(steps_to_edge(row, column, last) == 0))
    :czechia => painted(size, (row, column) => if column <= min(row, last - row) {
      2
    } else {
      u8(row >= middle)
    })
    :diamond => painted(
      size,
      (row, column) => u8((row - middle).abs() + (column - middle).abs() <= u32(middle)),
    )
    :japan => painted(size, (row, column) => {
      (down, across) = (row - middle, column - middle)
      u8(100 * (down * down + across * across) <= 9 * n * n)
    })
    :tiles => painted(size, (row, column) => u8(row / 2 % 2 * 2 + column / 2 % 2))
    :sierpinski => sierpinski(size)
    :rings => painted(size, (row, column) => u8(steps_to_edge(row, column, last) % 3))
    :spiral => spiral(size)
  }
}

// A row or a column. Its range lets the loops that paint targets run with no overflow checks.
pub type Line = i32 where 0 <= it < max_size

inline fn painted(size: GridSize, color_at: fn(Line, Line) -> u8) -> List<u8> {
  claim has_colors(result, size, (row, column, color) => color == color_at(row, column))

  var colors = List.filled(size * size, u8(0))
  for row in 0..size {
    invariant has_colors(colors, size, (r, c, color) => r >= row or color == color_at(r, c))

    edit strip = colors[row * size..row * size + size]
    for column in 0..size { strip[column] = color_at(i32(row), i32(column)) }
  }

  colors
}

inline fn steps_to_edge(row: Line, column: Line, last: Line) -> i32 {
  min(min(row, last - row), min(column, last - column))
}

fn sierpinski(size: GridSize) -> List<u8> {
  claim has_colors(result, size, (row, column, color) => color == Int(row & column == 0))

  var colors = List.filled(size * size, u8(1))
  for row in 1..size {
    var left: u8 = 1
    for column in 1..size {
      invariant left == u8(row & (column - 1) == 0)
      invariant has_colors(
        colors,
        size,
        (r, c, color) => color == Int(r > row or r == row and c >= column or r & c == 0),
      )

      at = row * size + column
      proof sierpinski_differs(u8(row), u8(column))
      proof square_is_unique(row, column, size)
      prove colors[(row - 1) * size + column] == u8((row - 1) & column == 0)
      left ^= colors[at - size]
      colors[at] = left
    }
  }

  colors
}

// The first three legs run the length of the grid, and after that every other leg is 2 shorter.
fn spiral(size: GridSize) -> List<u8> {
  claim has_colors(
    result,
    size,
    (row, column, color) => color == Int(is_on_spiral(row, column, size)),
  )

  strides = [1, size, -1, -size]
  var colors = List.filled(size * size, u8(0)), at = 0, leg = 0, length = size - 1
  colors[at] = 1
  while length > 0 {
    invariant leg >= 0 and length == leg_length(leg, size)
    invariant at == walked(leg, 0, size).0 * size + walked(leg, 0, size).1

    // The black squares are those of the legs so far.
    invariant has_colors(colors, size, (r, c, color) => color == Int(is_walked(r, c, leg, 0, size)))

    for step in 0..length {
      invariant at == walked(leg, step, size).0 * size + walked(leg, step, size).1
      invariant has_colors(
        colors,
        size,
        (r, c, color) => color == Int(is_walked(r, c, leg, step, size)),
      )

      proof step_walks_one_square(leg, step, size)
      spec next = walked(leg, step + 1, size)
      proof square_is_unique(next.0, next.1, size)
      at += strides[leg % 4]
      colors[at] = 1
    }

    if leg > 0 and leg % 2 == 0 { length -= 2 }
    leg += 1
  }

  proof last_leg_ends_spiral(leg, size)
  colors
}
