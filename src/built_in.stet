// The twelve puzzles. Each target is painted straight from its description, and not by a formula,
// so a mistake in the evaluator can't change a target to match.
part proofs/targets

import ./picture { Palette }
import ./sizes { Sizes }
import ./square { Coordinate, GridSize, has_colors }

// They're in order of difficulty. Par is the length of a tidy answer, and can often be beaten.
pub table BuiltIn | shown_size: GridSize | sizes: Sizes  | par: Int | topic: Str {
  poland          | 8                    | :even         | 6        | "one comparison"
  france          | 9                    | :multiples(3) | 5        | "division"
  checkers        | 8                    | :every_size   | 7        | "remainders"
  scotland        | 9                    | :every_size   | 14       | "either of two conditions"
  frame           | 8                    | :every_size   | 26       | "the edges of the grid"
  czechia         | 12                   | :even         | 20       | "choosing with ? and :"
  diamond         | 11                   | :odd          | 26       | "abs"
  japan           | 11                   | :odd          | 42       | "squared distances"
  tiles           | 8                    | :every_size   | 10       | "masks and shifts"
  sierpinski      | 8                    | :every_size   | 6        | "a bit trick"
  rings           | 12                   | :every_size   | 28       | "min and max"
  spiral          | 11                   | :odd          | 45       | "all of the above"
}

// A picture only settles one size, so this has to settle all the others.
pub table BuiltIn.description(self) -> Str {
  :poland     => "The top half is white, and the bottom half is red."
  :france     => "Three upright stripes of equal width: blue, white and red."
  :checkers   => "A checkerboard whose top left square is white."
  :scotland   => "Both diagonals are white, on blue."
  :frame      => "The squares along the four edges are green, and the rest are white."
  :czechia    => "White above red. A blue wedge on the left reaches to both diagonals, and\nincludes them."
  :diamond    => "A square is yellow if it's no more steps from the middle square than the edge\nis. A step goes up, down, left or right."
  :japan      => "A square is red if its center is at most 3/10 of the size from the grid's\ncenter, in a straight line."
  :tiles      => "Tiles of 2 by 2, from the top left. One row of tiles alternates white and blue,\nand the next red and yellow."
  :sierpinski => "The top row and the left column are black. Any other square is black if the\nsquares above it and to its left differ."
  :rings      => "Rings that are one square wide go red, yellow, blue, red and so on, from the\nedge inward."
  :spiral     => "A black path leaves the top left corner to the right, and winds inward. It\nkeeps a gap of one white square from its last lap."
}

pub table BuiltIn.palette(self) -> Palette {
  :poland or :japan                   => [:white, :red]
  :france                             => [:blue, :white, :red]
  :checkers or :sierpinski or :spiral => [:white, :black]
  :scotland                           => [:blue, :white]
  :frame                              => [:white, :green]
  :czechia                            => [:white, :red, :blue]
  :diamond                            => [:green, :yellow]
  :tiles                              => [:white, :blue, :red, :yellow]
  :rings                              => [:red, :yellow, :blue]
}

// Each picture, a square at a time. It's what the claims mean by a square's color.
pub spec fn BuiltIn.color_at(self, row: Coordinate, column: Coordinate, size: GridSize) -> Int {
  (last, middle) = (size - 1, size / 2)
  (down, across) = (row - middle, column - middle)
  ring = ring_of(row, column, size)
  match self {
    :poland => Int(row >= middle)
    :france => 3 * column / size
    :checkers => (row + column) % 2
    :scotland => Int(row == column or row + column == last)
    :frame => Int(ring == 0)
    :czechia => if column <= row and row + column <= last { 2 } else { Int(row >= middle) }
    :diamond => Int(down.abs() + across.abs() <= middle)
    :japan => Int(100 * (down * down + across * across) <= 9 * size * size)
    :tiles => row / 2 % 2 * 2 + column / 2 % 2
    :sierpinski => Int(row & column == 0)
    :rings => ring % 3
    :spiral => Int(is_on_spiral(row, column, size))
  }
}

spec fn ring_of(row: Int, column: Int, size: Int) -> Int {
  min(min(row, column), size - 1 - max(row, column))
}

// Every other ring is black, and each is cut or joined just below its top left corner.
spec fn is_on_spiral(row: Int, column: Int, size: Int) -> Bool {
  (ring_of(row, column, size) % 2 == 0) != (column == row - 1 and 2 * row + row % 2 <= size)
}

// Returns each square's color number, row by row.
pub simd fn BuiltIn.target(self, size: GridSize) -> List<u8> {
  claim has_colors(result, size, (row, column, color) => color == @color_at(row, column, size))

  n = i32(size)
  last = n - 1
  middle = n / 2
  match self {
    :poland => painted(size, (row, _) => u8(row >= middle))
    :france => painted(size, (_, column) => u8(3 * column >= n) + u8(3 * column >= 2 * n))
    :checkers => painted(size, (row, column) => u8(row % 2 != column % 2))
    :scotland => painted(size, (row, column) => u8((column == row) | (column == last - row)))
    :frame => painted(size, (row, column) => u8(steps_to_edge(row, column, last) == 0))
    :czechia => painted(size, (row, column) => if column <= min(row, last - row) {
      2
    } else {
      u8(row >= middle)
    })
    :diamond => painted(
      size,
      (row, column) => u8((row - middle).abs() + (column - middle).abs() <= u32(middle)),
    )
    :japan => painted(size, (row, column) => {
      (down, across) = (row - middle, column - middle)
      u8(100 * (down * down + across * across) <= 9 * n * n)
    })
    :tiles => painted(size, (row, column) => u8(row / 2 % 2 * 2 + column / 2 % 2))
    :sierpinski => sierpinski(size)
    :rings => painted(size, (row, column) => u8(steps_to_edge(row, column, last) % 3))
    :spiral => spiral(size)
  }
}

inline fn painted(size: GridSize, color_at: fn(Coordinate, Coordinate) -> u8) -> List<u8> {
  claim has_colors(result, size, (row, column, color) => color == color_at(row, column))

  var colors = List.filled(size * size, u8(0))
  for row in 0..size {
    invariant has_colors(colors, size, (r, c, color) => r >= row or color == color_at(r, c))

    edit strip = colors[row * size..row * size + size]
    for column in 0..size { strip[column] = color_at(i32(row), i32(column)) }
  }

  colors
}

inline fn steps_to_edge(row: Coordinate, column: Coordinate, last: Coordinate) -> i32 {
  min(min(row, last - row), min(column, last - column))
}

fn sierpinski(size: GridSize) -> List<u8> {
  claim has_colors(result, size, (row, column, color) => color == Int(row & column == 0))

  var colors = List.filled(size * size, u8(1))
  for row in 1..size {
    var left: u8 = 1
    for column in 1..size {
      invariant left == u8(row & (column - 1) == 0)
      invariant has_colors(
        colors,
        size,
        (r, c, color) => color == Int(r > row or r == row and c >= column or r & c == 0),
      )

      at = row * size + column
      proof sierpinski_differs(u8(row), u8(column))
      proof square_is_unique(row, column, size)
      prove colors[(row - 1) * size + column] == u8((row - 1) & column == 0)
      left ^= colors[at - size]
      colors[at] = left
    }
  }

  colors
}

// The first three legs run the length of the grid, and after that every other leg is 2 shorter.
fn spiral(size: GridSize) -> List<u8> {
  claim has_colors(
    result,
    size,
    (row, column, color) => color == Int(is_on_spiral(row, column, size)),
  )

  strides = [1, size, -1, -size]
  var colors = List.filled(size * size, u8(0)), at = 0, leg = 0, length = size - 1
  colors[at] = 1
  while length > 0 {
    invariant leg >= 0 and length == leg_length(leg, size)
    invariant at == walked(leg, 0, size).0 * size + walked(leg, 0, size).1

    // The black squares are those of the legs so far.
    invariant has_colors(colors, size, (r, c, color) => color == Int(is_walked(r, c, leg, 0, size)))

    for step in 0..length {
      invariant at == walked(leg, step, size).0 * size + walked(leg, step, size).1
      invariant has_colors(
        colors,
        size,
        (r, c, color) => color == Int(is_walked(r, c, leg, step, size)),
      )

      proof step_walks_one_square(leg, step, size)
      spec next = walked(leg, step + 1, size)
      proof square_is_unique(next.0, next.1, size)
      at += strides[leg % 4]
      colors[at] = 1
    }

    if leg > 0 and leg % 2 == 0 { length -= 2 }
    leg += 1
  }

  proof last_leg_ends_spiral(leg, size)
  colors
}
