// Why the targets that are drawn step by step come out as BuiltIn.color_at says.
part of built_in

pub proof fn square_is_unique(row: Int, column: Int, size: GridSize) {
  require 0 <= row < size, 0 <= column < size
  claim every r in 0..size {
    every c in 0..size {
      0 <= r * size + c < size * size
        and (r * size + c != row * size + column or r == row and c == column)
    }
  }
}

proof fn sierpinski_differs(row: u8, column: u8) {
  require row > 0, column > 0
  claim (row & column == 0) == (((row - 1) & column == 0) != (row & (column - 1) == 0)) by bits
}

spec fn leg_length(leg: Int, size: Int) -> Int { size - 1 - max(leg - 1, 0) / 2 * 2 }

// The row and the column that the spiral has reached, this many steps along a leg.
spec fn walked(leg: Int, steps: Int, size: Int) -> (Int, Int) {
  (near, far) = (leg / 4 * 2, size - 1 - leg / 4 * 2)
  match leg % 4 {
    0 => (near, max(near - 2, 0) + steps)
    1 => (near + steps, far)
    2 => (far, far - steps)
    else => (far - steps, near)
  }
}

// The leg that paints a square of the spiral.
spec fn leg_through(row: Int, column: Int, size: Int) -> Int {
  ring = ring_of(row, column, size)
  if ring % 2 == 1 or row == ring { return 2 * row }
  2 * ring + if column == size - 1 - ring { 1 } else if row == size - 1 - ring { 2 } else { 3 }
}

spec fn is_walked(row: Int, column: Int, leg: Int, steps: Int, size: Int) -> Bool {
  opaque
  (own, reached) = (leg_through(row, column, size), walked(leg, steps, size))
  is_passed = match leg % 4 {
    0 => column <= reached.1
    1 => row <= reached.0
    2 => column >= reached.1
    else => row >= reached.0
  }

  is_on_spiral(row, column, size) and (own < leg or own == leg and is_passed)
}

proof fn step_walks_one_square(leg: Int, steps: Int, size: GridSize) {
  require leg >= 0, 0 <= steps < leg_length(leg, size)

  spec next = walked(leg, steps + 1, size)
  claim 0 <= next.0 < size and 0 <= next.1 < size
  claim every r in 0..size {
    every c in 0..size {
      is_walked(r, c, leg, steps + 1, size)
        == (is_walked(r, c, leg, steps, size) or r == next.0 and c == next.1)
    }
  }
}

proof fn last_leg_ends_spiral(leg: Int, size: GridSize) {
  require leg >= 0, leg_length(leg, size) <= 0
  claim every r in 0..size {
    every c in 0..size { is_walked(r, c, leg, 0, size) == is_on_spiral(r, c, size) }
  }
}
