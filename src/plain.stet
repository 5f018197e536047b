// The plain evaluator, which says what a formula means, a square at a time. The program never runs
// it. The vector code is checked against it, so the two must not share any arithmetic.
import ./formula { Binary, Formula, NodeId, Unary }
import ./puzzle { Puzzle }
import ./square { Fault, GridSize, Square }

pub fn paint(formula: Formula, size: GridSize) -> List<Square> {
  claim result.size == size * size and starts_grid(result, formula, size)

  List.filled_by(size * size, at => square_at(formula, i32(at / size), i32(at % size), i32(size)))
}

// Whether these are a grid's first squares, row by row.
pub spec fn starts_grid(squares: [Square], formula: Formula, size: GridSize) -> Bool {
  every at, square in squares {
    square == meaning(formula, formula.nodes.size - 1, place_at(at / size, at % size, size))
  }
}

// Counts the squares that have an error, or any value but the target's color.
pub fn count_wrong(formula: Formula, puzzle: Puzzle, size: GridSize) -> Size {
  target = puzzle.target(size)
  var wrong: Size = 0
  for at, square in paint(formula, size) {
    if square != :value(i32(target[at])) { wrong += 1 }
  }

  wrong
}

pub fn square_at(formula: Formula, row: i32, column: i32, size: i32) -> Square {
  claim result == meaning(formula, formula.root(), Place { row, column, size })

  :value(evaluate(formula, formula.root(), Place { row, column, size }) catch fault {
    return :fault(fault)
  })
}

pub data Place { row: i32, column: i32, size: i32 }

pub spec fn place_at(row: Int, column: Int, size: Int) -> Place {
  Place { row: i32.wrap(row), column: i32.wrap(column), size: i32.wrap(size) }
}

// Whether a square has an error, or any value but the target's color.
pub spec fn is_wrong(
  formula: Formula,
  puzzle: Puzzle,
  row: Int,
  column: Int,
  size: GridSize,
) -> Bool {
  opaque
  if row < 0 or row >= size or column < 0 or column >= size { return false }
  square = meaning(formula, formula.nodes.size - 1, place_at(row, column, size))
  not (square is :value(value) and value == puzzle.color_at(i32(row), i32(column), size))
}

pub spec fn wrong_in_rows(
  formula: Formula,
  puzzle: Puzzle,
  top: Int,
  bottom: Int,
  size: GridSize,
) -> Int {
  opaque
  square.count_squares(
    top,
    bottom,
    size,
    (row, column) => is_wrong(formula, puzzle, row, column, size),
  )
}

// How many of a grid's squares are wrong. It's what the claims mean by a count.
pub spec fn wrong_squares(formula: Formula, puzzle: Puzzle, size: GridSize) -> Int {
  wrong_in_rows(formula, puzzle, 0, size, size)
}

pub proof fn count_finds_wrong_square(formula: Formula, puzzle: Puzzle, size: GridSize) {
  claim wrong_squares(formula, puzzle, size) >= 0
  claim (wrong_squares(formula, puzzle, size) > 0) == any row in 0..size {
    any column in 0..size { is_wrong(formula, puzzle, row, column, size) }
  }

  prove every row in 0..size {
    every column in 0..size {
      if is_wrong(formula, puzzle, row, column, size) { wrong_squares(formula, puzzle, size) > 0 }
    }
  } by {
    prove range_list(0, size)[column] == column
    prove range_list(0, size).count(c => is_wrong(formula, puzzle, row, c, size)) > 0
  }
}

// Goes from left to right, stops at the first fault, and never looks at a branch that isn't chosen.
fn evaluate(formula: Formula, id: NodeId, place: Place) -> i32 {
  claim if succeeds { meaning(formula, id, place) == :value(result) }
  claim if fails fault { meaning(formula, id, place) == :fault(fault) }

  match formula.nodes[id] {
    :number(value) => value
    :row => place.row
    :column => place.column
    :size => place.size
    :unary(operator, operand) => unary(operator, evaluate(formula, operand, place))
    :choice(condition, then, otherwise) => {
      chosen = if evaluate(formula, condition, place) != 0 { then } else { otherwise }
      evaluate(formula, chosen, place)
    }
    :binary(operator, left, right) => {
      first = evaluate(formula, left, place)
      if operator is :logical_and and first == 0 { return 0 }
      if operator is :logical_or and first != 0 { return 1 }
      binary(operator, first, evaluate(formula, right, place))
    }
  }
}

// What a node gives at a square, in the form that proofs use.
pub spec fn meaning(formula: Formula, id: Int, place: Place) -> Square {
  require 0 <= id < formula.nodes.size
  decreases id

  match formula.nodes[id] {
    :number(value) => :value(value)
    :row => :value(place.row)
    :column => :value(place.column)
    :size => :value(place.size)
    :unary(operator, operand) => unary_square(operator, meaning(formula, operand, place))
    :binary(operator, left, right) =>
      binary_square(operator, meaning(formula, left, place), meaning(formula, right, place))
    :choice(condition, then, otherwise) => chosen_square(
      meaning(formula, condition, place),
      meaning(formula, then, place),
      meaning(formula, otherwise, place),
    )
  }
}

pub spec fn unary_square(operator: Unary, operand: Square) -> Square {
  if operand is :value(a) { :value(unary(operator, a)) } else { operand }
}

pub spec fn binary_square(operator: Binary, left: Square, right: Square) -> Square {
  :value(a) = left else return left
  if operator is :logical_and and a == 0 { return :value(0) }
  if operator is :logical_or and a != 0 { return :value(1) }
  :value(b) = right else return right
  :value(binary(operator, a, b) catch fault { return :fault(fault) })
}

pub spec fn chosen_square(condition: Square, then: Square, otherwise: Square) -> Square {
  :value(a) = condition else return condition
  if a != 0 { then } else { otherwise }
}

// Whatever is in a branch that isn't chosen, even an error, makes no difference.
pub proof fn unchosen_branch_is_ignored(formula: Formula, id: NodeId, place: Place) {
  require id < formula.nodes.size

  spec square = meaning(formula, id, place)
  claim match formula.nodes[id] {
    :choice(condition, then, otherwise) => if meaning(formula, condition, place) is :value(a) {
      square == meaning(formula, if a != 0 { then } else { otherwise }, place)
    }
    :binary(:logical_and, left, _) => if meaning(formula, left, place) == :value(0) {
      square == :value(0)
    }
    :binary(:logical_or, left, _) => if meaning(formula, left, place) is :value(a) and a != 0 {
      square == :value(1)
    }
    else => true
  }
}

// Each operator works out its exact answer in 64 bits, and keeps the low 32.
pub fn unary(operator: Unary, operand: i32) -> i32 {
  a = Int(operand)
  exact = match operator {
    :negate => -a
    :invert => -a - 1
    :logical_not => Int(a == 0)
    :absolute => if a < 0 { -a } else { a }
  }

  i32.wrap(exact)
}

pub fn binary(operator: Binary, left: i32, right: i32) -> i32 {
  a = Int(left)
  b = Int(right)
  exact = match operator {
    :logical_or => Int(a != 0 or b != 0)
    :logical_and => Int(a != 0 and b != 0)
    :equal => Int(a == b)
    :not_equal => Int(a != b)
    :at_most => Int(a <= b)
    :at_least => Int(a >= b)
    :less => Int(a < b)
    :greater => Int(a > b)
    :bit_or => a | b
    :bit_xor => a ^ b
    :bit_and => a & b
    :shift_left => a * power_of_two(b)
    :shift_right => a.floor_div(power_of_two(b))
    :add => a + b
    :subtract => a - b
    :multiply => a * b
    :divide => if b == 0 { fail Fault.division_by_zero } else { a / b }
    :remainder => if b == 0 { fail Fault.division_by_zero } else { a % b }
    :minimum => if a < b { a } else { b }
    :maximum => if a > b { a } else { b }
  }

  i32.wrap(exact)
}

fn power_of_two(count: Int) -> Int {
  if count < 0 or count > 31 { fail Fault.bad_shift }
  1 << count
}
