// The plain evaluator, which says what a formula means, a square at a time. The program never runs
// it. The vector code is checked against it, so the two must not share any arithmetic.
import ./formula { Binary, Formula, NodeId, Unary }
import ./square { Fault, GridSize, Square }

pub fn paint(formula: Formula, size: GridSize) -> List<Square> {
  List.filled_by(size * size, at => square_at(formula, i32(at / size), i32(at % size), i32(size)))
}

pub fn square_at(formula: Formula, row: i32, column: i32, size: i32) -> Square {
  :value(evaluate(formula, formula.root(), Place { row, column, size }) catch fault {
    return :fault(fault)
  })
}

data Place { row: i32, column: i32, size: i32 }

// Goes from left to right, stops at the first fault, and never looks at a branch that isn't chosen.
fn evaluate(formula: Formula, id: NodeId, place: Place) -> i32 {
  match formula.nodes[id] {
    :number(value) => value
    :row => place.row
    :column => place.column
    :size => place.size
    :unary(operator, operand) => unary(operator, evaluate(formula, operand, place))
    :choice(condition, then, otherwise) => {
      chosen = if evaluate(formula, condition, place) != 0 { then } else { otherwise }
      evaluate(formula, chosen, place)
    }
    :binary(operator, left, right) => {
      first = evaluate(formula, left, place)
      if operator is :logical_and and first == 0 { return 0 }
      if operator is :logical_or and first != 0 { return 1 }
      binary(operator, first, evaluate(formula, right, place))
    }
  }
}

// Each operator works out its exact answer in 64 bits, and keeps the low 32.
pub fn unary(operator: Unary, operand: i32) -> i32 {
  a = Int(operand)
  exact = match operator {
    :negate => -a
    :invert => -a - 1
    :logical_not => Int(a == 0)
    :absolute => if a < 0 { -a } else { a }
  }

  i32.wrap(exact)
}

pub fn binary(operator: Binary, left: i32, right: i32) -> i32 {
  a = Int(left)
  b = Int(right)
  exact = match operator {
    :logical_or => Int(a != 0 or b != 0)
    :logical_and => Int(a != 0 and b != 0)
    :equal => Int(a == b)
    :not_equal => Int(a != b)
    :at_most => Int(a <= b)
    :at_least => Int(a >= b)
    :less => Int(a < b)
    :greater => Int(a > b)
    :bit_or => a | b
    :bit_xor => a ^ b
    :bit_and => a & b
    :shift_left => a * power_of_two(b)
    :shift_right => a.floor_div(power_of_two(b))
    :add => a + b
    :subtract => a - b
    :multiply => a * b
    :divide => if b == 0 { fail Fault.division_by_zero } else { a / b }
    :remainder => if b == 0 { fail Fault.division_by_zero } else { a % b }
    :minimum => if a < b { a } else { b }
    :maximum => if a > b { a } else { b }
  }

  i32.wrap(exact)
}

fn power_of_two(count: Int) -> Int {
  if count < 0 or count > 31 { fail Fault.bad_shift }
  1 << count
}
