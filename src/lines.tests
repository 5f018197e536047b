import arrays
import ./bounds

const edges: [i32; 16] = [
  -2_147_483_648, -2_147_483_647, -65_536, -7, -2, -1, 0, 1, 2, 3, 31, 32, 46_341, 16_777_217,
  2_147_483_646, 2_147_483_647,
]

const edge_line: Line = arrays.filled_by(k => edges[k % 16])

// Tries each way of dividing that these operands allow.
fn expect_plain_answers(operation: Operation, left: Line, right: Line) {
  walk: Walk = if right.all(number => number == right[0]) { :uniform } else { :along }
  for is_small in [false, true] {
    var lines = [left, right, left]
    operands = (Operand { at: 0, walk: :along }, Operand { at: 1, walk })
    compute(edit lines, 2, 1, Arithmetic {
      operation,
      left: operands.0,
      right: operands.1,
      is_small,
    })

    for k in 0..line_size {
      if is_small and left[k].abs() > max_small { continue }
      expected = bounds.plain_result(operation, left[k], right[k]) else continue
      expect lines[2][k] == expected
    }
  }
}

test "every operation on every pair of edge values" {
  operation = each(Operation.all)
  for edge in edges {
    expect_plain_answers(operation, [edge; line_size], edge_line)
    expect_plain_answers(operation, edge_line, [edge; line_size])
  }
}

test "operations on any values" (operation: Operation, left: Line, right: Line) {
  expect_plain_answers(operation, left, right)
}

// A float's rounding would show where a quotient is only just short of a whole number.
fn expect_exact_division(divisor: i32, limit: Int) {
  dividends: Line = arrays.filled_by(k => {
    end = if k < 32 { limit - 1 } else { -limit }
    i32.wrap((end / divisor - k % 32 / 8 * end.sign()) * divisor + k % 8 - 4)
  })

  varied: Line = arrays.filled_by(k => if k == 0 { 0 } else { divisor })
  for operation in [Operation.divide, :remainder] {
    expect_plain_answers(operation, dividends, [divisor; line_size])
    expect_plain_answers(operation, dividends, varied)
  }
}

test "division next to the largest multiples of a divisor" (divisor: i32, shift: u8) {
  for scaled in [divisor, divisor >> Int(shift % 32)] {
    if scaled == 0 { continue }
    expect_exact_division(scaled, 1 << 31)
    expect_exact_division(scaled, max_small)
  }
}

test "division by every size" {
  for divisor in 1..=256 { expect_exact_division(i32(divisor), max_small) }
}

test "a spread operand gives each line one of its lanes" {
  var lines = [[i32(0); line_size]; 70]
  count_up(edit lines, 0, 2, 100)
  operands = (Operand { at: 0, walk: :spread }, Operand { at: 0, walk: :repeat })
  work = Arithmetic { operation: :multiply, left: operands.0, right: operands.1, is_small: false }
  compute(edit lines, 2, 68, work)
  expect lines[2][0] == 100 * 100 and lines[69][5] == 167 * 105
}
