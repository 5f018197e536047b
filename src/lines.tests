import ./bounds

const edges: [i32; 16] = [
  -2_147_483_648, -2_147_483_647, -65_536, -7, -2, -1, 0, 1, 2, 3, 31, 32, 46_341, 16_777_217,
  2_147_483_646, 2_147_483_647,
]

pub type Lanes = [i32; line_size]

const edge_line: Lanes = lanes_by(k => edges[k % 16])

pub fn lanes_by(number_at: fn(Size) -> i32) -> Lanes {
  var lanes = [i32(0); line_size]
  for k in 0..line_size { lanes[k] = number_at(k) }
  lanes
}

pub fn line_of(lanes: Lanes) -> Line {
  var line = blank
  for k, number in lanes { line[k / block_size][k % block_size] = number }
  line
}

// Tries each way of dividing that these operands allow.
fn expect_plain_answers(operation: Operation, left: Lanes, right: Lanes) {
  walk: Walk = if right.all(number => number == right[0]) { :uniform } else { :along }
  operands = (Operand { at: 0, walk: :along }, Operand { at: 1, walk })
  for is_small in [false, true] {
    var lines = [line_of(left), line_of(right), blank]
    work = Arithmetic { operation, left: operands.0, right: operands.1, is_small }
    compute(edit lines, Run { out: 2, count: 1 }, work)
    for k in 0..line_size {
      if is_small and left[k].abs() > max_small { continue }
      expected =
        bounds.plain_result(operation, left[k], right[k]) else operation.apply(left[k], right[k])
      expect lines[2][k / block_size][k % block_size] == expected
    }
  }
}

test "every operation on every pair of edge values" {
  operation = each(Operation.all)
  for edge in edges {
    expect_plain_answers(operation, [edge; line_size], edge_line)
    expect_plain_answers(operation, edge_line, [edge; line_size])
  }
}

test "operations on any values" (operation: Operation, left: Lanes, right: Lanes) {
  expect_plain_answers(operation, left, right)
}

// A float's rounding would show where a quotient is only just short of a whole number.
fn expect_exact_division(divisor: i32, limit: Int) {
  dividends: Lanes = lanes_by(k => {
    end = if k < 32 { limit - 1 } else { -limit }
    i32.wrap((end / divisor - k % 32 / 8 * end.sign()) * divisor + k % 8 - 4)
  })

  varied: Lanes = lanes_by(k => if k == 0 { 0 } else { divisor })
  for operation in [Operation.divide, :remainder] {
    expect_plain_answers(operation, dividends, [divisor; line_size])
    expect_plain_answers(operation, dividends, varied)
  }
}

test "division next to the largest multiples of a divisor" (divisor: i32, shift: u8) {
  for scaled in [divisor, divisor >> Int(shift % 32)] {
    if scaled == 0 { continue }
    expect_exact_division(scaled, 1 << 31)
    expect_exact_division(scaled, max_small)
  }
}

test "division by every size" {
  for divisor in 1..=256 { expect_exact_division(i32(divisor), max_small) }
}

test "a row's number and a column's meet at their square" {
  var lines = [blank; 40]
  count_up(edit lines, 0, 2, 100)
  (left, right) = (Operand { at: 0, walk: :rows, stride: 1 }, Operand { at: 0, walk: :columns })
  work = Arithmetic { operation: :multiply, left, right, is_small: false }
  compute(edit lines, Run { out: 2, count: 32, band: 5 }, work)
  for column in 0..128 {
    expect Operand { at: 2, walk: :along }.at_square(lines, 3, column) == 183 * i32(100 + column)
  }
}
