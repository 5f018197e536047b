import ./plain

const edges: Block = [
  -2_147_483_648, -2_147_483_647, -65_536, -7, -2, -1, 0, 1, 2, 3, 31, 32, 46_341, 16_777_217,
  2_147_483_646, 2_147_483_647,
]

const blank = [i32(0); block_size]

fn expect_plain_answers(operator: Binary, left: Block, right: Block) {
  var out = [blank]
  binary(operator, edit out, [left], [right])
  for k in 0..block_size {
    expected = plain.binary(operator, left[k], right[k]) catch _ { continue }
    expect out[0][k] == expected
  }
}

test "every unary operator on every edge value" {
  operator = each(Unary.all)
  var out = [blank]
  unary(operator, edit out, [edges])
  for k in 0..block_size { expect out[0][k] == plain.unary(operator, edges[k]) }
}

test "every binary operator on every pair of edge values" {
  operator = each(Binary.all)
  for left in edges { expect_plain_answers(operator, [left; block_size], edges) }
}

test "binary operators on any values" (operator: Binary, left: Block, right: Block) {
  expect_plain_answers(operator, left, right)
}

// A float's rounding would show where a quotient is only just short of a whole number.
test "division next to the largest multiples of a divisor" (divisor: i32) {
  if divisor == 0 { return }
  var dividends = blank
  for k in 0..block_size {
    end = Int(if k < 8 { i32.max_value() } else { i32.min_value() })
    dividends[k] = i32.wrap(end / divisor * divisor + k % 8 - 4)
  }

  expect_plain_answers(:divide, dividends, [divisor; block_size])
  expect_plain_answers(:remainder, dividends, [divisor; block_size])
}

test "select treats any number but 0 as true" {
  var out = [blank], ones = [blank]
  fill(edit ones, 1)
  select(edit out, [edges], ones, [blank])
  for k in 0..block_size { expect (out[0][k] == 1) == (edges[k] != 0) }
}
