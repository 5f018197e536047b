// The plain evaluator is the reference for everything else, so these answers are worked by hand.
import ./formula { parse }

// Evaluates at row 2 and column 5 of 8.
fn at(text: Str) -> Square { square_at(parse(text), 2, 5, 8) }

const lowest = i32.min_value()

test "each operator" {
  expect at("r * 100 + c * 10 - n") == :value(242)
  expect at("(6 & 3) * 100 + (6 | 3) * 10 + (6 ^ 3)") == :value(275)
  expect at("~c") == :value(-6)
  expect at("c << r") == :value(20)
  expect at("min(r, -c) * max(r, c) + abs(r - c)") == :value(-22)
  expect at(each("r < c", "r <= 2", "c > r", "c >= 5", "r == 2", "r != c")) == :value(1)
  expect at(each("r < 2", "c <= r", "c > 5", "r >= c", "r == c", "r != 2")) == :value(0)
  expect at(each("r && c", "0 || c", "r || 0", "!0")) == :value(1)
  expect at(each("r && 0", "0 && c", "0 || 0", "!c")) == :value(0)
}

test "division rounds toward zero, and a right shift rounds down" {
  expect at("-7 / 2") == :value(-3)
  expect at("-7 % 2") == :value(-1)
  expect at("7 % -2") == :value(1)
  expect at("-7 >> 1") == :value(-4)
}

test "overflow wraps" {
  expect at(each("2147483647 + 1", "-0x80000000", "abs(0x80000000)", "3 << 31")) == :value(lowest)
  expect at("0x80000000 / -1") == :value(lowest)
  expect at("0x80000000 % -1") == :value(0)
  expect at("0x80000000 - 1") == :value(2_147_483_647)
  expect at("65537 * 65537") == :value(131_073)
}

test "the first fault is the answer" {
  expect at(each("1 / 0", "1 % 0", "0 * (1 / 0)", "1 / 0 + (1 << 32)")) == :fault(:division_by_zero)
  expect at(each("1 << 32", "1 >> -1", "(1 << 32) / 0", "1 << 32 ? 0 : 0")) == :fault(:bad_shift)
}

test "only a branch that's chosen can have a fault" {
  expect at(each("r ? 1 : 1 / 0", "0 ? 1 << 32 : 1", "r || 1 / 0", "!(0 && 1 / 0)")) == :value(1)
  expect at(each("r ? 1 / 0 : 1", "0 ? 1 : 1 / 0", "0 || 1 / 0", "r && 1 / 0"))
    == :fault(:division_by_zero)
}
