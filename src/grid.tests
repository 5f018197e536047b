import ./formula { Binary, parse }
import ./samples

fn expect_plain_squares(text: Str, size: GridSize) {
  formula = parse(text)
  expect paint(formula, size) == plain.paint(formula, size)
}

test "squares come row by row" {
  expect paint(parse("r * 10 + c + n * 100"), 2)
    == [:value(200), :value(201), :value(210), :value(211)]
  expect paint(parse("r ? 1 << -c : 6 / c"), 2)
    == [:fault(:division_by_zero), :value(6), :value(1), :fault(:bad_shift)]
}

test "an error in an unchosen branch leaves no trace" {
  text = each(
    "c ? c / c : 1",
    "r == c ? 1 : (r - c) / (r - c)",
    "!r || r / r",
    "!(r && r % r)",
    "r + c < 32 ? 1 >> r + c < 2 : 1",
    "n ? 1 : 1 / 0",
  )
  expect paint(parse(text), 20).all(square => square == :value(1))
}

// An operand takes a different path for each way that it can vary.
const operands: List<Text> = [
  "0", "(n - 4)", "(r - 1)", "(c - 1)", "(r - c)", "(2 / r)", "(1 << c - 1)",
]

test "every operator, with every kind of operand" {
  operator = each(Binary.all)
  for left in operands {
    for right in operands {
      symbol = operator.symbol
      text = if operator.is_function() {
        "{symbol}({left}, {right})"
      } else {
        "{left} {symbol} {right}"
      }

      expect_plain_squares(text, 3)
    }
  }
}

test "a choice, with every kind of operand" {
  condition = each(operands)
  for then in operands {
    for otherwise in operands {
      expect_plain_squares("{condition} ? {then} : {otherwise}", 3)
    }
  }
}

test "sizes around the edges of blocks" {
  expect_plain_squares("r * 0x1234567 / (n - 1 - c) + r % 7", each(1, 15, 16, 17, 32, 33, 256))
}

type SmallSize = Int where 1 <= it <= 20

test "generated formulas" (depth: u8, size: SmallSize) {
  expect_plain_squares(samples.any_formula(1 + depth % 6), size)
}

test "one wrong square is counted, wherever it is" {
  size = each(1, 16, 19)
  compiled = program.compile(parse("1"))
  for at in 0..size * size {
    target = List.filled_by(size * size, other => u8(other != at))
    expect count_wrong(compiled, size, target) == 1
  }
}

test "a square is wrong if it has an error, or only its low bits are right" {
  compiled = program.compile(parse(each("0 * (1 / 0)", "0 << 32", "256", "0x80000000")))
  expect count_wrong(compiled, 19, List.filled(19 * 19, u8(0))) == 19 * 19
}

test "an error past the last column isn't counted" {
  expect count_wrong(program.compile(parse("0 / (n - c)")), 19, List.filled(19 * 19, u8(0))) == 0
}
