import sim
import ./built_in { BuiltIn }
import ./formula { Binary, parse }
import ./samples

fn expect_plain_squares(text: Str, size: GridSize) {
  formula = parse(text)
  expect paint(formula, size) == plain.paint(formula, size)
}

test "squares come row by row" {
  expect paint(parse("r * 10 + c + n * 100"), 2)
    == [:value(200), :value(201), :value(210), :value(211)]
  expect paint(parse("r ? 1 << -c : 6 / c"), 2)
    == [:fault(:division_by_zero), :value(6), :value(1), :fault(:bad_shift)]
}

test "an error in an unchosen branch leaves no trace" {
  text = each(
    "c ? c / c : 1",
    "r == c ? 1 : (r - c) / (r - c)",
    "!r || r / r",
    "!(r && r % r)",
    "r + c < 32 ? 1 >> r + c < 2 : 1",
    "n ? 1 : 1 / 0",
  )
  expect paint(parse(text), 20).all(square => square == :value(1))
}

// An operand takes a different path for each way that it can vary.
const operands: List<Text> = [
  "0", "(n - 4)", "(r - 1)", "(c - 1)", "(r - c)", "(2 / r)", "(1 << c - 1)",
]

test "every operator, with every kind of operand" {
  operator = each(Binary.all)
  for left in operands {
    for right in operands {
      symbol = operator.symbol
      text = if operator.is_function() {
        "{symbol}({left}, {right})"
      } else {
        "{left} {symbol} {right}"
      }

      expect_plain_squares(text, 3)
    }
  }
}

test "a choice, with every kind of operand" {
  condition = each(operands)
  for then in operands {
    for otherwise in operands {
      expect_plain_squares("{condition} ? {then} : {otherwise}", 3)
    }
  }
}

test "sizes around the edges of blocks" {
  expect_plain_squares("r * 0x1234567 / (n - 1 - c) + r % 7", each(1, 15, 16, 17, 32, 33, 256))
}

type SmallSize = Int where 1 <= it <= 20

test "generated formulas" (depth: u8, size: SmallSize) {
  expect_plain_squares(samples.any_formula(1 + depth % 6), size)
}

test "generated formulas of the kind that's split" (depth: u8, size: SmallSize) {
  expect_plain_squares(samples.any_likely_formula(1 + depth % 5), size)
}

pub fn counts_of(formula: Formula, puzzle: Puzzle, sizes: [GridSize]) -> List<Size> {
  Trial.new(formula, puzzle, copy sizes).count_wrong()
}

fn expect_plain_counts(text: Str, puzzle: Puzzle, sizes: [GridSize]) {
  formula = parse(text)
  expect counts_of(formula, puzzle, sizes)
    == sizes.map(size => plain.count_wrong(formula, puzzle, size))
}

test "generated formulas are counted at several sizes at once" (
  built_in: BuiltIn,
  size: SmallSize,
  depth: u8,
) {
  puzzle = Puzzle.built_in(built_in)
  text = if depth % 2 == 0 {
    samples.any_formula(3)
  } else {
    samples.any_likely_formula(1 + depth % 5)
  }

  trace(text)
  expect_plain_counts("{text} {sim.one_of(["", "& 1", "% 3", "> 0"])}", puzzle, [
    size,
    size + 1,
    size + 47,
  ])
}

// Some rewrites only apply when the largest size is small, so this uses a real verdict's circuit.
test "generated formulas are counted at all of a puzzle's sizes" (built_in: BuiltIn, depth: u8) {
  set_time_limit(120s)
  puzzle = Puzzle.built_in(built_in)
  text = samples.any_answer(depth)
  trace(text)
  (formula, sizes) = (parse(text), puzzle.tested_sizes())
  counts = counts_of(formula, puzzle, sizes)
  for at in [0, Sim.below(sizes.size), sizes.size - 1] {
    expect counts[at] == plain.count_wrong(formula, puzzle, sizes[at])
  }
}

test "counts are added up over tiles, tall or short" {
  text = each("r + c < n", "r * c % n % 2", "(r * c + 1) * ((r ^ c) + (r | c) * (r & c)) / 7 % 2")
  expect_plain_counts(text, :built_in(:scotland), [1, 31, 32, 33, 63, 64, 65, 129, 256])
}

test "a picture that's the same at every size is counted by its shells" {
  text = each(
    "r * c % 7 % 3",
    "r % 5 == 0",
    "c > 40",
    "1",
    "r == 200 && c == 31",
    "r - c & 32 ? 1 : 2 / r",
  )
  expect_plain_counts(text, :built_in(each(:checkers, :tiles)), [1, 2, 16, 17, 32, 33, 90, 201])
}

test "sizes that a long formula names are counted apart from the rest" {
  named = List.filled_by(20, i => "n == {i} && r == {i / 2} ? c % 2 : ").join("")
  expect_plain_counts(
    "{named}r < c",
    :built_in(:checkers),
    each([1, 18, 19], [18, 19, 20], [20, 21, 22]),
  )
}

test "rows that a long formula names are counted apart from the rest" {
  last = each(3, 15, 16, 40, 300)
  named = List.filled_by(12, i => "r == {last - i % 3} && c == {i} ? 1 / (c - 2) : ").join("")
  expect_plain_counts("{named}r + c < n", :built_in(:frame), [1, 16, 17, 33, 50])
  expect_plain_counts("{named}r < c", :built_in(:sierpinski), [1, 16, 17, 33, 50])
}

test "one wrong square is counted, wherever it is" {
  size = each(GridSize(1), 16, 19)
  for at in 0..size * size {
    expect counts_of(parse("(r + c) % 2 ^ (r * n + c == {at})"), :built_in(:checkers), [size])
      == [1]
  }
}

test "a square is wrong if it has an error, or only its low bits are right" {
  spoiler = each("0 * (1 / 0)", "0 << 32", "256", "0x80000000")
  expect counts_of(parse("(r + c) % 2 + ({spoiler})"), :built_in(:checkers), [19]) == [19 * 19]
}

test "an error past the last row or column isn't counted" {
  answer = parse("(r + c) % 2 + 0 / (n - c) + 0 / (n - r)")
  expect counts_of(answer, :built_in(:checkers), [19, 30]) == [0, 0]
}
