import sim
import ./built_in { BuiltIn }
import ./formula { Binary, parse }
import ./samples

fn expect_plain_squares(text: Str, size: GridSize) {
  formula = parse(text)
  expect paint(formula, size) == plain.paint(formula, size)
}

test "squares come row by row" {
  expect paint(parse("r * 10 + c + n * 100"), 2)
    == [:value(200), :value(201), :value(210), :value(211)]
  expect paint(parse("r ? 1 << -c : 6 / c"), 2)
    == [:fault(:division_by_zero), :value(6), :value(1), :fault(:bad_shift)]
}

test "an error in an unchosen branch leaves no trace" {
  text = each(
    "c ? c / c : 1",
    "r == c ? 1 : (r - c) / (r - c)",
    "!r || r / r",
    "!(r && r % r)",
    "r + c < 32 ? 1 >> r + c < 2 : 1",
    "n ? 1 : 1 / 0",
  )
  expect paint(parse(text), 20).all(square => square == :value(1))
}

// An operand takes a different path for each way that it can vary.
const operands: List<Text> = [
  "0", "(n - 4)", "(r - 1)", "(c - 1)", "(r - c)", "(2 / r)", "(1 << c - 1)",
]

test "every operator, with every kind of operand" {
  operator = each(Binary.all)
  for left in operands {
    for right in operands {
      symbol = operator.symbol
      text = if operator.is_function() {
        "{symbol}({left}, {right})"
      } else {
        "{left} {symbol} {right}"
      }

      expect_plain_squares(text, 3)
    }
  }
}

test "a choice, with every kind of operand" {
  condition = each(operands)
  for then in operands {
    for otherwise in operands {
      expect_plain_squares("{condition} ? {then} : {otherwise}", 3)
    }
  }
}

test "sizes around the edges of blocks" {
  expect_plain_squares("r * 0x1234567 / (n - 1 - c) + r % 7", each(1, 15, 16, 17, 32, 33, 256))
}

type SmallSize = Int where 1 <= it <= 20

test "generated formulas" (depth: u8, size: SmallSize) {
  expect_plain_squares(samples.any_formula(1 + depth % 6), size)
}

test "generated formulas of the kind that's split" (depth: u8, size: SmallSize) {
  expect_plain_squares(samples.any_likely_formula(1 + depth % 5), size)
}

fn counts_of(formula: Formula, puzzle: Puzzle, sizes: [GridSize]) -> List<Size> {
  var budget = effort.unlimited
  count_wrong(formula, puzzle, sizes, edit budget) else panic("there's no limit")
}

fn expect_plain_counts(text: Str, puzzle: Puzzle, sizes: [GridSize]) {
  formula = parse(text)
  expect counts_of(formula, puzzle, sizes)
    == sizes.map(size => plain.count_wrong(formula, puzzle, size))
}

test "generated formulas are counted at several sizes at once" (
  built_in: BuiltIn,
  size: SmallSize,
  depth: u8,
) {
  puzzle = Puzzle.built_in(built_in)
  text = if depth % 2 == 0 {
    samples.any_formula(3)
  } else {
    samples.any_likely_formula(1 + depth % 5)
  }

  trace(text)
  expect_plain_counts("{text} {sim.one_of(["", "& 1", "% 3", "> 0"])}", puzzle, [
    size,
    size + 1,
    size + 47,
  ])
}

// Some rewrites only apply when the largest size is small, so these use a real verdict's circuit.
fn any_answer(depth: u8) -> Text {
  text = match depth % 3 {
    0 => samples.any_formula(3)
    1 => samples.any_chain(1)
    else => samples.any_likely_formula(1 + depth / 3 % 4)
  }

  "{text} {sim.one_of(["", "& 1", "% 3", "> 0"])}"
}

test "generated formulas are counted at all of a puzzle's sizes" (built_in: BuiltIn, depth: u8) {
  set_time_limit(120s)
  puzzle = Puzzle.built_in(built_in)
  text = any_answer(depth)
  trace(text)
  (formula, sizes) = (parse(text), puzzle.tested_sizes())
  counts = counts_of(formula, puzzle, sizes)
  for at in [0, Sim.below(sizes.size), sizes.size - 1] {
    expect counts[at] == plain.count_wrong(formula, puzzle, sizes[at])
  }
}

test "counts are added up over tiles, tall or short" {
  text = each("r + c < n", "r * c % n % 2", "(r * c + 1) * ((r ^ c) + (r | c) * (r & c)) / 7 % 2")
  expect_plain_counts(text, :built_in(:scotland), [1, 31, 32, 33, 63, 64, 65, 129, 256])
}

test "a picture that's the same at every size is counted by its shells" {
  text = each(
    "r * c % 7 % 3",
    "r % 5 == 0",
    "c > 40",
    "1",
    "r == 200 && c == 31",
    "r - c & 32 ? 1 : 2 / r",
  )
  expect_plain_counts(text, :built_in(each(:checkers, :tiles)), [1, 2, 16, 17, 32, 33, 90, 201])
}

test "sizes that a long formula names are counted apart from the rest" {
  named = List.filled_by(20, i => "n == {i} && r == {i / 2} ? c % 2 : ").join("")
  expect_plain_counts(
    "{named}r < c",
    :built_in(:checkers),
    each([1, 18, 19], [18, 19, 20], [20, 21, 22]),
  )
}

test "rows that a long formula names are counted apart from the rest" {
  last = each(3, 15, 16, 40, 300)
  named = List.filled_by(12, i => "r == {last - i % 3} && c == {i} ? 1 / (c - 2) : ").join("")
  expect_plain_counts("{named}r + c < n", :built_in(:frame), [1, 16, 17, 33, 50])
  expect_plain_counts("{named}r < c", :built_in(:sierpinski), [1, 16, 17, 33, 50])
}

test "one wrong square is counted, wherever it is" {
  size = each(GridSize(1), 16, 19)
  for at in 0..size * size {
    expect counts_of(parse("(r + c) % 2 ^ (r * n + c == {at})"), :built_in(:checkers), [size])
      == [1]
  }
}

test "a square is wrong if it has an error, or only its low bits are right" {
  spoiler = each("0 * (1 / 0)", "0 << 32", "256", "0x80000000")
  expect counts_of(parse("(r + c) % 2 + ({spoiler})"), :built_in(:checkers), [19]) == [19 * 19]
}

test "an error past the last row or column isn't counted" {
  answer = parse("(r + c) % 2 + 0 / (n - c) + 0 / (n - r)")
  expect counts_of(answer, :built_in(:checkers), [19, 30]) == [0, 0]
}

fn totals_of(
  formula: Formula,
  nudges: [Nudge],
  puzzle: Puzzle,
  sizes: [GridSize],
  batch_work: Size = usual_batch_work,
) -> List<Size> {
  var budget = effort.unlimited
  count_nudged(formula, nudges, puzzle, sizes, edit budget, batch_work)
}

fn expect_retyped_counts(
  text: Str,
  puzzle: Puzzle,
  sizes: [GridSize],
  batch_work: Size = usual_batch_work,
) {
  formula = parse(text)
  nudges = nudging.all(formula)
  totals = totals_of(formula, nudges, puzzle, sizes, batch_work)
  expect totals.size == nudges.size
  for i, total in totals {
    retyped = parse(nudges[i].applied_to(formula))
    expect total == sizes.sum(size => plain.count_wrong(retyped, puzzle, size))
  }
}

test "a nudge is counted as the plain evaluator would count its text" (
  built_in: BuiltIn,
  depth: u8,
) {
  puzzle = Puzzle.built_in(built_in)
  for text in [
    samples.any_chain(depth % 3),
    samples.any_formula(1 + depth % 5),
    samples.any_likely_formula(1 + depth % 4),
  ] {
    trace(text)
    expect_retyped_counts(text, puzzle, [4])
    expect_retyped_counts(text, puzzle, [1, 2, 5])
  }
}

test "nudges are counted at all of a puzzle's sizes as their texts would be" (
  built_in: BuiltIn,
  depth: u8,
) {
  set_time_limit(120s)
  puzzle = Puzzle.built_in(built_in)
  text = "({any_answer(depth)}) {sim.one_of(["==", "<", ">="])} {samples.any_likely_formula(0)}"
  trace(text)
  (formula, sizes) = (parse(text), puzzle.tested_sizes())
  nudges = nudging.all(formula)
  totals = totals_of(formula, nudges, puzzle, sizes)
  for i in [Sim.below(nudges.size), nudges.size - 1] {
    expect totals[i] == counts_of(parse(nudges[i].applied_to(formula)), puzzle, sizes).sum()
  }
}

test "nudges to a long formula are counted over both of its regions" {
  name = each("r", "n")
  named = List.filled_by(14, i => "{name} == {15 - i % 2} && c == {i} || ").join("")
  expect_retyped_counts("{named}r + c < n", :built_in(:frame), [14, 15, 16, 18])
}

test "nudges to a deep nest are counted in several batches" {
  var text = "r"
  for i in 0..60 { text = "(c < {i % 4}) - ({text}) / 2" }
  expect_retyped_counts(text, :built_in(:checkers), [3], batch_work: 4000)
}

test "if the batches run out, the first nudges still get their whole counts" {
  name = each("r", "n")
  named = List.filled_by(14, i => "({name} == {15 - i % 2} && c == {i}) - ").join("")
  formula = parse("{named}(r + c < n)")
  (nudges, sizes): (List<Nudge>, List<GridSize>) = (nudging.all(formula), [14, 15, 16, 18])
  totals = totals_of(formula, nudges, :built_in(:frame), sizes, batch_work: each(0, 30))
  expect max_batches <= totals.size < nudges.size
  expect totals == totals_of(formula, nudges, :built_in(:frame), sizes)[..totals.size]
}

// Each link is given a square's test, and ends by opening a group for the rest.
fn memorized(sizes: [GridSize], link: fn(Text) -> Text) -> Formula {
  var text = "", groups = 0
  for size in sizes {
    for at in 0..size * size {
      text.add(link("n == {size} && r == {at / size} && c == {at % size}"))
      groups += 1
    }
  }

  parse("{text}0{")".repeat(groups)}")
}

test "the batches don't run out for an answer that memorizes squares, even in a nest" {
  set_time_limit(120s)
  joiner = each("? 1 :", "||", "+", "-")
  for sizes in [List<GridSize>.filled(1, 12), List.filled_by(14, i => GridSize(i + 1))] {
    formula = memorized(sizes, is_here => "({is_here}) {joiner} (")
    nudges = nudging.all(formula)
    expect totals_of(formula, nudges, :built_in(:czechia), [12]).size == nudges.size
  }
}

test "nudges that each walk a long chain are counted in several batches" {
  // Each nudge has the chain compared with a new number, which takes memory but adds no gate.
  chain = List.filled_by(500, i => "r == {i % 3} ^ c ? {i % 7} : ").join("")
  number = List.filled_by(500, i => "(n > 2) * {i + 9}").join(" + ")
  formula = parse("({chain}0x7fffffff) == {number}")
  nudges = nudging.all(formula)[1000..]
  var totals = List.filled(nudges.size, Size(0)), budget = effort.unlimited
  added = add_batch(
    formula,
    nudges,
    :built_in(:checkers),
    region.whole_grid(3),
    [3],
    edit totals,
    edit budget,
  )
  expect added is some(count) and count < nudges.size
}

test "if the budget runs out, the nudges that are counted get their whole counts" {
  name = each("r", "n")
  named = List.filled_by(14, i => "({name} == {15 - i % 2} && c == {i}) - ").join("")
  formula = parse("{named}(r + c < n)")
  (nudges, sizes): (List<Nudge>, List<GridSize>) = (nudging.all(formula), [14, 15, 16, 18])
  var whole = effort.unlimited
  all = count_nudged(formula, nudges, :built_in(:frame), sizes, edit whole, 200)
  for tenths in 0..10 {
    var budget = effort.up_to(whole.spent * tenths / 10)
    totals = count_nudged(formula, nudges, :built_in(:frame), sizes, edit budget, 200)
    expect totals.size < all.size and totals == all[..totals.size]
  }
}
