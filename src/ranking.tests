import sim
import ./built_in { BuiltIn }
import ./grid { counts_of }
import ./samples

fn totals_of(
  formula: Formula,
  nudges: [Nudge],
  puzzle: Puzzle,
  sizes: [GridSize],
  batch_work: Size = usual_batch_work,
) -> List<Size> {
  var budget = effort.plenty
  count_nudged(formula, nudges, puzzle, sizes, edit budget, batch_work)
}

fn expect_retyped_counts(
  text: Str,
  puzzle: Puzzle,
  sizes: [GridSize],
  batch_work: Size = usual_batch_work,
) {
  formula = parse(text)
  nudges = nudging.all(formula)
  totals = totals_of(formula, nudges, puzzle, sizes, batch_work)
  expect totals.size == nudges.size
  for i, total in totals {
    retyped = parse(nudges[i].applied_to(formula))
    expect total == sizes.sum(size => plain.count_wrong(retyped, puzzle, size))
  }
}

test "a nudge is counted as the plain evaluator would count its text" (
  built_in: BuiltIn,
  depth: u8,
) {
  puzzle = Puzzle.built_in(built_in)
  for text in [
    samples.any_chain(depth % 3),
    samples.any_formula(1 + depth % 5),
    samples.any_likely_formula(1 + depth % 4),
  ] {
    trace(text)
    expect_retyped_counts(text, puzzle, [4])
    expect_retyped_counts(text, puzzle, [1, 2, 5])
  }
}

test "nudges are counted at all of a puzzle's sizes as their texts would be" (
  built_in: BuiltIn,
  depth: u8,
) {
  set_time_limit(120s)
  puzzle = Puzzle.built_in(built_in)
  text =
    "({samples.any_answer(depth)}) {sim.one_of(["==", "<", ">="])} {samples.any_likely_formula(0)}"
  trace(text)
  (formula, sizes) = (parse(text), puzzle.tested_sizes())
  nudges = nudging.all(formula)
  totals = totals_of(formula, nudges, puzzle, sizes)
  for i in [Sim.below(nudges.size), nudges.size - 1] {
    expect totals[i] == counts_of(parse(nudges[i].applied_to(formula)), puzzle, sizes).sum()
  }
}

test "nudges to a long formula are counted over both of its regions" {
  name = each("r", "n")
  named = List.filled_by(14, i => "{name} == {15 - i % 2} && c == {i} || ").join("")
  expect_retyped_counts("{named}r + c < n", :built_in(:frame), [14, 15, 16, 18])
}

test "nudges to a deep nest are counted in several batches" {
  var text = "r"
  for i in 0..60 { text = "(c < {i % 4}) - ({text}) / 2" }
  expect_retyped_counts(text, :built_in(:checkers), [3], batch_work: 4000)
}

// A formula with many nudges, and sizes that it splits into two regions, by row or by size.
fn in_two_regions() -> (Formula, List<GridSize>) {
  name = each("r", "n")
  named = List.filled_by(14, i => "({name} == {15 - i % 2} && c == {i}) - ").join("")
  (parse("{named}(r + c < n)"), [14, 15, 16, 18])
}

test "if the batches run out, the first nudges still get their whole counts" {
  (formula, sizes) = in_two_regions()
  nudges = nudging.all(formula)
  totals = totals_of(formula, nudges, :built_in(:frame), sizes, batch_work: each(0, 30))
  expect max_batches <= totals.size < nudges.size
  expect totals == totals_of(formula, nudges, :built_in(:frame), sizes)[..totals.size]
}

test "if the budget runs out, the nudges that are counted get their whole counts" {
  (formula, sizes) = in_two_regions()
  nudges = nudging.all(formula)
  var whole = effort.plenty
  all = count_nudged(formula, nudges, :built_in(:frame), sizes, edit whole, 200)
  for tenths in 0..10 {
    var budget = Budget { left: (effort.plenty.left - whole.left) * tenths / 10 }
    totals = count_nudged(formula, nudges, :built_in(:frame), sizes, edit budget, 200)
    expect totals.size < all.size and totals == all[..totals.size]
  }
}

// Each link is given a square's test, and ends by opening a group for the rest.
fn memorized(sizes: [GridSize], link: fn(Text) -> Text) -> Formula {
  var text = "", groups = 0
  for size in sizes {
    for at in 0..size * size {
      text.add(link("n == {size} && r == {at / size} && c == {at % size}"))
      groups += 1
    }
  }

  parse("{text}0{")".repeat(groups)}")
}

test "the batches don't run out for an answer that memorizes squares, even in a nest" {
  set_time_limit(120s)
  joiner = each("? 1 :", "||", "+", "-")
  for sizes in [List<GridSize>.filled(1, 12), List.filled_by(14, i => GridSize(i + 1))] {
    formula = memorized(sizes, is_here => "({is_here}) {joiner} (")
    nudges = nudging.all(formula)
    expect totals_of(formula, nudges, :built_in(:czechia), [12]).size == nudges.size
  }
}

test "nudges that each walk a long chain are counted in several batches" {
  // Each nudge has the chain compared with a new number, which takes memory but adds no gate.
  chain = List.filled_by(500, i => "r == {i % 3} ^ c ? {i % 7} : ").join("")
  number = List.filled_by(500, i => "(n > 2) * {i + 9}").join(" + ")
  formula = parse("({chain}0x7fffffff) == {number}")
  nudges = nudging.all(formula)[1000..]
  var totals = List.filled(nudges.size, Size(0)), budget = effort.plenty
  added = add_batch(
    formula,
    nudges,
    :built_in(:checkers),
    region.whole_grid(3),
    [3],
    edit totals,
    edit budget,
  )
  expect added is some(count) and count < nudges.size
}
