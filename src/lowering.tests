// These tests run a circuit a square at a time. grid.tests runs it in vectors.
import sim
import ./answers { answer_to }
import ./circuit { GateId }
import ./formula { parse }
import ./plain
import ./built_in { BuiltIn }
import ./region { Region }
import ./samples
import ./square { GridSize, Square }

fn holds(results: [i32], truth: Truth) -> Bool {
  (results[truth.gate()] != 0) != truth.is_flipped()
}

fn results_at(gates: Circuit, row: i32, column: i32, size: i32) -> List<i32> {
  var results = List<i32>()
  for entry in gates.entries {
    results.push(match entry.gate {
      :constant(value) => value
      :size => size
      :row => row
      :column => column
      :arithmetic(operation, a, b) => operation.apply(results[GateId(a)], results[GateId(b)])
      :select(condition, a, b) => results[GateId(if holds(results, condition) { a } else { b })]
      :nowhere | :target(_) | :count(_, _, _) => 0
      :compare(:less, a, b) => i32(results[GateId(a)] < results[GateId(b)])
      :compare(:equal, a, b) => i32(results[GateId(a)] == results[GateId(b)])
      :blend(condition, a, b) => i32(holds(results, if holds(results, condition) { a } else { b }))
    })
  }

  results
}

fn square_from(results: [i32], outcome: Outcome) -> Square {
  if holds(results, outcome.faults.is_present) {
    return :fault(
      if holds(results, outcome.faults.is_bad_shift) { :bad_shift } else { :division_by_zero }
    )
  }

  match outcome.value {
    :number(number) => :value(results[GateId(number)])
    :truth(truth) => :value(i32(holds(results, truth)))
  }
}

// Tries the edges, the middle and the diagonals of the smallest and the largest grid.
pub fn expect_plain_circuit(text: Str, smallest: GridSize, largest: GridSize) {
  answer = parse(text)
  var gates = Circuit.new(Region { smallest, largest })
  outcome = lower(answer, edit gates)[answer.root()]
  for size in [i32(smallest), i32(largest)] {
    coordinates = Set.of([0, min(1, size - 1), size / 2, max(size - 2, 0), size - 1])
    for row in coordinates {
      for column in coordinates {
        expect square_from(results_at(gates, row, column, size), outcome)
          == plain.square_at(answer, row, column, size)
      }
    }
  }
}

test "generated formulas" (depth: u8, a: GridSize, b: GridSize) {
  for _ in 0..10 {
    text = samples.any_formula(1 + depth % 6)
    trace(text)
    expect_plain_circuit(text, min(a, b), max(a, b))
  }
}

test "generated formulas of the kind that's split" (depth: u8, a: GridSize, b: GridSize) {
  for _ in 0..20 {
    text = samples.any_likely_formula(1 + depth % 5)
    trace(text)
    expect_plain_circuit(text, min(a, b), max(a, b))
  }
}

test "a rule that only holds without wrapping isn't used with it" {
  expect_plain_circuit(
    each(
      "2147483647 - r + c < 5",
      "r + c < 0x80000001",
      "r + 0x7ffffe00 < c - 0x7ffffe00 + r * 2",
      "0x80000000 - max(r - 1, c)",
      "!((r << 16) * (c << 16))",
      "(r - c) % 2",
      "(r + 0x7fffff00 + c) % n",
      "(r + c) / (n - 3) + (r + c - 1) % n",
      "abs(0x80000000 + r + c) < 0",
    ),
    1,
    256,
  )
}

test "a chain of choices that's too long to split" {
  links = List.filled_by(10_100, i => "r + c == {i % 500} ? {i % 7} : ").join("")
  expect_plain_circuit("({links}0) == 3", 256, 256)
}

// Counts the numbers that vary by square, of those that the formula's colors are worked out from.
fn numbers_by_square(text: Str) -> Int {
  answer = parse(text)
  var gates = Circuit.new(Region { smallest: 1, largest: 256 })
  outcome = lower(answer, edit gates)[answer.root()]
  number = as_number(edit gates, outcome.value)
  var needed = [gates.compare(:equal, number, one).gate()].map(id => id), found = 0
  while needed.pop() is some(id) {
    match gates.entries[id].gate {
      :blend(a, b, c) => needed.extend([a.gate(), b.gate(), c.gate()])
      :compare(_, a, b) =>
        found += [a, b].count(side => circuit.is_by_square(gates.entry(side).varies))
      else => {}
    }
  }

  found
}

test "most answers leave only truths to vary by square" {
  puzzle = each(BuiltIn.all)
  expect numbers_by_square(answer_to(puzzle)) == Int(puzzle is :sierpinski)
  expect numbers_by_square("r * c * (n - 1 - r) * (n - 1 - c) == 0") == 0
  expect numbers_by_square("(r + c) % (n - 1) == (r * n + c) / 3") == 0
}

test "the first error from the left is the one that's reported" {
  errors = ["1", "1 / r", "1 << c - 1", "(c ? 1 % r : 1 >> -r)"]
  (a, b, c) = (each(errors), each(errors), each(errors))
  for text in ["({a}) + ({b}) - ({c})", "{a} ? {b} : {c}", "{a} && {b} || {c}"] {
    expect_plain_circuit(text, 2, 3)
  }
}

fn outcome_for(text: Str, smallest: GridSize) -> Outcome {
  var gates = Circuit.new(Region { smallest, largest: 256 })
  lower(parse(text), edit gates).last() else panic("a formula has a node")
}

test "what can't happen at these sizes needs no gate" {
  expect outcome_for("n == 3 && r == 1 || n == 16 && c == 2", 17).value == :truth(no)
  expect outcome_for("r < c ? r % 2 : c >> 1 && c / n", 1).faults.is_present == no
  expect outcome_for("c % (n - 1)", 2).faults.is_present == no
  expect outcome_for("c % (n - 1)", 1).faults.is_present != no
}

test "a repeated subexpression is made once, however many gates there are" {
  sum = List.filled_by(300, i => "(r + {i})").join(" * ")
  expect outcome_for("{sum} == {sum}", 1).value == :truth(yes)
}
