// These tests are about how much work a program does. grid.tests checks its answers.
import ./formula { parse }
import ./lowering

fn program_for(text: Str) -> Program {
  var gates = Circuit.new(Region { smallest: 1, largest: 256 })
  answer = parse(text)
  value = lowering.lower(answer, edit gates)[answer.root()].value
  truth = lowering.as_truth(edit gates, value)
  compile(gates, [truth.gate()], 256)
}

fn steps_on_squares(steps: [Step]) -> Int {
  steps.count(step => step.work is :compute(_) and step.shape is :squares)
}

test "work on the row alone or the column alone isn't repeated for each square" {
  compiled = program_for(each("c * 3 / n", "r * 3 / 7", "abs(r - n / 2) + abs(c - n / 2) <= n / 2"))
  expect steps_on_squares(compiled.once) + steps_on_squares(compiled.each_size) == 0
}

test "work that doesn't depend on the size isn't repeated for each size" {
  compiled = program_for("(r * c + 1) / n")
  expect steps_on_squares(compiled.once) == 2 and steps_on_squares(compiled.each_size) == 1
}

test "an || of rows and columns takes one blend of squares, however they're mixed" {
  compiled = program_for("r == 0 || c == 0 || r == n - 1 || c == n - 1")
  expect (compiled.once + compiled.each_size).count(step => step.shape is :squares) == 1
}

test "a repeated subexpression is computed once" {
  expect steps_on_squares(program_for("(r ^ c) / (r ^ c)").once) == 2
}

test "a place is used again once its result has been read" {
  compiled = program_for("c{"/r".repeat(1000)}")
  expect compiled.lines
    < 2 * Int(compiled.placement.layout.bands) * compiled.placement.layout.band_lines()
}
