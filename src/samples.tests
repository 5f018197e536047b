// Generates formulas for other modules' tests, and marks them the slow way.
import sim
import ./formula { Binary, Formula }
import ./plain
import ./puzzle { Puzzle }
import ./square { GridSize }

// It favors the numbers that overflow, divide by zero or shift too far.
pub fn any_formula(depth: Int) -> Text {
  if depth == 0 {
    if Sim.below(2) == 0 { return sim.one_of(["r", "c", "n", "(r - c)"]) }
    return sim.one_of(["0", "1", "2", "3", "-1", "31", "32", "65537", "2147483647", "0x80000000"])
  }

  first = any_formula(depth - 1)
  second = any_formula(Sim.below(depth))
  match Sim.below(8) {
    0 => "{sim.one_of(["-", "~", "!", "abs"])}({first})"
    1 => "({second} ? {first} : {any_formula(Sim.below(depth))})"
    2 => "({second} {sim.one_of(["&&", "||", "/", "%"])} {first})"
    else => {
      operator = sim.one_of(Binary.all)
      if operator.is_function() { return "{operator.symbol}({first}, {second})" }
      "({first} {operator.symbol} {second})"
    }
  }
}

pub fn plain_wrong(formula: Formula, puzzle: Puzzle, size: GridSize) -> Int {
  target = puzzle.target(size)
  var wrong = 0
  for at, square in plain.paint(formula, size) {
    if square != :value(i32(target[at])) { wrong += 1 }
  }

  wrong
}
