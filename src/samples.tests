// Generates formulas for other modules' tests.
import sim
import ./formula { Binary }

// It favors the numbers that overflow, divide by zero or shift too far.
pub fn any_formula(depth: Int) -> Text {
  if depth == 0 {
    if Sim.below(2) == 0 { return sim.one_of(["r", "c", "n", "(r - c)"]) }
    return sim.one_of(["0", "1", "2", "3", "-1", "31", "32", "65537", "2147483647", "0x80000000"])
  }

  first = any_formula(depth - 1)
  second = any_formula(Sim.below(depth))
  match Sim.below(8) {
    0 => "{sim.one_of(["-", "~", "!", "abs"])}({first})"
    1 => "({second} ? {first} : {any_formula(Sim.below(depth))})"
    2 => "({second} {sim.one_of(["&&", "||", "/", "%"])} {first})"
    else => {
      operator = sim.one_of(Binary.all)
      if operator.is_function() { return "{operator.symbol}({first}, {second})" }
      "({first} {operator.symbol} {second})"
    }
  }
}

// It favors what students write, which is also what the compiler has special rules for.
pub fn any_likely_formula(depth: Int) -> Text {
  if depth == 0 {
    return sim.one_of([
      "r", "c", "r", "c", "n", "0", "1", "2", "3", "(n - 1 - r)", "(c - n / 2)", "(r + c)",
      "min(r, c)", "max(c, r)", "(r * n)", "(2147483647 - c)", "(r << 23)", "(c << 16)",
    ])
  }

  first = any_likely_formula(depth - 1)
  second = any_likely_formula(Sim.below(depth))
  (left, right) = if Sim.below(2) == 0 { (first, second) } else { (second, first) }
  match Sim.below(8) {
    0 => "{sim.one_of(["-", "~", "!", "abs", "abs"])}({left})"
    1 => "({any_likely_formula(Sim.below(depth))} ? {left} : {right})"
    2 => "{sim.one_of(["min", "max"])}({left}, {right})"
    3 => "({left} {sim.one_of(["% 2", "& 1", "% 3", "/ n", "% (n - 1)", "/ 3", "* 3", "<< 1", "== 0", "> 1"])})"
    4 | 5 => "({left} {sim.one_of(["==", "!=", "<", "<=", ">", ">=", "&&", "||"])} {right})"
    else => "({left} {sim.one_of(["+", "+", "-", "-", "*", "*", "^", "&", "|", "%"])} {right})"
  }
}

// It's a chain like those that memorize squares, though some links have errors or chains inside.
pub fn any_chain(depth: Int) -> Text {
  joiner = sim.one_of(["?", "?", "||", "&&", "+", "*", "|", "^", "&", "-"])
  var text = ""
  for _ in 0..1 + Sim.below(5) {
    text.add("{any_link(depth)} {joiner} ")
    if joiner == "?" { text.add("{any_link(depth)} : ") }
  }

  "({text}{any_link(depth)})"
}

fn any_link(depth: Int) -> Text {
  if depth > 0 and Sim.below(4) == 0 { return any_chain(depth - 1) }
  comparison = "({sim.one_of(["r", "c", "n", "r + c"])} {sim.one_of(["==", "!=", "<", "<=", ">", ">="])} {Sim.below(4)})"
  match Sim.below(10) {
    0 => "(2 / {comparison})"
    1 => "{Sim.below(3)}"
    2 => "({comparison} >> c - 1)"
    3 => "(r == 1 && {comparison})"
    else => comparison
  }
}

// It's any of those three kinds, and often gives only colors.
pub fn any_answer(depth: u8) -> Text {
  text = match depth % 3 {
    0 => any_formula(3)
    1 => any_chain(1)
    else => any_likely_formula(1 + depth / 3 % 4)
  }

  "{text} {sim.one_of(["", "& 1", "% 3", "> 0"])}"
}
