import ./samples

fn Formula.grouped(self, id: NodeId) -> Text {
  match @nodes[id] {
    :number(value) => "{value}"
    :row => "r"
    :column => "c"
    :size => "n"
    :unary(operator, operand) => "({operator.name} {@grouped(operand)})"
    :binary(operator, left, right) => "({@grouped(left)} {operator.symbol} {@grouped(right)})"
    :choice(condition, then, otherwise) =>
      "({@grouped(condition)} ? {@grouped(then)} : {@grouped(otherwise)})"
  }
}

// Shows how a formula was read, with parentheses around every operation.
fn read(text: Str) -> Text {
  formula = parse(text) catch e { return "{e.offset}: {e.message}" }
  formula.grouped(formula.root())
}

test "precedence" {
  expect read("1||2&&3==4|5^6&7<<8+9*-r")
    == "(1 || (2 && (3 == (4 | (5 ^ (6 & (7 << (8 + (9 * (negate r))))))))))"
  expect read("~r%9-8>>7&6^5|4>=3&&2||1")
    == "((((((((((invert r) % 9) - 8) >> 7) & 6) ^ 5) | 4) >= 3) && 2) || 1)"
  expect read("r & 1 == 0") == "((r & 1) == 0)"
  expect read("n - r - 1") == "((n - r) - 1)"
  expect read("n / 2 * (r + 1)") == "((n / 2) * (r + 1))"
  expect read("!r != --c") == "((logical_not r) != (negate (negate c)))"
}

// The levels that language.txt gives, from the loosest.
const levels: List<Text> = ["||", "&&", "== != < <= > >=", "|", "^", "&", "<< >>", "+ -", "* / %"]

fn level_of(symbol: Str) -> Int {
  levels.find_where(level => level.words().has(symbol)) else panic("every operator has a level")
}

test "every pair of operators groups as language.txt says" {
  symbols = levels.join(" ").words().map(word => Text(word))
  expect symbols.size == Binary.all.count(operator => not operator.is_function())
  for a in symbols {
    expect read("-r {a} !c") == "((negate r) {a} (logical_not c))"
    expect read("r {a} 1 ? c {a} 2 : n {a} 3") == "((r {a} 1) ? (c {a} 2) : (n {a} 3))"
    for b in symbols {
      found = read("r {a} c {b} n")
      if level_of(a) == level_of("==") and level_of(b) == level_of("==") {
        expect found.ends_with("comparisons don't chain: join them with && or add parentheses")
      } else if level_of(a) >= level_of(b) {
        expect found == "((r {a} c) {b} n)"
      } else {
        expect found == "(r {a} (c {b} n))"
      }
    }
  }
}

// Writes a node with only the parentheses that language.txt calls for, where an operator has to be
// at this level or a tighter one. A choice is at level -1.
fn Formula.bare(self, id: NodeId, loosest: Int) -> Text {
  (level, text): (Int, Text) = match @nodes[id] {
    :number(value) if value < 0 => return "0x{u32.wrap(value).hex(8)}"
    :number(_) | :row | :column | :size => return @grouped(id)
    :unary(:absolute, operand) => return "abs({@bare(operand, -1)})"
    :unary(:negate, operand) => return "-{@bare(operand, levels.size)}"
    :unary(:invert, operand) => return "~{@bare(operand, levels.size)}"
    :unary(:logical_not, operand) => return "!{@bare(operand, levels.size)}"
    :binary(function, left, right) if function.is_function() =>
      return "{function.symbol}({@bare(left, -1)},{@bare(right, -1)})"
    :binary(operator, left, right) => {
      own = level_of(operator.symbol)
      first = @bare(left, if own == level_of("==") { own + 1 } else { own })
      (own, "{first}{operator.symbol}{@bare(right, own + 1)}")
    }
    :choice(condition, then, otherwise) =>
      (-1, "{@bare(condition, 0)}?{@bare(then, -1)}:{@bare(otherwise, -1)}")
  }

  if level < loosest { "({text})" } else { text }
}

test "a formula reads the same without its spaces and its needless parentheses" (depth: u8) {
  for text in [samples.any_formula(1 + depth % 6), samples.any_chain(depth % 3)] {
    formula = parse(text)
    expect parse(formula.bare(formula.root(), -1)).nodes == formula.nodes
  }
}

test "choices group to the right" {
  expect read("r ? 1 : c ? 2 : 3") == "(r ? 1 : (c ? 2 : 3))"
  expect read("r ? c ? 1 : 2 : 3") == "(r ? (c ? 1 : 2) : 3)"
  expect read("r || c ? r < 1 : c < 2") == "((r || c) ? (r < 1) : (c < 2))"
}

test "functions" {
  expect read(" max ( abs(r - c),\n\tmin(r ? 1 : 2, n) ) * 2 ")
    == "(((absolute (r - c)) max ((r ? 1 : 2) min n)) * 2)"
}

test "numbers" {
  expect read("010 + 0xfF + 0b101") == "((10 + 255) + 5)"
  expect read("2147483647") == "2147483647"
  expect read("0x80000000") == "-2147483648"
  expect read(each("2147483648", "0x100000000", "9".repeat(30)))
    == "0: this number doesn't fit in a 32-bit integer"
  expect read(each("0x", "0b2", "2r", "1_0")) == "0: write a number like 12, 0xff or 0b101"
}

test "a mistake is reported where it is" {
  expect read("") == "0: expected a number, r, c or n"
  expect read("r ** 2") == "3: expected a number, r, c or n"
  expect read("r + é") == "4: expected a number, r, c or n"
  expect read("r + row") == "4: the only names are r, c, n, abs, min and max"
  expect read("r min c") == "2: expected an operator"
  expect read("r = c") == "2: compare with =="
  expect read("0 < r + 1 < n")
    == "10: comparisons don't chain: join them with && or add parentheses"
  expect read("(r") == "2: expected a )"
  expect read("r)") == "1: this ) has no ( before it"
  expect read(each("r ? (1)", "(r ? 1 )", "min(r?1,2)")) == "7: expected the : that goes with a ?"
  expect read("r : 1") == "2: this : has no ? before it"
  expect read("abs r") == "4: expected ( after abs"
  expect read("min(r)") == "5: min takes two numbers"
  expect read("max(r,c,n)") == "7: a comma only goes between the two numbers of min or max"
}

test "a span takes in parentheses, but not the spaces around it" {
  formula = parse(" (r + 1) * abs(c) ")
  expect formula.spans.map(span => Text(formula.text[span.start..span.end]))
    == ["r", "1", "(r + 1)", "c", "abs(c)", "(r + 1) * abs(c)"]
}

expect parse(" (r + c)\t% 2\n").length() == 7

test "nesting has no limit" {
  expect parse("-(".repeat(50_000) + "r" + ")".repeat(50_000)).nodes.size == 50_001
}

const tokens: List<Text> = [
  "r", "1", "0x", "(", ")", "?", ":", ",", "min(", "abs(", "-", "<", "&&", "=", " ", "é",
]

fn expect_read_or_refused(text: Str) {
  formula = parse(text) catch e {
    expect e.offset <= text.size
    return
  }

  whole = formula.spans[formula.root()]
  expect text[whole.start..whole.end] == text.trim()
}

test "every three tokens are read whole, or refused at a place inside them" {
  for first in tokens {
    for second in tokens {
      for third in tokens { expect_read_or_refused("{first}{second}{third}") }
    }
  }
}

test "a long run of tokens is read whole, or refused at a place inside it" (picks: List<u8>) {
  expect_read_or_refused(picks.map(pick => tokens[pick % tokens.size]).join(""))
}
