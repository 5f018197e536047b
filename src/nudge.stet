// Lists the ways to move one of a formula's comparisons by one, and makes them in the player's
// text.
import ./formula { Binary, Formula, NodeId, Span }

pub type Move = use_symbol(Binary) | add_to_right(i32)

pub data Nudge { comparison: NodeId, move: Move }

// A boundary can move either way. One way only takes a different symbol.
table moves_for(operator: Binary) -> [Move; 2] {
  :less     => [:use_symbol(:at_most), :add_to_right(-1)]
  :at_most  => [:use_symbol(:less), :add_to_right(1)]
  :greater  => [:use_symbol(:at_least), :add_to_right(1)]
  :at_least => [:use_symbol(:greater), :add_to_right(-1)]
  else      => [:add_to_right(-1), :add_to_right(1)]
}

pub fn all(formula: Formula) -> List<Nudge> {
  var nudges = List<Nudge>()
  nudges.reserve(
    2 * formula.nodes.count(node => node is :binary(operator, _, _) and operator.is_comparison())
  )
  for comparison, node in formula.nodes {
    if node is :binary(operator, _, _) and operator.is_comparison() {
      for move in moves_for(operator) {
        nudges.push(Nudge { comparison: NodeId(comparison), move })
      }
    }
  }

  nudges
}

pub fn Nudge.operands(self, formula: Formula) -> (Binary, NodeId, NodeId) {
  :binary(operator, left, right) =
    formula.nodes[@comparison] else panic("a nudge is to a comparison")
  (operator, left, right)
}

// The text that it replaces, which is the comparison's symbol and its right side.
pub fn Nudge.span(self, formula: Formula) -> Span {
  (_, left, right) = @operands(formula)
  Span { start, end } = formula.spans[right]
  Span { start: start - u32(formula.text[formula.spans[left].end..start].trim_start().size), end }
}

pub fn Nudge.applied_to(self, formula: Formula) -> Text {
  (operator, _, right) = @operands(formula)
  Span { start, end } = @span(formula)
  space = formula.text[start..formula.spans[right].start].trim_prefix(operator.symbol)
  replacement = match @move {
    :use_symbol(other) => "{other.symbol}{space}{formula.source(right)}"
    :add_to_right(amount) => "{operator.symbol}{space}{plus(formula, right, amount, space)}"
  }

  "{formula.text[..start]}{replacement}{formula.text[end..]}"
}

// Writes a node plus 1 or -1 as a person would, so that n - 2 becomes n - 1 and not n - 2 + 1.
fn plus(formula: Formula, id: NodeId, amount: Int, space: Str) -> Text {
  if changed_number(formula, id, amount) is some(number) { return "{number}" }
  suffix = "{space}{if amount > 0 { "+" } else { "-" }}{space}1"
  :binary(operator, left, right) = formula.nodes[id] else return "{formula.source(id)}{suffix}"

  // The span of a call or a group starts before its first operand.
  start = formula.spans[id].start
  if start < formula.spans[left].start { return "{formula.source(id)}{suffix}" }
  if operator.precedence < Binary.add.precedence { return "({formula.source(id)}){suffix}" }
  if operator is :add | :subtract
      and changed_number(formula, right, if operator is :add { amount } else { -amount })
        is some(number) {
    if number == 0 { return formula.source(left) }
    return "{formula.text[start..formula.spans[right].start]}{number}"
  }

  "{formula.source(id)}{suffix}"
}

// This is none unless the node is a number, and the new one can be written with digits alone.
fn changed_number(formula: Formula, id: NodeId, amount: Int) -> Int? {
  :number(value) = formula.nodes[id] else return none
  changed = Int(value) + amount
  if 0 <= changed <= i32.max_value() { changed } else { none }
}
