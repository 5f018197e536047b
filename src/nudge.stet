// Lists the ways to move one of a formula's comparisons by one, as edits to the player's own text.
import ./formula { Binary, Formula, NodeId, Span }

// It replaces a comparison's symbol and its right side.
pub data Nudge { span: Span, replacement: Text }

pub fn Nudge.applied_to(self, text: Str) -> Text {
  "{text[..@span.start]}{@replacement}{text[@span.end..]}"
}

type Move = use_symbol(Binary) | add_to_right(Int)

// A boundary can move either way. One way only takes a different symbol.
table moves_for(operator: Binary) -> List<Move> {
  :less                => [:use_symbol(:at_most), :add_to_right(-1)]
  :at_most             => [:use_symbol(:less), :add_to_right(1)]
  :greater             => [:use_symbol(:at_least), :add_to_right(1)]
  :at_least            => [:use_symbol(:greater), :add_to_right(-1)]
  :equal or :not_equal => [:add_to_right(-1), :add_to_right(1)]
  else                 => []
}

pub fn all(formula: Formula) -> List<Nudge> {
  var nudges = List<Nudge>()
  for node in formula.nodes {
    :binary(operator, left, right) = node else continue
    Span { start, end } = formula.spans[right]
    symbol_at = start - formula.text[formula.spans[left].end..start].trim_start().size
    space = formula.text[symbol_at..start].trim_prefix(operator.symbol)
    for move in moves_for(operator) {
      replacement = match move {
        :use_symbol(other) => "{other.symbol}{space}{formula.source(right)}"
        :add_to_right(step) => "{operator.symbol}{space}{plus(formula, right, step, space)}"
      }

      nudges.push(Nudge { span: Span { start: symbol_at, end }, replacement })
    }
  }

  nudges
}

// Writes a node plus 1 or -1 as a person would, so that n - 2 becomes n - 1 and not n - 2 + 1.
fn plus(formula: Formula, id: NodeId, step: Int, space: Str) -> Text {
  if changed_number(formula, id, step) is some(number) { return "{number}" }
  suffix = "{space}{if step > 0 { "+" } else { "-" }}{space}1"
  :binary(operator, left, right) = formula.nodes[id] else return "{formula.source(id)}{suffix}"

  // The span of a call or a group starts before its first operand.
  start = formula.spans[id].start
  if start < formula.spans[left].start { return "{formula.source(id)}{suffix}" }
  if operator.precedence < Binary.add.precedence { return "({formula.source(id)}){suffix}" }
  if operator is :add | :subtract
      and changed_number(formula, right, if operator is :add { step } else { -step })
        is some(number) {
    if number == 0 { return formula.source(left) }
    return "{formula.text[start..formula.spans[right].start]}{number}"
  }

  "{formula.source(id)}{suffix}"
}

// This is none unless the node is a number, and the new one can be written with digits alone.
fn changed_number(formula: Formula, id: NodeId, step: Int) -> Int? {
  :number(value) = formula.nodes[id] else return none
  changed = Int(value) + step
  if 0 <= changed <= i32.max_value() { changed } else { none }
}
