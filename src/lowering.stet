// Turns a formula into gates.
//
// Whether a node has an error is a truth like any other, and a choice selects among those just as
// it does among values. That's what drops an error in a branch that isn't chosen.
import ./bounds { Operation }
import ./circuit { Circuit, Number, Truth, no, one, yes, zero }
import ./formula { Binary, Formula, Node, NodeId, Unary }

// A truth stands for 1 or 0. Most are only used as conditions, and never have to become numbers.
pub type Value = number(Number) | truth(Truth)

// Which error it is means nothing where there isn't one.
pub data Faults { is_present: Truth = no, is_bad_shift: Truth = no }

// A value means nothing where it has an error.
pub data Outcome { value: Value, faults: Faults = Faults {} }

// Returns each node's outcome.
pub fn lower(formula: Formula, edit gates: Circuit) -> List<Outcome> {
  var outcomes = List<Outcome>()
  outcomes.reserve(formula.nodes.size)
  (row, column, size) = (gates.row(), gates.column(), gates.size())
  for node in formula.nodes {
    outcomes.push(match node {
      :number(value) => Outcome { value: constant(edit gates, value) }
      :row => Outcome { value: :number(row) }
      :column => Outcome { value: :number(column) }
      :size => Outcome { value: :number(size) }
      else => operation(edit gates, node, operand => outcomes[operand])
    })
  }

  outcomes
}

// Lowers a node that has operands.
pub inline fn operation(
  edit gates: Circuit,
  node: Node,
  outcome_of: fn(NodeId) -> Outcome,
) -> Outcome {
  match node {
    :unary(operator, operand) => unary(edit gates, operator, outcome_of(operand))
    :binary(operator, left, right) =>
      binary(edit gates, operator, outcome_of(left), outcome_of(right))
    :choice(condition, then, otherwise) =>
      choice(edit gates, outcome_of(condition), outcome_of(then), outcome_of(otherwise))
    :number(_) | :row | :column | :size => panic("this node has no operands")
  }
}

pub fn constant(edit gates: Circuit, value: i32) -> Value {
  if value is 0 | 1 { :truth(no.flipped(value == 1)) } else { :number(gates.constant(value)) }
}

pub fn as_number(edit gates: Circuit, value: Value) -> Number {
  match value {
    :number(number) => number
    :truth(truth) => gates.select(truth, one, zero)
  }
}

pub fn as_truth(edit gates: Circuit, value: Value) -> Truth {
  match value {
    :number(number) => gates.compare(:equal, number, zero).flipped()
    :truth(truth) => truth
  }
}

fn unary(edit gates: Circuit, operator: Unary, operand: Outcome) -> Outcome {
  if operator is :logical_not {
    return Outcome { ..operand, value: :truth(as_truth(edit gates, operand.value).flipped()) }
  }

  number = as_number(edit gates, operand.value)
  changed = if operator is :absolute {
    gates.arithmetic(:absolute, number, zero)
  } else {
    from = gates.constant(if operator is :invert { -1 } else { 0 })
    gates.arithmetic(:subtract, from, number)
  }

  Outcome { ..operand, value: :number(changed) }
}

pub fn binary(edit gates: Circuit, operator: Binary, left: Outcome, right: Outcome) -> Outcome {
  if operator is :logical_and | :logical_or {
    second = Outcome { ..right, value: :truth(as_truth(edit gates, right.value)) }
    if operator is :logical_and {
      return choice(edit gates, left, second, Outcome { value: :truth(no) })
    }

    return choice(edit gates, left, Outcome { value: :truth(yes) }, second)
  }

  (a, b) = (as_number(edit gates, left.value), as_number(edit gates, right.value))
  operand_faults = first_of(edit gates, left.faults, right.faults)
  own = own_faults(edit gates, operator, b)
  Outcome {
    value: applied(edit gates, operator, a, b),
    faults: first_of(edit gates, operand_faults, own),
  }
}

fn applied(edit gates: Circuit, operator: Binary, a: Number, b: Number) -> Value {
  operation: Operation = match operator {
    :logical_and | :logical_or => panic("these are lowered as choices")
    :equal => return :truth(gates.compare(:equal, a, b))
    :not_equal => return :truth(gates.compare(:equal, a, b).flipped())
    :less => return :truth(gates.compare(:less, a, b))
    :at_least => return :truth(gates.compare(:less, a, b).flipped())
    :greater => return :truth(gates.compare(:less, b, a))
    :at_most => return :truth(gates.compare(:less, b, a).flipped())
    :add => :add
    :subtract => :subtract
    :multiply => :multiply
    :divide => :divide
    :remainder => :remainder
    :shift_left => :shift_left
    :shift_right => :shift_right
    :bit_and => :bit_and
    :bit_or => :bit_or
    :bit_xor => :bit_xor
    :minimum => :minimum
    :maximum => :maximum
  }

  :number(gates.arithmetic(operation, a, b))
}

pub fn choice(
  edit gates: Circuit,
  condition: Outcome,
  then: Outcome,
  otherwise: Outcome,
) -> Outcome {
  chooser = as_truth(edit gates, condition.value)
  value: Value = if (then.value, otherwise.value) is (:truth(if_so), :truth(if_not)) {
    :truth(gates.blend(chooser, if_so, if_not))
  } else {
    (if_so, if_not) = (as_number(edit gates, then.value), as_number(edit gates, otherwise.value))
    :number(gates.select(chooser, if_so, if_not))
  }

  branch_faults = chosen(edit gates, chooser, then.faults, otherwise.faults)
  Outcome { value, faults: first_of(edit gates, condition.faults, branch_faults) }
}

// Whether an operator fails depends only on its right operand, whose bounds often rule that out.
fn own_faults(edit gates: Circuit, operator: Binary, right: Number) -> Faults {
  match operator {
    :divide | :remainder => Faults { is_present: gates.compare(:equal, right, zero) }
    :shift_left | :shift_right => {
      largest = gates.constant(31)
      (is_low, is_high) = (gates.compare(:less, right, zero), gates.compare(:less, largest, right))
      Faults { is_present: gates.either(is_low, is_high), is_bad_shift: yes }
    }
    else => Faults {}
  }
}

inline fn first_of(edit gates: Circuit, earlier: Faults, later: Faults) -> Faults {
  if earlier.is_present == no {
    later
  } else {
    chosen(edit gates, earlier.is_present, earlier, later)
  }
}

inline fn chosen(edit gates: Circuit, condition: Truth, then: Faults, otherwise: Faults) -> Faults {
  if then.is_present == no and otherwise.is_present == no { return Faults {} }
  if_so = if then.is_present == no { otherwise.is_bad_shift } else { then.is_bad_shift }
  if_not = if otherwise.is_present == no { if_so } else { otherwise.is_bad_shift }
  Faults {
    is_present: gates.blend(condition, then.is_present, otherwise.is_present),
    is_bad_shift: gates.blend(condition, if_so, if_not),
  }
}
