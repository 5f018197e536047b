// Turns a formula into gates.
//
// Whether a node has an error is a truth like any other, and a choice selects among those just as
// it does among values. That's what drops an error in a branch that isn't chosen.
import ./bounds { Operation }
import ./circuit { Circuit, Number, Trace, Truth, no, one, yes, zero }
import ./formula { Binary, Formula, Node, NodeId, Unary }
import ./plain { binary_square, chosen_square, meaning, unary_square }
import ./square { Fault, Square }

// A truth stands for 1 or 0. Most are only used as conditions, and never have to become numbers.
pub type Value = number(Number) | truth(Truth)

// Which error it is means nothing where there isn't one.
pub data Faults { is_present: Truth = no, is_bad_shift: Truth = no }

// A value means nothing where it has an error.
pub data Outcome { value: Value, faults: Faults = Faults {} }

spec fn Value.number_in(self, trace: Trace) -> i32 {
  match self {
    :number(number) => trace.of(number)
    :truth(truth) => i32(trace.holds(truth))
  }
}

spec fn Faults.fault_in(self, trace: Trace) -> Fault? {
  if not trace.holds(@is_present) { return none }
  if trace.holds(@is_bad_shift) { :bad_shift } else { :division_by_zero }
}

// What an outcome stands for at a trace's square.
pub spec fn Outcome.square_in(self, trace: Trace) -> Square {
  if @faults.fault_in(trace) is some(fault) {
    :fault(fault)
  } else {
    :value(@value.number_in(trace))
  }
}

// Returns each node's outcome.
pub fn lower(formula: Formula, edit gates: Circuit) -> List<Outcome> {
  claim result.size == formula.nodes.size
  claim gates.extends(old gates)
  claim every trace: Trace {
    if gates.admits(trace) {
      every id in 0..formula.nodes.size {
        result[id].square_in(trace) == meaning(formula, id, trace.place)
      }
    }
  }

  var outcomes = List<Outcome>()
  outcomes.reserve(formula.nodes.size)
  (row, column, size) = (gates.row(), gates.column(), gates.size())
  for id, node in formula.nodes {
    invariant gates.extends(old gates) and outcomes.size == id
    invariant every trace: Trace {
      if gates.admits(trace) {
        trace.of(row) == trace.place.row
          and trace.of(column) == trace.place.column
          and trace.of(size) == trace.place.size
      }
    }

    invariant every trace: Trace {
      if gates.admits(trace) {
        every done in 0..id {
          outcomes[done].square_in(trace) == meaning(formula, done, trace.place)
        }
      }
    }

    outcomes.push(match node {
      :number(value) => Outcome { value: constant(edit gates, value) }
      :row => Outcome { value: :number(row) }
      :column => Outcome { value: :number(column) }
      :size => Outcome { value: :number(size) }
      else => operation(edit gates, node, operand => outcomes[operand])
    })
  }

  outcomes
}

// Lowers a node that has operands.
pub inline fn operation(
  edit gates: Circuit,
  node: Node,
  outcome_of: fn(NodeId) -> Outcome,
) -> Outcome {
  match node {
    :unary(operator, operand) => unary(edit gates, operator, outcome_of(operand))
    :binary(operator, left, right) =>
      binary(edit gates, operator, outcome_of(left), outcome_of(right))
    :choice(condition, then, otherwise) =>
      choice(edit gates, outcome_of(condition), outcome_of(then), outcome_of(otherwise))
    :number(_) | :row | :column | :size => panic("this node has no operands")
  }
}

pub fn constant(edit gates: Circuit, value: i32) -> Value {
  claim gates.extends(old gates)
  claim every trace: Trace {
    if gates.admits(trace) { result.number_in(trace) == value }
  }

  if value is 0 | 1 { :truth(no.flipped(value == 1)) } else { :number(gates.constant(value)) }
}

pub fn as_number(edit gates: Circuit, value: Value) -> Number {
  claim gates.extends(old gates)
  claim every trace: Trace {
    if gates.admits(trace) { trace.of(result) == value.number_in(trace) }
  }

  match value {
    :number(number) => number
    :truth(truth) => gates.select(truth, one, zero)
  }
}

pub fn as_truth(edit gates: Circuit, value: Value) -> Truth {
  claim gates.extends(old gates)
  claim every trace: Trace {
    if gates.admits(trace) { trace.holds(result) == (value.number_in(trace) != 0) }
  }

  match value {
    :number(number) => gates.compare(:equal, number, zero).flipped()
    :truth(truth) => truth
  }
}

fn unary(edit gates: Circuit, operator: Unary, operand: Outcome) -> Outcome {
  claim gates.extends(old gates)
  claim every trace: Trace {
    if gates.admits(trace) {
      result.square_in(trace) == unary_square(operator, operand.square_in(trace))
    }
  }

  if operator is :logical_not {
    return Outcome { ..operand, value: :truth(as_truth(edit gates, operand.value).flipped()) }
  }

  number = as_number(edit gates, operand.value)
  changed = if operator is :absolute {
    gates.arithmetic(:absolute, number, zero)
  } else {
    from = gates.constant(if operator is :invert { -1 } else { 0 })
    gates.arithmetic(:subtract, from, number)
  }

  Outcome { ..operand, value: :number(changed) }
}

pub fn binary(edit gates: Circuit, operator: Binary, left: Outcome, right: Outcome) -> Outcome {
  claim gates.extends(old gates)
  claim every trace: Trace {
    if gates.admits(trace) {
      result.square_in(trace)
        == binary_square(operator, left.square_in(trace), right.square_in(trace))
    }
  }

  if operator is :logical_and | :logical_or {
    second = Outcome { ..right, value: :truth(as_truth(edit gates, right.value)) }
    if operator is :logical_and {
      return choice(edit gates, left, second, Outcome { value: :truth(no) })
    }

    return choice(edit gates, left, Outcome { value: :truth(yes) }, second)
  }

  (a, b) = (as_number(edit gates, left.value), as_number(edit gates, right.value))
  operand_faults = first_of(edit gates, left.faults, right.faults)
  own = own_faults(edit gates, operator, b)
  Outcome {
    value: applied(edit gates, operator, a, b),
    faults: first_of(edit gates, operand_faults, own),
  }
}

fn applied(edit gates: Circuit, operator: Binary, a: Number, b: Number) -> Value {
  claim gates.extends(old gates)
  claim every trace: Trace {
    if gates.admits(trace) {
      if plain.binary(operator, trace.of(a), trace.of(b)) returns value {
        result.number_in(trace) == value
      }
    }
  }

  operation: Operation = match operator {
    :logical_and | :logical_or => panic("these are lowered as choices")
    :equal => return :truth(gates.compare(:equal, a, b))
    :not_equal => return :truth(gates.compare(:equal, a, b).flipped())
    :less => return :truth(gates.compare(:less, a, b))
    :at_least => return :truth(gates.compare(:less, a, b).flipped())
    :greater => return :truth(gates.compare(:less, b, a))
    :at_most => return :truth(gates.compare(:less, b, a).flipped())
    :add => :add
    :subtract => :subtract
    :multiply => :multiply
    :divide => :divide
    :remainder => :remainder
    :shift_left => :shift_left
    :shift_right => :shift_right
    :bit_and => :bit_and
    :bit_or => :bit_or
    :bit_xor => :bit_xor
    :minimum => :minimum
    :maximum => :maximum
  }

  :number(gates.arithmetic(operation, a, b))
}

pub fn choice(
  edit gates: Circuit,
  condition: Outcome,
  then: Outcome,
  otherwise: Outcome,
) -> Outcome {
  claim gates.extends(old gates)
  claim every trace: Trace {
    if gates.admits(trace) {
      result.square_in(trace) == chosen_square(
        condition.square_in(trace),
        then.square_in(trace),
        otherwise.square_in(trace),
      )
    }
  }

  chooser = as_truth(edit gates, condition.value)
  value: Value = if (then.value, otherwise.value) is (:truth(if_so), :truth(if_not)) {
    :truth(gates.blend(chooser, if_so, if_not))
  } else {
    (if_so, if_not) = (as_number(edit gates, then.value), as_number(edit gates, otherwise.value))
    :number(gates.select(chooser, if_so, if_not))
  }

  branch_faults = chosen(edit gates, chooser, then.faults, otherwise.faults)
  Outcome { value, faults: first_of(edit gates, condition.faults, branch_faults) }
}

spec fn fault_for(operator: Binary, right: i32) -> Fault? {
  if operator is :divide | :remainder and right == 0 { return :division_by_zero }
  if operator is :shift_left | :shift_right and right is not 0..=31 { :bad_shift } else { none }
}

// Whether an operator fails depends only on its right operand, whose bounds often rule that out.
fn own_faults(edit gates: Circuit, operator: Binary, right: Number) -> Faults {
  claim gates.extends(old gates)
  claim every trace: Trace {
    if gates.admits(trace) {
      result.fault_in(trace) == fault_for(operator, trace.of(right))
    }
  }

  match operator {
    :divide | :remainder => Faults { is_present: gates.compare(:equal, right, zero) }
    :shift_left | :shift_right => {
      largest = gates.constant(31)
      (is_low, is_high) = (gates.compare(:less, right, zero), gates.compare(:less, largest, right))
      Faults { is_present: gates.either(is_low, is_high), is_bad_shift: yes }
    }
    else => Faults {}
  }
}

inline fn first_of(edit gates: Circuit, earlier: Faults, later: Faults) -> Faults {
  claim gates.extends(old gates)
  claim every trace: Trace {
    if gates.admits(trace) {
      result.fault_in(trace) == (earlier.fault_in(trace) else later.fault_in(trace))
    }
  }

  if earlier.is_present == no {
    later
  } else {
    chosen(edit gates, earlier.is_present, earlier, later)
  }
}

inline fn chosen(edit gates: Circuit, condition: Truth, then: Faults, otherwise: Faults) -> Faults {
  claim gates.extends(old gates)
  claim every trace: Trace {
    if gates.admits(trace) {
      result.fault_in(trace)
        == if trace.holds(condition) { then.fault_in(trace) } else { otherwise.fault_in(trace) }
    }
  }

  if then.is_present == no and otherwise.is_present == no { return Faults {} }
  if_so = if then.is_present == no { otherwise.is_bad_shift } else { then.is_bad_shift }
  if_not = if otherwise.is_present == no { if_so } else { otherwise.is_bad_shift }
  Faults {
    is_present: gates.blend(condition, then.is_present, otherwise.is_present),
    is_bad_shift: gates.blend(condition, if_so, if_not),
  }
}
