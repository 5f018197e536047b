// Turns a formula into steps that each fill one line of numbers, with no branches.
//
// Most of a typical formula depends on only the row or only the column. Those steps run once for a
// grid, with a lane for each row or column, and only the rest run again for every row.
//
// Each node gets a line of values and a line of fault codes. The codes are worked out by ordinary
// steps, and a choice selects among them just as it does among values. That's what drops an error
// in a branch that isn't chosen.
import ./formula { Binary, Formula, Node, Unary }
import ./square { Fault }

// A position in a program's steps, which also names the line that the step fills.
pub type Slot = Size

pub type Step =
  | constant(i32)
  | size
  | row_numbers
  | column_numbers
  | spread(Slot)  // Copies the current row's lane of a line to every column.
  | unary(Unary, Slot)
  | binary(Binary, Slot, Slot)
  | select(Slot, Slot, Slot)

// A value means nothing where its fault code isn't 0.
pub data Lines { values: Slot, faults: Slot }

// A step only reads the lines before its own.
pub data Program { steps: List<Step>, once: List<Slot>, each_row: List<Slot>, answer: Lines }

fn fault_code(fault: Fault) -> i32 { i32(Int(fault) + 1) }

pub fn fault_with_code(code: i32) -> Fault { Fault.all[code - 1] }

pub fn compile(formula: Formula) -> Program {
  var builder = Builder.new(), compiled = List<Lines>()
  for node in formula.nodes { compiled.push(builder.add_node(node, compiled)) }
  root = compiled[formula.root()]
  answer = Lines { values: builder.by_column(root.values), faults: builder.by_column(root.faults) }

  var once = List<Slot>(), each_row = List<Slot>()
  for slot, varies in builder.varies {
    if varies is :by_square { each_row.push(slot) } else { once.push(slot) }
  }

  Program { steps: builder.slots.keys(), once, each_row, answer }
}

type Varies = not_at_all | by_row | by_column | by_square

table combine(a: Varies, b: Varies) -> Varies {
  :not_at_all | _           => b
  _           | :not_at_all => a
  :by_row     | :by_row     => :by_row
  :by_column  | :by_column  => :by_column
  _           | _           => :by_square
}

// A step that's asked for twice gets the same slot, so a repeated subexpression is computed once.
type Builder { slots: Map<Step, Slot>, varies: List<Varies> }

// The line of zeros, which is also the fault codes of a node that can't fail.
const zero: Slot = 0

fn Builder.new() -> Builder {
  Builder { slots: Map.of_pairs([(Step.constant(0), zero)]), varies: [:not_at_all] }
}

fn Builder.add_node(edit self, node: Node, compiled: [Lines]) -> Lines {
  match node {
    :number(value) => Lines { values: @constant(value), faults: zero }
    :size => Lines { values: @add(:size, :not_at_all), faults: zero }
    :row => Lines { values: @add(:row_numbers, :by_row), faults: zero }
    :column => Lines { values: @add(:column_numbers, :by_column), faults: zero }
    :unary(operator, operand) => {
      Lines { values, faults } = compiled[operand]
      Lines { values: @add(:unary(operator, values), @varies[values]), faults }
    }
    :binary(operator, left, right) => @add_binary(operator, compiled[left], compiled[right])
    :choice(condition, then, otherwise) =>
      @add_choice(compiled[condition], compiled[then], compiled[otherwise])
  }
}

fn Builder.add_binary(edit self, operator: Binary, left: Lines, right: Lines) -> Lines {
  right_faults = match operator {
    :logical_and => @select(left.values, right.faults, zero)
    :logical_or => @select(left.values, zero, right.faults)
    else => right.faults
  }

  operand_faults = @first_fault(left.faults, right_faults)
  own_faults = @own_faults(operator, right.values)
  faults = @first_fault(operand_faults, own_faults)
  Lines { values: @binary(operator, left.values, right.values), faults }
}

fn Builder.add_choice(edit self, condition: Lines, then: Lines, otherwise: Lines) -> Lines {
  branch_faults = @select(condition.values, then.faults, otherwise.faults)
  faults = @first_fault(condition.faults, branch_faults)
  Lines { values: @select(condition.values, then.values, otherwise.values), faults }
}

// Whether an operator fails depends only on its right operand, which is often a harmless constant.
fn Builder.own_faults(edit self, operator: Binary, right: Slot) -> Slot {
  step = @slots.key_at(right)
  match operator {
    :divide | :remainder => {
      if step is :constant(divisor) and divisor != 0 { return zero }
      code = @constant(fault_code(:division_by_zero))
      @select(right, zero, code)
    }
    :shift_left | :shift_right => {
      if step is :constant(count) and 0 <= count <= 31 { return zero }
      code = @constant(fault_code(:bad_shift))
      high_bits = @constant(-32)
      out_of_range = @binary(:bit_and, right, high_bits)
      @select(out_of_range, code, zero)
    }
    else => zero
  }
}

fn Builder.first_fault(edit self, earlier: Slot, later: Slot) -> Slot {
  if earlier == zero {
    later
  } else if later == zero {
    earlier
  } else {
    @select(earlier, earlier, later)
  }
}

fn Builder.constant(edit self, value: i32) -> Slot { @add(:constant(value), :not_at_all) }

fn Builder.binary(edit self, operator: Binary, left: Slot, right: Slot) -> Slot {
  varies = combine(@varies[left], @varies[right])
  step = Step.binary(operator, @operand(left, varies), @operand(right, varies))
  @add(step, varies)
}

fn Builder.select(edit self, condition: Slot, then: Slot, otherwise: Slot) -> Slot {
  if then == otherwise { return then }
  varies = combine(@varies[condition], combine(@varies[then], @varies[otherwise]))
  step =
    Step.select(@operand(condition, varies), @operand(then, varies), @operand(otherwise, varies))
  @add(step, varies)
}

fn Builder.operand(edit self, slot: Slot, reader: Varies) -> Slot {
  if reader is :by_square { @by_column(slot) } else { slot }
}

// Returns a line with the same numbers, whose lanes are the columns of the current row.
fn Builder.by_column(edit self, slot: Slot) -> Slot {
  if @varies[slot] is :by_row { @add(:spread(slot), :by_square) } else { slot }
}

fn Builder.add(edit self, step: Step, varies: Varies) -> Slot {
  if @slots.get(step) is some(slot) { return slot }
  slot = @varies.size
  @slots[step] = slot
  @varies.push(varies)
  slot
}
