// Rewrites numbers that vary by square, so that few of them have to be computed.
//
// A *stripe* is a number that doesn't depend on both the row and the column, and so would paint
// stripes. A sum of stripes can be compared by moving its rows to one side and its columns to the
// other. And an operation on a choice can be done to each branch. So `min(r, c) % 3 == 1` becomes
// `r < c ? r % 3 == 1 : c % 3 == 1`, in which only truths vary by square.
part of circuit

// What a number chooses among, from the cheapest.
pub type Kind = constants | stripes | squares

// Pieces counts the branches. It's also a bound on how deep a rewrite can recurse.
pub data Makeup { kind: Kind = :stripes, pieces: u16 = 1 }

// An operation on two choices has a branch for each pair of theirs, so it's only split up to here.
const max_pieces = 16

// A comparison with a constant adds no branches. This only keeps the recursion within the stack.
const max_chain_pieces = 10_000

fn Circuit.makeup(self, number: Number) -> Makeup { @entry(number).makeup }

fn Circuit.makeup_of(self, gate: Gate, varies: Varies) -> Makeup {
  (:select(_, a, b) | :arithmetic(_, a, b)) = gate else return Makeup {}
  (first, second) = (@makeup(a), @makeup(b))
  kind = if Int(first.kind) > Int(second.kind) { first.kind } else { second.kind }
  pieces = first.pieces.saturating_add(second.pieces)
  match gate {
    :select(_, _, _) if kind is :constants or is_by_square(varies) => Makeup { kind, pieces }
    _ if not is_by_square(varies) => Makeup {}
    :arithmetic(:add, _, _) if @is_stripe(a) and @is_stripe(b) => Makeup {}
    :arithmetic(:minimum | :maximum | :absolute, _, _) if @is_worth_splitting(a, b) => Makeup {
      kind: :stripes,
      pieces: 2 * first.pieces * second.pieces,
    }
    else => Makeup { kind: :squares, pieces }
  }
}

fn Circuit.is_stripe(self, number: Number) -> Bool { not is_by_square(@varies(number)) }

// Whether it's the same at every square of a grid.
fn Circuit.is_uniform(self, number: Number) -> Bool { @varies(number) & by_square == 0 }

fn Circuit.is_worth_splitting(self, a: Number, b: Number) -> Bool {
  (first, second) = (@makeup(a), @makeup(b))
  first.kind is not :squares
    and second.kind is not :squares
    and Int(first.pieces) * second.pieces <= max_pieces
}

// The operands of a sum, a minimum or a maximum. What's uniform goes with the columns.
data Parts { rows: Number?, columns: Number? }

spec fn Trace.joined(self, operation: Operation, a: Number?, b: Number?) -> i32 {
  if (a, b) is (some(first), some(second)) { return result_of(operation, @of(first), @of(second)) }
  @of(a else b else zero)
}

fn Circuit.parts(self, operation: Operation, number: Number) -> Parts? {
  claim if result is some(parts) { parts.rows is not none or parts.columns is not none }
  claim if result is some(parts) {
    every trace: Trace {
      if @admits(trace) and operation is :add | :minimum | :maximum {
        trace.joined(operation, parts.rows, parts.columns) == trace.of(number)
      }
    }
  }

  if @varies(number) & by_row == 0 { return Parts { rows: none, columns: number } }
  if @is_stripe(number) { return Parts { rows: number, columns: none } }
  :arithmetic(joiner, a, b) = @entry(number).gate else return none
  if joiner != operation or not @is_stripe(a) or not @is_stripe(b) { return none }
  if @varies(a) & by_row == 0 {
    Parts { rows: b, columns: a }
  } else {
    Parts { rows: a, columns: b }
  }
}

// Returns a sum's rows and its columns.
fn Circuit.terms(self, number: Number) -> (Number, Number)? {
  claim if result is some((rows, columns)) {
    every trace: Trace {
      if @admits(trace) { trace.of(number) == trace.of(rows) +% trace.of(columns) }
    }
  }

  Parts { rows, columns } = try @parts(:add, number)
  (rows else zero, columns else zero)
}

fn Circuit.split_arithmetic(edit self, operation: Operation, a: Number, b: Number) -> Number? {
  claim if result is some(number) { @computes(number, operation, a, b) }

  if @is_stripe(a) and @is_stripe(b) and operation is :add | :minimum | :maximum { return none }
  if @low_bit(operation, a, b) is some(is_odd) { return @select(is_odd, one, zero) }
  if @regrouped_sum(operation, a, b) is some(sum) { return sum }
  if @regrouped_extreme(operation, a, b) is some(extreme) { return extreme }
  if @divided_sum(operation, a, b) is some(divided) { return divided }
  if not @is_worth_splitting(a, b) { return none }

  (first, second) = if @makeup(a).pieces > 1 or @makeup(b).pieces > 1 {
    (a, b)
  } else if @as_constants(a) is some(constants) {
    (constants, b)
  } else {
    (a, try @as_constants(b))
  }

  (condition, if_so, if_not) = try @branches(first, second)
  then = @arithmetic(operation, if_so.0, if_so.1)
  otherwise = @arithmetic(operation, if_not.0, if_not.1)
  if @makeup(then).kind is :squares or @makeup(otherwise).kind is :squares { return none }
  @select(condition, then, otherwise)
}

// These rules hold even where a sum or a product wraps.
fn Circuit.regrouped_sum(edit self, operation: Operation, a: Number, b: Number) -> Number? {
  claim if result is some(number) { @computes(number, operation, a, b) }

  if operation is :multiply and @is_uniform(a) { return @regrouped_sum(operation, b, a) }
  (a_rows, a_columns) = try @terms(a)
  (b_rows, b_columns) = match operation {
    :add | :subtract => try @terms(b)
    :multiply | :shift_left if @is_uniform(b) => (b, b)
    else => return none
  }

  prove every trace: Trace {
    spreads(operation, trace.of(a_rows), trace.of(a_columns), trace.of(b))
  } by {
    products_spread(operation, trace.of(a_rows), trace.of(a_columns), trace.of(b))
  }

  rows = @arithmetic(operation, a_rows, b_rows)
  columns = @arithmetic(operation, a_columns, b_columns)
  @arithmetic(:add, rows, columns)
}

// Leaves a minimum or a maximum with one operand for the rows, and one for the columns.
fn Circuit.regrouped_extreme(edit self, operation: Operation, a: Number, b: Number) -> Number? {
  claim if result is some(number) { @computes(number, operation, a, b) }

  if operation is :minimum | :maximum {
    (first, second) = (try @parts(operation, a), try @parts(operation, b))
    rows = try @joined(operation, first.rows, second.rows)
    columns = try @joined(operation, first.columns, second.columns)
    return @arithmetic(operation, rows, columns)
  }

  // For example, n - max(r, c) is min(n - r, n - c).
  :arithmetic(extreme, x, y) = @entry(b).gate else return none
  if operation is not :subtract or extreme is not :minimum | :maximum { return none }
  if not @is_uniform(a) or not @is_stripe(x) or not @is_stripe(y) { return none }
  if @may_wrap(:subtract, a, x) or @may_wrap(:subtract, a, y) { return none }
  (less_x, less_y) = (@arithmetic(:subtract, a, x), @arithmetic(:subtract, a, y))
  @arithmetic(if extreme is :minimum { :maximum } else { :minimum }, less_x, less_y)
}

// Divides the rows and the columns of a sum apart. Their remainders add up to less than twice the
// divisor, so all that's left to vary by square is whether they carry.
fn Circuit.divided_sum(edit self, operation: Operation, sum: Number, divisor: Number) -> Number? {
  claim if result is some(number) { @computes(number, operation, sum, divisor) }

  if operation is not :divide | :remainder or not @is_uniform(divisor) { return none }
  (rows, columns) = try @terms(sum)
  if [rows, columns, divisor].any(number => @bounds(number).low < 0) { return none }
  if @may_wrap(:add, rows, columns) { return none }
  prove every trace: Trace {
    if @admits(trace) and trace.of(divisor) != 0 {
      divides_apart(trace.of(rows), trace.of(columns), trace.of(divisor))
    }
  } by {
    sums_divide_apart(trace.of(rows), trace.of(columns), trace.of(divisor))
  }

  (row_rest, column_rest) =
    (@arithmetic(:remainder, rows, divisor), @arithmetic(:remainder, columns, divisor))
  rest = @arithmetic(:add, row_rest, column_rest)
  fits = @compare(:less, rest, divisor)
  if operation is :remainder {
    return @select(fits, rest, @arithmetic(:subtract, rest, divisor))
  }

  whole =
    @arithmetic(:add, @arithmetic(:divide, rows, divisor), @arithmetic(:divide, columns, divisor))
  @select(fits, whole, @arithmetic(:add, whole, one))
}

// A stripe with only this many values is cheap to treat as a choice among them.
const max_values = 4

fn Circuit.as_constants(edit self, stripe: Number) -> Number? {
  claim if result is some(number) {
    every trace: Trace {
      if @admits(trace) { trace.of(number) == trace.of(stripe) }
    }
  }

  Bounds { low, high } = @bounds(stripe)
  if not @is_stripe(stripe) or @is_uniform(stripe) or Int(high) - low >= max_values { return none }
  var choice = @constant(high)
  for value in low..high {
    invariant every trace: Trace {
      if @admits(trace) {
        trace.of(choice) == if low <= trace.of(stripe) < value { trace.of(stripe) } else { high }
      }
    }

    constant = @constant(i32(value))
    choice = @select(@compare(:equal, stripe, constant), constant, choice)
  }

  choice
}

fn Circuit.joined(edit self, operation: Operation, a: Number?, b: Number?) -> Number? {
  claim (result is none) == (a is none and b is none)
  claim if result is some(number) and operation is :minimum | :maximum {
    every trace: Trace {
      if @admits(trace) { trace.of(number) == trace.joined(operation, a, b) }
    }
  }

  if (a, b) is (some(first), some(second)) {
    @arithmetic(operation, first, second)
  } else {
    a else b
  }
}

fn Circuit.may_wrap(self, operation: Operation, a: Number, b: Number) -> Bool {
  bounds.without_wrapping(operation, @bounds(a), @bounds(b)) is none
}

// For a & 1, returns whether a is odd, if that follows from whether its operands are.
fn Circuit.low_bit(edit self, operation: Operation, a: Number, b: Number) -> Truth? {
  claim if result is some(truth) {
    every trace: Trace {
      if @admits(trace) {
        i32(trace.holds(truth)) == result_of(operation, trace.of(a), trace.of(b))
      }
    }
  }

  if operation is not :bit_and or b != one { return none }
  :arithmetic(inner, x, y) = @entry(a).gate else return none
  if inner is not :add | :subtract | :bit_xor | :multiply | :bit_and | :bit_or { return none }
  if not @is_worth_splitting(x, y) { return none }

  prove every trace: Trace {
    if @admits(trace) {
      (trace.of(a) & 1 == 1) == gives_odd(inner, trace.of(x) & 1 == 1, trace.of(y) & 1 == 1)
    }
  } by {
    low_bits_decide(inner, trace.of(x), trace.of(y))
  }

  (first, second) = (@is_odd(x), @is_odd(y))
  match inner {
    :multiply | :bit_and => @both(first, second)
    :bit_or => @either(first, second)
    else => @differ(first, second)
  }
}

fn Circuit.is_odd(edit self, number: Number) -> Truth {
  claim every trace: Trace {
    if @admits(trace) { trace.holds(result) == (trace.of(number) & 1 == 1) }
  }

  bit = @arithmetic(:bit_and, number, one)
  @compare(:equal, bit, zero).flipped()
}

// Returns a condition, and what the two numbers are where it holds and where it doesn't.
fn Circuit.branches(
  edit self,
  a: Number,
  b: Number,
) -> (Truth, (Number, Number), (Number, Number))? {
  claim if result is some((condition, if_so, if_not)) {
    @selects(a, condition, if_so.0, if_not.0) and @selects(b, condition, if_so.1, if_not.1)
  }

  if @as_choice(a) is some((condition, then, otherwise)) {
    return (condition, (then, @given(condition, b)), (otherwise, @given(condition.flipped(), b)))
  }

  (condition, then, otherwise) = try @as_choice(b)
  (condition, (a, then), (a, otherwise))
}

fn Circuit.as_choice(edit self, number: Number) -> (Truth, Number, Number)? {
  claim if result is some((condition, then, otherwise)) {
    @selects(number, condition, then, otherwise)
  }

  Entry { gate, makeup, .. } = @entry(number)
  if makeup.pieces == 1 { return none }
  match gate {
    :select(condition, then, otherwise) => (condition, then, otherwise)
    _ if makeup.kind is :squares => none
    :arithmetic(:minimum, a, b) => (@compare(:less, a, b), a, b)
    :arithmetic(:maximum, a, b) => (@compare(:less, a, b), b, a)
    :arithmetic(:absolute, a, _) => (@compare(:less, a, zero), @arithmetic(:subtract, zero, a), a)
    else => none
  }
}

fn Circuit.split_comparison(edit self, test: Test, a: Number, b: Number) -> Truth? {
  claim if result is some(truth) { @decides(truth, test, a, b) }

  if test is :equal and b == zero and @has_zero_factor(a) is some(is_zero) { return is_zero }
  if @varies(a) == 0 or @varies(b) == 0 {
    pieces = max(@makeup(a).pieces, @makeup(b).pieces)
    if pieces > max_chain_pieces { return none }
    if pieces > max_pieces { return @compared_chain(test, a, b) }
    if pieces > 1 { return @compared_branches(test, a, b) }
  }

  if @is_stripe(a) and @is_stripe(b) { return @compared_with_few(test, a, b) }
  if @compared_sums(test, a, b) is some(truth) { return truth }
  if @is_worth_splitting(a, b) { @compared_branches(test, a, b) } else { none }
}

// Compares rows with columns, if one of them has so few values that each can be tried in turn.
fn Circuit.compared_with_few(edit self, test: Test, a: Number, b: Number) -> Truth? {
  claim if result is some(truth) { @decides(truth, test, a, b) }

  if not is_by_square(@varies(a) | @varies(b)) { return none }
  if @as_constants(a) is some(constants) { return @compared_branches(test, constants, b) }
  constants = try @as_constants(b)
  @compared_branches(test, a, constants)
}

// A product that isn't 0 has to reach 2^32 before it can wrap to 0.
fn Circuit.has_zero_factor(edit self, product: Number) -> Truth? {
  claim if result is some(truth) { @decides(truth, :equal, product, zero) }

  :arithmetic(:multiply, a, b) = @entry(product).gate else return none
  if @is_stripe(product) or @makeup(product).pieces > max_pieces { return none }
  if @bounds(a).magnitude() * @bounds(b).magnitude() >= 1 << 32 { return none }
  prove every trace: Trace {
    if @admits(trace) {
      (trace.of(product) == 0) == (trace.of(a) == 0 or trace.of(b) == 0)
    }
  } by {
    zero_needs_a_factor(@bounds(a), @bounds(b), trace.of(a), trace.of(b))
  }

  (first, second) = (@compare(:equal, a, zero), @compare(:equal, b, zero))
  @either(first, second)
}

fn Circuit.compared_branches(edit self, test: Test, a: Number, b: Number) -> Truth? {
  claim if result is some(truth) { @decides(truth, test, a, b) }

  (condition, if_so, if_not) = try @branches(a, b)
  (then, otherwise) = (@compare(test, if_so.0, if_so.1), @compare(test, if_not.0, if_not.1))
  @blend(condition, then, otherwise)
}

// Long chains often share their ends, which shouldn't be walked again for each.
fn Circuit.compared_chain(edit self, test: Test, a: Number, b: Number) -> Truth? {
  claim if result is some(truth) { @decides(truth, test, a, b) }

  if @compared.get((test, a, b)) is some(known) { return known }
  truth = try @compared_branches(test, a, b)
  @compared[(test, a, b)] = truth
  truth
}

// Moves the rows to one side and the columns to the other. Only equality survives a wrap.
fn Circuit.compared_sums(edit self, test: Test, a: Number, b: Number) -> Truth? {
  claim if result is some(truth) { @decides(truth, test, a, b) }

  ((a_rows, a_columns), (b_rows, b_columns)) = (try @terms(a), try @terms(b))
  if test is :less and (@may_wrap(:add, a_rows, a_columns) or @may_wrap(:add, b_rows, b_columns)) {
    return none
  }

  (left, right) = if b_rows == zero {
    ((a_rows, b_rows), (b_columns, a_columns))
  } else {
    ((a_columns, b_columns), (b_rows, a_rows))
  }

  if test is :less
      and (@may_wrap(:subtract, left.0, left.1) or @may_wrap(:subtract, right.0, right.1)) {
    return none
  }

  (first, second) =
    (@arithmetic(:subtract, left.0, left.1), @arithmetic(:subtract, right.0, right.1))
  @compare(test, first, second)
}

// Leaves an && or an || of stripes with one operand for the rows, and one for the columns.
fn Circuit.regrouped_blend(edit self, condition: Truth, then: Truth, otherwise: Truth) -> Truth? {
  claim if result is some(truth) { @blends(truth, condition, then, otherwise) }

  (a, b, is_flipped) = try as_conjunction(condition, then, otherwise)
  if @is_stripe_truth(a) and @is_stripe_truth(b) { return none }
  ((a_rows, a_columns), (b_rows, b_columns)) = (try @conjuncts(a), try @conjuncts(b))
  (rows, columns) = (@both(a_rows, b_rows), @both(a_columns, b_columns))
  @both(rows, columns).flipped(is_flipped)
}

// A blend with a constant branch is a && b, or the opposite of that.
fn as_conjunction(condition: Truth, then: Truth, otherwise: Truth) -> (Truth, Truth, Bool)? {
  claim if result is some((a, b, is_flipped)) {
    every trace: Trace {
      if trace.at(0) == 0 {
        trace.blended(condition, then, otherwise)
          == ((trace.holds(a) and trace.holds(b)) != is_flipped)
      }
    }
  }

  if otherwise.gate() == 0 {
    return (condition, then.flipped(otherwise == yes), otherwise == yes)
  }

  if then.gate() == 0 {
    return (condition.flipped(), otherwise.flipped(then == yes), then == yes)
  }

  none
}

fn Circuit.is_stripe_truth(self, truth: Truth) -> Bool {
  not is_by_square(@entries[truth.gate()].varies)
}

// Returns a truth of the rows and one of the columns, if this holds just where both of those do.
fn Circuit.conjuncts(self, truth: Truth) -> (Truth, Truth)? {
  claim if result is some((rows, columns)) { @blends(truth, rows, columns, no) }

  Entry { gate, varies, .. } = @entries[truth.gate()]
  if varies & by_row == 0 { return (yes, truth) }
  if varies & by_column == 0 { return (truth, yes) }
  :blend(condition, then, otherwise) = gate else return none
  (a, b, is_flipped) = try as_conjunction(condition, then, otherwise)
  if is_flipped != truth.is_flipped() or not @is_stripe_truth(a) or not @is_stripe_truth(b) {
    return none
  }

  if @entries[a.gate()].varies & by_row == 0 { (b, a) } else { (a, b) }
}
