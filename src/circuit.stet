// A circuit of gates with no branches, which each give a number or a truth at every square.
//
// A truth takes one bit for a square, where a number takes 32. And a number that doesn't depend on
// both the row and the column takes just one line for a whole grid. So a circuit is cheap if all
// that varies by square is truths.
//
// A gate that's asked for twice is made once, and one whose result is already known isn't made.
part splitting, tracing, proofs/rewrites

import ./bounds { Bounds, Operation, result_of }
import ./plain { Place }
import ./puzzle { Puzzle }
import ./region { Region }
import ./square { Plane }
import ./stencil

// A position in a circuit's gates. A gate only reads the ones before it.
pub type GateId = u32

// A gate that gives a number.
pub type Number = distinct GateId

// A gate that gives a truth, or the opposite of one, so that "not" needs no gate.
pub data Truth { code: u32 }

fn truth_of(gate: GateId) -> Truth { Truth { code: 2 * gate } }

pub fn Truth.gate(self) -> GateId { @code >> 1 }

pub fn Truth.is_flipped(self) -> Bool { @code & 1 == 1 }

pub fn Truth.flipped(self, if_so: Bool = true) -> Truth {
  claim result.gate() == @gate() and result.is_flipped() == (@is_flipped() != if_so)
  claim every trace: Trace { trace.holds(result) == (trace.holds(self) != if_so) }

  Truth { code: @code ^ u32(if_so) }
}

// Every circuit starts with the gates for these.
pub const no = Truth { code: 0 }
pub const yes = Truth { code: 1 }
pub const zero = Number(1)
pub const one = Number(2)

pub type Test = less | equal

pub type Gate =
  | constant(i32)
  | size
  | row
  | column
  | arithmetic(Operation, Number, Number)
  | select(Truth, Number, Number)  // The truth isn't flipped.
  | nowhere
  | compare(Test, Number, Number)
  | blend(Truth, Truth, Truth)  // Like select, for truths. Only the last may be flipped.
  | target(Plane)               // A bit of the square's color in the circuit's puzzle.
  | count(Truth, Truth, Truth)  // Counts the squares of a grid where this blend is true.

pub inline fn Gate.is_number(self) -> Bool {
  self is :constant(_) | :size | :row | :column | :arithmetic(_, _, _) | :select(_, _, _)
}

pub inline fn Gate.is_truth(self) -> Bool {
  self is :nowhere | :compare(_, _, _) | :blend(_, _, _) | :target(_)
}

// What a gate's result depends on, as a set of these bits.
pub type Varies = u8

pub const by_row: Varies = 1
pub const by_column: Varies = 2
pub const by_square: Varies = by_row | by_column
pub const by_size: Varies = 4

pub fn is_by_square(varies: Varies) -> Bool { varies & by_square == by_square }

// The bounds of a number hold at every square of the region, even one that has an error.
pub data Entry {
  gate: Gate,
  varies: Varies,
  bounds: Bounds = bounds.unbounded,
  makeup: Makeup = Makeup {},
}

pub inline fn Entry.is_sized(self) -> Bool { @varies & by_size != 0 }

// It's only right for the squares in its region.
pub type Circuit {
  pub readonly region: Region,
  pub readonly puzzle: Puzzle?,  // One that only paints a formula has none.
  pub readonly entries: List<Entry>,
  index: List<GateId>,  // A hash table. Gate 0 isn't in it, so 0 marks a gap.
  compared: Map<(Test, Number, Number), Truth> = Map(),  // Only for long chains of choices.
}
  claim @entries.size >= 3 and @entries[0].gate is :nowhere
  claim @entries[1].gate == :constant(0) and @entries[2].gate == :constant(1)
  claim every id in 0..@entries.size { is_well_formed(@entries, @region, @puzzle, id) }
  claim every trace: Trace {
    if is_run_of(@entries, @region, @puzzle, trace) { is_bounded(@entries, trace) }
  }
  claim every key, truth in @compared {
    every trace: Trace {
      if is_run_of(@entries, @region, @puzzle, trace) {
        trace.holds(truth) == trace.passes(key.0, key.1, key.2)
      }
    }
  }
  claim every method { @extends(old self) }

pub fn Circuit.new(region: Region, puzzle: Puzzle? = none) -> Circuit {
  claim result.region == region and identical(result.puzzle, puzzle)

  var circuit = Circuit {
    region,
    puzzle,
    entries: [Entry { gate: :nowhere, varies: 0 }, constant_entry(0), constant_entry(1)],
    index: [],
  }

  circuit.entries.reserve(61)
  circuit.rebuild_index(256)
  circuit
}

// It grows with the work done, even by a comparison that walks a long chain and adds no gate.
pub fn Circuit.footprint(self) -> Int { @entries.size + @compared.size }

pub fn Circuit.entry(self, number: Number) -> read Entry { @entries[GateId(number)] }

pub fn Circuit.bounds(self, number: Number) -> Bounds { @entry(number).bounds }

pub fn Circuit.constant(edit self, value: i32) -> Number {
  claim every trace: Trace {
    if @admits(trace) { trace.of(result) == value }
  }

  Number(@add(constant_entry(value)))
}

fn constant_entry(value: i32) -> Entry {
  makeup = Makeup { kind: :constants }
  Entry { gate: :constant(value), varies: 0, bounds: bounds.exactly(value), makeup }
}

pub fn Circuit.size(edit self) -> Number {
  claim every trace: Trace {
    if @admits(trace) { trace.of(result) == trace.place.size }
  }

  @number(:size, by_grid(@region), between(@region.smallest, @region.largest))
}

pub fn Circuit.row(edit self) -> Number {
  claim every trace: Trace {
    if @admits(trace) { trace.of(result) == trace.place.row }
  }

  @number(:row, by_row, between(@region.top, min(@region.largest, @region.bottom) - 1))
}

pub fn Circuit.column(edit self) -> Number {
  claim every trace: Trace {
    if @admits(trace) { trace.of(result) == trace.place.column }
  }

  @number(:column, by_column, between(0, @region.largest - 1))
}

fn between(low: Int, high: Int) -> Bounds { Bounds { low: i32(low), high: i32(high) } }

pub fn Circuit.arithmetic(edit self, operation: Operation, a: Number, b: Number) -> Number {
  claim @computes(result, operation, a, b)

  if unchanged(operation, a, b) is some(same) { return same }
  if @without_division(operation, a, b) is some(cheaper) { return cheaper }
  within = bounds.of(operation, @bounds(a), @bounds(b))
  proof result_is_bounded(self, operation, a, b)
  varies = @varies(a) | @varies(b)
  if is_by_square(varies)
      and within.only_value() is none
      and @split_arithmetic(operation, a, b) is some(split) {
    return split
  }

  @number(:arithmetic(operation, a, b), varies, within)
}

// Returns an operand, if the operation would leave it as it is.
fn unchanged(operation: Operation, a: Number, b: Number) -> Number? {
  claim if result is some(same) {
    every trace: Trace {
      if trace.of(zero) == 0 and trace.of(one) == 1 {
        trace.of(same) == result_of(operation, trace.of(a), trace.of(b))
      }
    }
  }

  match operation {
    :add | :bit_or | :bit_xor if a == zero => b
    :add | :bit_or | :bit_xor | :subtract | :shift_left | :shift_right if b == zero => a
    :multiply if a == one => b
    :multiply | :divide if b == one => a
    else => none
  }
}

fn Circuit.without_division(edit self, operation: Operation, a: Number, b: Number) -> Number? {
  claim if result is some(number) { @computes(number, operation, a, b) }

  if operation is not :divide | :remainder or @bounds(a).low < 0 { return none }
  divisor = try @bounds(b).only_value()
  if not divisor.is_power_of_two() { return none }
  proof dividing_by_power(divisor)
  if operation is :remainder { return @arithmetic(:bit_and, a, @constant(divisor - 1)) }
  @arithmetic(:shift_right, a, @constant(i32(divisor.trailing_zeros())))
}

pub fn Circuit.select(edit self, condition: Truth, then: Number, otherwise: Number) -> Number {
  claim @selects(result, condition, then, otherwise)

  if condition.is_flipped() { return @select(condition.flipped(), otherwise, then) }
  if condition == no or then == otherwise { return otherwise }
  (if_so, if_not) = (@given(condition, then), @given(condition.flipped(), otherwise))
  if if_so != then or if_not != otherwise { return @select(condition, if_so, if_not) }
  if (then > one or otherwise > one)
      and (@as_truth(then), @as_truth(otherwise)) is (some(first), some(second)) {
    blended = @blend(condition, first, second)
    return @select(blended, one, zero)
  }

  varies = @entries[condition.gate()].varies | @varies(then) | @varies(otherwise)
  @number(:select(condition, then, otherwise), varies, @bounds(then).union(@bounds(otherwise)))
}

// Returns the branch that a number takes where the condition holds, if it chooses by that too.
fn Circuit.given(self, condition: Truth, number: Number) -> Number {
  claim every trace: Trace {
    if @admits(trace) and trace.holds(condition) { trace.of(result) == trace.of(number) }
  }

  :select(chooser, then, otherwise) = @entry(number).gate else return number
  if chooser == condition {
    then
  } else if chooser == condition.flipped() {
    otherwise
  } else {
    number
  }
}

// This is none unless the number is just a truth's 1 or 0.
fn Circuit.as_truth(self, number: Number) -> Truth? {
  claim if result is some(truth) { @selects(number, truth, one, zero) }

  if number <= one { return no.flipped(number == one) }
  :select(condition, then, otherwise) = @entry(number).gate else return none
  if (then, otherwise) == (one, zero) { return condition }
  if (then, otherwise) == (zero, one) { condition.flipped() } else { none }
}

pub fn Circuit.compare(edit self, test: Test, a: Number, b: Number) -> Truth {
  claim @decides(result, test, a, b)

  if a == b { return no.flipped(test is :equal) }
  if settled(test, @bounds(a), @bounds(b)) is some(known) { return known }
  if test is :equal and b == one and @bounds(a).is_within(0, 1) {
    return @compare(:equal, a, zero).flipped()
  }

  if @split_comparison(test, a, b) is some(split) { return split }
  gate = if test is :equal and b < a { Gate.compare(test, b, a) } else { :compare(test, a, b) }
  truth_of(@add(Entry { gate, varies: @varies(a) | @varies(b) }))
}

fn settled(test: Test, a: Bounds, b: Bounds) -> Truth? {
  match test {
    :less if a.high < b.low => yes
    :less if a.low >= b.high => no
    :equal if a.high < b.low or a.low > b.high => no
    else => none
  }
}

pub fn Circuit.blend(edit self, condition: Truth, then: Truth, otherwise: Truth) -> Truth {
  claim @blends(result, condition, then, otherwise)

  if condition.is_flipped() { return @blend(condition.flipped(), otherwise, then) }
  if condition == no { return otherwise }

  // A branch that's the condition itself is known wherever it's chosen.
  if_so = if then.gate() == condition.gate() { yes.flipped(then.is_flipped()) } else { then }
  if_not = if otherwise.gate() == condition.gate() {
    no.flipped(otherwise.is_flipped())
  } else {
    otherwise
  }

  if if_so == if_not { return if_so }
  if if_so.gate() == 0 and if_not.gate() == 0 { return condition.flipped(if_not == yes) }
  if @regrouped_blend(condition, if_so, if_not) is some(regrouped) { return regrouped }

  flip = if_so.is_flipped()
  gate = Gate.blend(condition, if_so.flipped(flip), if_not.flipped(flip))
  varies = @entries[condition.gate()].varies | @entries[if_so.gate()].varies
    | @entries[if_not.gate()].varies
  truth_of(@add(Entry { gate, varies })).flipped(flip)
}

pub fn Circuit.both(edit self, a: Truth, b: Truth) -> Truth {
  claim @blends(result, a, b, no)

  @blend(a, b, no)
}

pub fn Circuit.either(edit self, a: Truth, b: Truth) -> Truth {
  claim @blends(result, a, yes, b)

  @blend(a, yes, b)
}

pub fn Circuit.differ(edit self, a: Truth, b: Truth) -> Truth {
  claim @blends(result, a, b.flipped(), b)

  @blend(a, b.flipped(), b)
}

pub fn Circuit.target(edit self, plane: Plane) -> Truth {
  claim every trace: Trace {
    if @admits(trace) { trace.holds(result) == trace.is_lit(plane) }
  }

  puzzle = @puzzle else panic("only a circuit for a puzzle has a target")
  varies = stencil.varies(puzzle, plane) & (by_square | by_grid(@region))
  truth_of(@add(Entry { gate: :target(plane), varies }))
}

// If it's flipped, the gate counts all of the other squares.
pub data Count { gate: GateId, is_flipped: Bool }

// A truth that's only counted is never stored, since the count does its last blend.
pub fn Circuit.count(edit self, truth: Truth) -> Count {
  claim @entries.get(result.gate)?.gate is some(:count(_, _, _))
  claim every trace: Trace {
    if @admits(trace) {
      ((trace.at(result.gate) != 0) != result.is_flipped) == trace.holds(truth)
    }
  }

  (gate, is_flipped): (Gate, Bool) = match @entries[truth.gate()].gate {
    :blend(condition, then, otherwise) => (:count(condition, then, otherwise), truth.is_flipped())
    else => (:count(truth_of(truth.gate()), no, yes), not truth.is_flipped())
  }

  varies = @entries[truth.gate()].varies | by_grid(@region)
  Count { gate: @add(Entry { gate, varies }), is_flipped }
}

fn by_grid(region: Region) -> Varies {
  if region.smallest == region.largest { 0 } else { by_size }
}

fn Circuit.varies(self, number: Number) -> Varies { @entry(number).varies }

fn Circuit.number(edit self, gate: Gate, varies: Varies, within: Bounds) -> Number {
  proved require gate.only_reads_before(@entries.size),
    varies == varies_of(@entries, @region, @puzzle, gate)
  proved require every trace: Trace {
    if @admits(trace) { within.has(trace.output(gate)) }
  }

  claim every trace: Trace {
    if @admits(trace) { trace.of(result) == trace.output(gate) }
  }

  if within.only_value() is some(value) { return @constant(value) }
  Number(@add(Entry { gate, varies, bounds: within, makeup: @makeup_of(gate, varies) }))
}

inline fn Circuit.add(edit self, entry: Entry) -> GateId {
  proved require entry.gate.only_reads_before(@entries.size)
  claim @entries.get(result)?.gate == entry.gate
  proved require entry.varies == varies_of(@entries, @region, @puzzle, entry.gate)
  proved require every trace: Trace {
    if @admits(trace) { entry.bounds.has(trace.output(entry.gate)) }
  }

  claim every trace: Trace {
    if @admits(trace) { trace.at(result) == trace.output(entry.gate) }
  }

  at = @place_for(entry.gate)
  if @index[at] != 0 { return @index[at] }
  if not reads_right_kinds(@entries, entry.gate) {
    panic("a gate reads numbers and truths as they are")
  }

  proof varies_within_region(self, entry.gate)
  id = GateId(@entries.size)
  @index[at] = id
  @entries.push(entry)
  if 2 * @entries.size > @index.size { @rebuild_index(4 * @index.size) }
  id
}

pub inline fn reads_right_kinds(entries: [Entry], gate: Gate) -> Bool {
  match gate {
    :arithmetic(_, a, b) | :compare(_, a, b) =>
      entries[GateId(a)].gate.is_number() and entries[GateId(b)].gate.is_number()
    :select(condition, a, b) => entries[condition.gate()].gate.is_truth()
      and not condition.is_flipped()
      and entries[GateId(a)].gate.is_number()
      and entries[GateId(b)].gate.is_number()
    :blend(a, b, c) | :count(a, b, c) => entries[a.gate()].gate.is_truth()
      and entries[b.gate()].gate.is_truth()
      and entries[c.gate()].gate.is_truth()
      and not a.is_flipped()
      and not b.is_flipped()
    :constant(_) | :size | :row | :column | :nowhere | :target(_) => true
  }
}

// Returns where the gate is in the index, or else the gap where it belongs.
inline fn Circuit.place_for(self, gate: Gate) -> Size {
  claim result < @index.size
  claim @index[result] == 0 or @entries.get(@index[result])?.gate == gate

  last = @index.size - 1
  var at = hash(gate) & last
  while @index[at] != 0 and @entries[@index[at]].gate != gate { at = (at + 1) & last }
  at
}

fn Circuit.rebuild_index(edit self, size: Size) {
  @index = List.filled(size, GateId(0))
  for id in 1..@entries.size { @index[@place_for(@entries[id].gate)] = GateId(id) }
}

inline fn hash(gate: Gate) -> Size {
  (a, b, c): (u32, u32, u32) = match gate {
    :constant(value) => (u32.wrap(value), 0, 0)
    :size | :row | :column | :nowhere => (0, 0, 0)
    :arithmetic(operation, left, right) => (u32(Int(operation)), GateId(left), GateId(right))
    :select(condition, then, otherwise) => (condition.code, GateId(then), GateId(otherwise))
    :compare(test, left, right) => (GateId(left), u32(Int(test)), GateId(right))
    :blend(condition, then, otherwise) | :count(condition, then, otherwise) =>
      (then.code, otherwise.code, condition.code)
    :target(plane) => (0, 0, u32(Int(plane)))
  }

  mixed = u64(a) *% 0x9e37_79b9_7f4a_7c15
    +% u64(b) *% 0xc2b2_ae3d_27d4_eb4f
    +% u64(c) *% 0x1656_67b1_9e37_79f9
  Size(mixed >> 32)
}
