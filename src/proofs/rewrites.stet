// The facts about traces and about 32-bit numbers that the circuit's rewrites rest on.
part of circuit

pub proof fn gate_is_traced(gates: Circuit, trace: Trace, id: Int) {
  require gates.admits(trace), 0 <= id < gates.entries.size

  about is_run_of(gates.entries, gates.region, gates.puzzle, trace), gates.entries[id]
  claim trace.at(id) == trace.output(gates.entries[id].gate)
  claim gates.entries[id].bounds.has(trace.at(id))
}

pub proof fn constants_are_traced(gates: Circuit, trace: Trace) {
  require gates.admits(trace)

  about is_run_of(gates.entries, gates.region, gates.puzzle, trace)
  claim trace.at(0) == 0, trace.of(zero) == 0, trace.of(one) == 1, gates.region.has(trace.place)
  claim identical(trace.puzzle, gates.puzzle)
}

proof fn result_is_bounded(gates: Circuit, operation: Operation, a: Number, b: Number) {
  require GateId(a) < gates.entries.size, GateId(b) < gates.entries.size
  claim every trace: Trace {
    if gates.admits(trace) {
      bounds.of(operation, gates.bounds(a), gates.bounds(b))
        .has(result_of(operation, trace.of(a), trace.of(b)))
    }
  } by {
    bounds.covers(operation, gates.bounds(a), gates.bounds(b), trace.of(a), trace.of(b))
  }
}

proof fn dividing_by_power(divisor: i32) {
  require divisor.is_power_of_two()
  claim every a: i32 {
    if a >= 0 {
      result_of(:remainder, a, divisor) == result_of(:bit_and, a, divisor - 1)
        and result_of(:divide, a, divisor)
          == result_of(:shift_right, a, i32(divisor.trailing_zeros()))
    }
  }
}

spec fn spreads(operation: Operation, x: i32, y: i32, factor: i32) -> Bool {
  if operation is :multiply | :shift_left {
    result_of(operation, x +% y, factor)
      == result_of(operation, x, factor) +% result_of(operation, y, factor)
  }
}

proof fn products_spread(operation: Operation, x: i32, y: i32, factor: i32) {
  claim spreads(operation, x, y, factor)

  prove (x +% y) *% factor == x *% factor +% y *% factor

  count = Int(factor & 31)
  prove (x +% y) <<% count == (x <<% count) +% (y <<% count)
}

spec fn divides_apart(x: i32, y: i32, divisor: i32) -> Bool {
  rest = result_of(:remainder, x, divisor) +% result_of(:remainder, y, divisor)
  whole = result_of(:divide, x, divisor) +% result_of(:divide, y, divisor)
  result_of(:remainder, x +% y, divisor) == (if rest < divisor { rest } else { rest -% divisor })
    and result_of(:divide, x +% y, divisor) == (if rest < divisor { whole } else { whole +% 1 })
}

proof fn sums_divide_apart(x: i32, y: i32, divisor: i32) {
  require x >= 0, y >= 0, divisor > 0, Int(x) + y <= i32.max_value()
  claim divides_apart(x, y, divisor)

  (rest, whole) = (x % divisor + y % divisor, x / divisor + y / divisor)
  if rest < divisor {} else {
    division_is_unique(x + y, divisor, whole + 1, rest - divisor)
  }
}

spec fn gives_odd(operation: Operation, a: Bool, b: Bool) -> Bool {
  match operation {
    :multiply | :bit_and => a and b
    :bit_or => a or b
    else => a != b
  }
}

proof fn low_bits_decide(operation: Operation, x: i32, y: i32) {
  require operation is :add | :subtract | :bit_xor | :multiply | :bit_and | :bit_or
  claim (result_of(operation, x, y) & 1 == 1) == gives_odd(operation, x & 1 == 1, y & 1 == 1)

  prove ((x *% y) & 1 == 1) == (x & 1 == 1 and y & 1 == 1)

  cases operation
}

proof fn zero_needs_a_factor(a: Bounds, b: Bounds, x: i32, y: i32) {
  require a.has(x), b.has(y), a.magnitude() * b.magnitude() < 1 << 32
  claim (result_of(:multiply, x, y) == 0) == (x == 0 or y == 0)
}

proof fn first_gates_are_traced(gates: Circuit, place: Place, count: Int) {
  require 0 <= count <= gates.entries.size

  spec puzzle = gates.puzzle
  spec trace = Trace { puzzle, place, values: values_at(gates.entries, puzzle, place, count) }
  claim every id in 0..count { trace.at(id) == trace.output(gates.entries[id].gate) }

  decreases count

  if count > 0 {
    first_gates_are_traced(gates, place, count - 1)
    before = Trace { puzzle, place, values: values_at(gates.entries, puzzle, place, count - 1) }
    prove every id in 0..count {
      before.output(gates.entries[id].gate) == trace.output(gates.entries[id].gate)
    }
  }
}

proof fn varies_within_region(gates: Circuit, gate: Gate) {
  require gate.only_reads_before(gates.entries.size)

  spec limit = by_square | by_grid(gates.region)
  claim varies_of(gates.entries, gates.region, gates.puzzle, gate) <= limit

  prove every id in 0..gates.entries.size { gates.entries[id].varies <= limit }
}
