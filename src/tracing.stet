// What a circuit's gates mean, which is what the claims about circuits are stated in.
//
// A *trace* is a square of a puzzle, and a number for each gate. A circuit *admits* the trace if
// those are the numbers that its gates give there. Adding a gate only narrows what's admitted, so
// whatever has been proved of the earlier gates stays true.
part of circuit

// A truth's gate gives 1 or 0.
pub spec data Trace { puzzle: Puzzle?, place: Place, values: List<i32> }

pub spec fn Trace.at(self, id: Int) -> i32 {
  opaque
  @values.get(id) else 0
}

pub spec fn Trace.of(self, number: Number) -> i32 { @at(GateId(number)) }

pub spec fn Trace.holds(self, truth: Truth) -> Bool {
  (@at(truth.gate()) != 0) != truth.is_flipped()
}

pub spec fn Trace.passes(self, test: Test, a: Number, b: Number) -> Bool {
  if test is :less { @of(a) < @of(b) } else { @of(a) == @of(b) }
}

pub spec fn Trace.blended(self, condition: Truth, then: Truth, otherwise: Truth) -> Bool {
  if @holds(condition) { @holds(then) } else { @holds(otherwise) }
}

pub spec fn Trace.selected(self, condition: Truth, then: Number, otherwise: Number) -> i32 {
  if @holds(condition) { @of(then) } else { @of(otherwise) }
}

pub spec fn Trace.is_lit(self, plane: Plane) -> Bool {
  opaque
  puzzle = @puzzle else return false
  Place { row, column, size } = @place
  0 <= row < size <= 256 and 0 <= column < size and stencil.is_lit(puzzle, plane, row, column, size)
}

// What a gate gives, if its operands give what the trace says.
pub spec fn Trace.output(self, gate: Gate) -> i32 {
  match gate {
    :constant(value) => value
    :size => @place.size
    :row => @place.row
    :column => @place.column
    :arithmetic(operation, a, b) => result_of(operation, @of(a), @of(b))
    :select(condition, then, otherwise) => @selected(condition, then, otherwise)
    :nowhere => 0
    :compare(test, a, b) => i32(@passes(test, a, b))
    :blend(condition, then, otherwise) | :count(condition, then, otherwise) =>
      i32(@blended(condition, then, otherwise))
    :target(plane) => i32(@is_lit(plane))
  }
}

pub spec fn Circuit.admits(self, trace: Trace) -> Bool {
  is_run_of(@entries, @region, @puzzle, trace)
}

spec fn is_run_of(entries: [Entry], region: Region, puzzle: Puzzle?, trace: Trace) -> Bool {
  opaque
  identical(trace.puzzle, puzzle)
    and region.has(trace.place)
    and every id in 0..entries.size { trace.at(id) == trace.output(entries[id].gate) }
}

pub spec fn Circuit.extends(self, earlier: Circuit) -> Bool {
  @region == earlier.region
    and identical(@puzzle, earlier.puzzle)
    and @entries.size >= earlier.entries.size
    and every trace: Trace {
      if @admits(trace) { earlier.admits(trace) }
    }
}

// A division by zero may give any number, since lowering.stet makes its square an error.
pub spec fn Circuit.computes(
  self,
  number: Number,
  operation: Operation,
  a: Number,
  b: Number,
) -> Bool {
  every trace: Trace {
    if @admits(trace) and (trace.of(b) != 0 or operation is not :divide | :remainder) {
      trace.of(number) == result_of(operation, trace.of(a), trace.of(b))
    }
  }
}

pub spec fn Circuit.decides(self, truth: Truth, test: Test, a: Number, b: Number) -> Bool {
  every trace: Trace {
    if @admits(trace) { trace.holds(truth) == trace.passes(test, a, b) }
  }
}

pub spec fn Circuit.blends(
  self,
  truth: Truth,
  condition: Truth,
  then: Truth,
  otherwise: Truth,
) -> Bool {
  every trace: Trace {
    if @admits(trace) {
      trace.holds(truth) == trace.blended(condition, then, otherwise)
    }
  }
}

pub spec fn Circuit.selects(
  self,
  number: Number,
  condition: Truth,
  then: Number,
  otherwise: Number,
) -> Bool {
  every trace: Trace {
    if @admits(trace) {
      trace.of(number) == trace.selected(condition, then, otherwise)
    }
  }
}

pub spec fn Gate.only_reads_before(self, id: Int) -> Bool {
  match self {
    :arithmetic(_, a, b) | :compare(_, a, b) => GateId(a) < id and GateId(b) < id
    :select(condition, a, b) => condition.gate() < id and GateId(a) < id and GateId(b) < id
    :blend(a, b, c) | :count(a, b, c) => a.gate() < id and b.gate() < id and c.gate() < id
    :constant(_) | :size | :row | :column | :nowhere | :target(_) => true
  }
}

// What a gate has to be marked as varying by, which decides how often it's run and where it's kept.
pub spec fn varies_of(entries: [Entry], region: Region, puzzle: Puzzle?, gate: Gate) -> Varies {
  require gate.only_reads_before(entries.size)

  match gate {
    :constant(_) | :nowhere => 0
    :size => by_grid(region)
    :row => by_row
    :column => by_column
    :arithmetic(_, a, b) | :compare(_, a, b) =>
      entries[GateId(a)].varies | entries[GateId(b)].varies
    :select(condition, a, b) =>
      entries[condition.gate()].varies | entries[GateId(a)].varies | entries[GateId(b)].varies
    :blend(a, b, c) =>
      entries[a.gate()].varies | entries[b.gate()].varies | entries[c.gate()].varies
    :count(a, b, c) => entries[a.gate()].varies
      | entries[b.gate()].varies
      | entries[c.gate()].varies
      | by_grid(region)
    :target(plane) => if puzzle is some(target) {
      stencil.varies(target, plane) & (by_square | by_grid(region))
    } else {
      0
    }
  }
}

pub spec fn is_well_formed(entries: [Entry], region: Region, puzzle: Puzzle?, id: Int) -> Bool {
  opaque
  entry = entries.get(id) else return false
  entry.gate.only_reads_before(id)
    and reads_right_kinds(entries, entry.gate)
    and entry.varies == varies_of(entries, region, puzzle, entry.gate)
    and entry.varies <= by_square | by_grid(region)
}

// The numbers that a circuit's gates give at a square.
pub spec fn Circuit.trace_at(self, place: Place) -> Trace {
  opaque

  claim result.place == place and identical(result.puzzle, @puzzle)
  claim if @region.has(place) { @admits(result) }

  proof first_gates_are_traced(self, place, @entries.size)

  Trace { puzzle: @puzzle, place, values: values_at(@entries, @puzzle, place, @entries.size) }
}

pub spec fn Circuit.is_true(self, id: Int, row: Int, column: Int, size: Int) -> Bool {
  @trace_at(plain.place_at(row, column, size)).at(id) != 0
}

// How many squares a gate is true at, in some of a grid's rows.
pub spec fn Circuit.count_in(self, id: Int, top: Int, bottom: Int, size: Int) -> Int {
  opaque
  square.count_squares(top, bottom, size, (row, column) => @is_true(id, row, column, size))
}

spec fn values_at(entries: [Entry], puzzle: Puzzle?, place: Place, count: Int) -> [i32] {
  require 0 <= count <= entries.size
  claim result.size == count
  decreases count

  if count == 0 { return [] }
  values = values_at(entries, puzzle, place, count - 1)
  values + [Trace { puzzle, place, values }.output(entries[count - 1].gate)]
}

spec fn is_bounded(entries: [Entry], trace: Trace) -> Bool {
  opaque
  every id in 0..entries.size { entries[id].bounds.has(trace.at(id)) }
}

pub proof fn no_rows_count_nothing(gates: Circuit, id: Int, top: Int, bottom: Int, size: Int) {
  require bottom <= top

  about gates.count_in(id, top, bottom, size)
  claim gates.count_in(id, top, bottom, size) == 0
}
