// What a circuit's gates mean, which is what the claims about circuits are stated in.
//
// A *trace* is a square, and a number for each gate. A circuit *admits* the trace if those are the
// numbers that its gates give there. Adding a gate only narrows what's admitted, so whatever has
// been proved of the earlier gates stays true.
part of circuit

// The color is the target's. A truth's gate gives 1 or 0.
pub spec data Trace { place: Place, color: u8, values: List<i32> }

pub spec fn Trace.at(self, id: Int) -> i32 {
  opaque
  @values.get(id) else 0
}

pub spec fn Trace.of(self, number: Number) -> i32 { @at(GateId(number)) }

pub spec fn Trace.holds(self, truth: Truth) -> Bool {
  (@at(truth.gate()) != 0) != truth.is_flipped()
}

pub spec fn Trace.passes(self, test: Test, a: Number, b: Number) -> Bool {
  if test is :less { @of(a) < @of(b) } else { @of(a) == @of(b) }
}

pub spec fn Trace.blended(self, condition: Truth, then: Truth, otherwise: Truth) -> Bool {
  if @holds(condition) { @holds(then) } else { @holds(otherwise) }
}

pub spec fn Trace.selected(self, condition: Truth, then: Number, otherwise: Number) -> i32 {
  if @holds(condition) { @of(then) } else { @of(otherwise) }
}

pub spec fn Trace.has_plane(self, plane: Plane) -> Bool {
  if plane is :low { @color % 2 == 1 } else { @color / 2 % 2 == 1 }
}

// What a gate gives, if its operands give what the trace says.
pub spec fn Trace.output(self, gate: Gate) -> i32 {
  match gate {
    :constant(value) => value
    :size => @place.size
    :row => @place.row
    :column => @place.column
    :arithmetic(operation, a, b) => result_of(operation, @of(a), @of(b))
    :select(condition, then, otherwise) => @selected(condition, then, otherwise)
    :nowhere => 0
    :compare(test, a, b) => i32(@passes(test, a, b))
    :blend(condition, then, otherwise) | :count(condition, then, otherwise) =>
      i32(@blended(condition, then, otherwise))
    :target(plane) => i32(@has_plane(plane))
  }
}

pub spec fn Circuit.admits(self, trace: Trace) -> Bool { is_run_of(@entries, @region, trace) }

spec fn is_run_of(entries: [Entry], region: Region, trace: Trace) -> Bool {
  opaque
  region.has(trace.place)
    and every id in 0..entries.size { trace.at(id) == trace.output(entries[id].gate) }
}

pub spec fn Circuit.extends(self, earlier: Circuit) -> Bool {
  @region == earlier.region and @entries.size >= earlier.entries.size and every trace: Trace {
    if @admits(trace) { earlier.admits(trace) }
  }
}

// A division by zero may give any number, since lowering.stet makes its square an error.
pub spec fn Circuit.computes(
  self,
  number: Number,
  operation: Operation,
  a: Number,
  b: Number,
) -> Bool {
  every trace: Trace {
    if @admits(trace) and (trace.of(b) != 0 or operation is not :divide | :remainder) {
      trace.of(number) == result_of(operation, trace.of(a), trace.of(b))
    }
  }
}

pub spec fn Circuit.decides(self, truth: Truth, test: Test, a: Number, b: Number) -> Bool {
  every trace: Trace {
    if @admits(trace) { trace.holds(truth) == trace.passes(test, a, b) }
  }
}

pub spec fn Circuit.blends(
  self,
  truth: Truth,
  condition: Truth,
  then: Truth,
  otherwise: Truth,
) -> Bool {
  every trace: Trace {
    if @admits(trace) {
      trace.holds(truth) == trace.blended(condition, then, otherwise)
    }
  }
}

pub spec fn Circuit.selects(
  self,
  number: Number,
  condition: Truth,
  then: Number,
  otherwise: Number,
) -> Bool {
  every trace: Trace {
    if @admits(trace) {
      trace.of(number) == trace.selected(condition, then, otherwise)
    }
  }
}

spec fn Gate.only_reads_before(self, id: Int) -> Bool {
  match self {
    :arithmetic(_, a, b) | :compare(_, a, b) => GateId(a) < id and GateId(b) < id
    :select(condition, a, b) => condition.gate() < id and GateId(a) < id and GateId(b) < id
    :blend(a, b, c) | :count(a, b, c) => a.gate() < id and b.gate() < id and c.gate() < id
    :constant(_) | :size | :row | :column | :nowhere | :target(_) => true
  }
}

spec fn is_bounded(entries: [Entry], trace: Trace) -> Bool {
  opaque
  every id in 0..entries.size { entries[id].bounds.has(trace.at(id)) }
}
