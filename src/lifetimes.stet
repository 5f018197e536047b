// What makes a program sound: each step does its gate's work, on results that are still in place.
//
// A program runs in two passes, first the gates that don't depend on the size and then those that
// do. A point in the run is a pass, and the next gate that the pass will come to.
part of program

pub spec fn reads(gate: Gate, id: Int) -> Bool {
  match gate {
    :arithmetic(_, a, b) | :compare(_, a, b) => id == GateId(a) or id == GateId(b)
    :select(condition, a, b) => id == condition.gate() or id == GateId(a) or id == GateId(b)
    :blend(a, b, c) | :count(a, b, c) => id == a.gate() or id == b.gate() or id == c.gate()
    :constant(_) | :size | :row | :column | :nowhere | :target(_) => false
  }
}

pub spec fn is_needed(readers: [GateId], id: Int) -> Bool {
  0 <= id < readers.size and readers[id] != unread
}

// Whether a gate has been run by this point, and its result is still to be read.
pub spec fn is_live(
  entries: [Entry],
  readers: [GateId],
  id: Int,
  is_sized: Bool,
  next: Int,
) -> Bool {
  is_needed(readers, id)
    and id < entries.size
    and if entries[id].is_sized() == is_sized {
      id < next <= readers[id]
    } else {
      is_sized and readers[id] == kept
    }
}

// Whether every gate that's needed, from `first` on, finds its operands live. A count is never
// read, so it's only needed if it's kept.
pub spec fn are_read_in_time(entries: [Entry], readers: [GateId], first: Int) -> Bool {
  require first >= 0

  readers.size == entries.size < kept and every id in first..entries.size {
    if is_needed(readers, id) {
      readers[id] > id
        and (entries[id].gate is not :count(_, _, _) or readers[id] == kept)
        and every operand: GateId {
          if reads(entries[id].gate, operand) {
            is_live(entries, readers, operand, entries[id].is_sized(), id)
          }
        }
    }
  }
}

pub spec fn Placement.entry(self, id: Int) -> Entry {
  @gates.entries.get(id) else Entry { gate: :nowhere, varies: 0 }
}

pub spec fn Placement.shape(self, id: Int) -> Shape { shape_of(@entry(id).varies) }

pub spec fn Placement.start(self, id: Int) -> Int { @places.get(id) else 0 }

pub spec fn Placement.end(self, id: Int) -> Int {
  @start(id) + @layout.lengths()[store_for(@entry(id))]
}

pub spec fn Placement.is_kept(self, id: Int) -> Bool { @last_readers.get(id) == kept }

pub spec fn Placement.is_in_pass(self, id: Int, is_sized: Bool) -> Bool {
  is_needed(@last_readers, id) and @entry(id).is_sized() == is_sized
}

pub spec fn Placement.is_live(self, id: Int, is_sized: Bool, next: Int) -> Bool {
  is_live(@gates.entries, @last_readers, id, is_sized, next)
}

// Whether two results are in different lists, or in parts of one that don't overlap.
pub spec fn Placement.are_apart(self, a: Int, b: Int) -> Bool {
  opaque
  list_for(store_for(@entry(a))) != list_for(store_for(@entry(b)))
    or @end(a) <= @start(b)
    or @end(b) <= @start(a)
}

// The numbers, the truths and the counts have four stores, four and one.
pub spec fn list_for(store: Int) -> Int { store / 4 }

// A step's result may take the very place of one that's read for the last time, and is apart from
// any other.
pub spec fn Placement.is_sound(self) -> Bool {
  opaque
  count = @gates.entries.size
  @places.size == count
    and are_read_in_time(@gates.entries, @last_readers, 0)
    and every id in 0..count {
      every other in 0..count {
        if is_needed(@last_readers, id) and is_needed(@last_readers, other) and other != id {
          @are_apart(id, other)
            or not @is_live(other, @entry(id).is_sized(), id + 1)
              and @start(id) == @start(other)
              and store_for(@entry(id)) == store_for(@entry(other))
        }
      }
    }
}

pub spec fn Shape.is_tall(self) -> Bool { self is :rows | :squares }

pub spec fn Shape.is_wide(self) -> Bool { self is :columns | :squares }

pub spec fn Shape.is_within(self, other: Shape) -> Bool {
  (other.is_tall() or not @is_tall()) and (other.is_wide() or not @is_wide())
}

// The shape of the number that an operand reads, for a step of this shape.
pub spec fn operand_shape(operand: Operand, reader: Shape) -> Shape {
  match operand.walk {
    :along => reader
    :uniform => :uniform
    :rows => :rows
    :columns => :columns
  }
}

pub spec fn Layout.suits(self, operand: Operand, reader: Shape) -> Bool {
  match operand.walk {
    :along => reader is :rows | :columns or reader is :squares and operand.stride == 32 * @words
    :uniform => operand.stride == 0
    :rows => reader is :squares and operand.stride == 1
    :columns => reader is :squares and operand.stride == 0
  }
}

pub spec fn input_shape(input: Input) -> Shape {
  if input.stride == 0 {
    return if input.is_wide { :columns } else { :uniform }
  }

  if input.is_wide { :squares } else { :rows }
}

pub spec fn Layout.suits_input(self, input: Input) -> Bool {
  input.stride == @truth_stride(input_shape(input))
}

pub spec fn Placement.is_operand(self, operand: Operand, number: Number, reader: Shape) -> Bool {
  operand.at == @start(GateId(number))
    and @layout.suits(operand, reader)
    and operand_shape(operand, reader) == @shape(GateId(number))
}

pub spec fn Placement.is_input(self, input: Input, truth: Truth) -> Bool {
  input.at == @start(truth.gate())
    and @layout.suits_input(input)
    and input_shape(input) == @shape(truth.gate())
}

// Whether a step does its gate's work, and leaves the result in that gate's place.
pub spec fn Placement.is_step(self, step: Step) -> Bool {
  opaque
  Step { out, shape, work, gate } = step
  out == @start(gate) and shape == @shape(gate) and match (work, @entry(gate).gate) {
    (:constant(found), :constant(value)) => found == value
    (:size, :size) | (:count_up, :row | :column) | (:nowhere, :nowhere) => true
    (:target(found), :target(plane)) => found == plane
    (:compute(found), :arithmetic(operation, a, b)) => found.operation == operation
      and @is_operand(found.left, a, shape)
      and @is_operand(found.right, b, shape)
      and (not found.is_small or @entry(GateId(a)).bounds.is_within(-max_small, max_small))
    (:select(found), :select(condition, a, b)) => @is_input(found.condition, condition)
      and @is_operand(found.then, a, shape)
      and @is_operand(found.otherwise, b, shape)
    (:compare(found), :compare(test, a, b)) => found.test == test
      and @is_operand(found.left, a, shape)
      and @is_operand(found.right, b, shape)
    (:cross(found), :compare(test, a, b)) => shape is :squares
      and (@is_crossed(found, a, b)
          and found.relation == (if test is :less { :below } else { :equal })
        or @is_crossed(found, b, a)
          and found.relation == (if test is :less { :above } else { :equal }))
    (:blend(found), :blend(a, b, c)) | (:count(found), :count(a, b, c)) => @is_input(
      found.condition, a,
    )
      and @is_input(found.then, b)
      and @is_input(found.otherwise, c)
      and found.is_flipped == c.is_flipped()
    else => false
  }
}

pub spec fn Placement.is_crossed(self, work: Crossing, columns: Number, rows: Number) -> Bool {
  work.columns == @start(GateId(columns))
    and @shape(GateId(columns)) is :columns
    and work.rows == @start(GateId(rows))
    and @shape(GateId(rows)) is :rows
}

// The gate that a pass comes to next, once it has taken this many of its steps.
pub spec fn next_gate(steps: [Step], taken: Int) -> Int {
  if 0 < taken <= steps.size { steps[taken - 1].gate + 1 } else { 0 }
}

// Whether these are the steps for all of a pass's gates before `end`, in order.
pub spec fn Placement.are_steps_before(self, steps: [Step], is_sized: Bool, end: Int) -> Bool {
  next_gate(steps, steps.size) <= end
    and @skips(is_sized, next_gate(steps, steps.size), end)
    and every i in 0..steps.size {
      id = steps[i].gate
      @is_step(steps[i])
        and @is_in_pass(id, is_sized)
        and next_gate(steps, i) <= id
        and @skips(is_sized, next_gate(steps, i), id)
    }
}

pub spec fn Placement.skips(self, is_sized: Bool, start: Int, end: Int) -> Bool {
  every id in start..end { not @is_in_pass(id, is_sized) }
}

pub spec fn Program.is_sound(self) -> Bool {
  gates = @placement.gates
  @region == gates.region
    and identical(@puzzle, gates.puzzle)
    and @placement.is_sound()
    and @placement.are_steps_before(@once, false, gates.entries.size)
    and @placement.are_steps_before(@each_size, true, gates.entries.size)
    and @placement.layout.words * word_size >= gates.region.largest
    and if @only_counts_by_size {
      gates.region.smallest < gates.region.largest and every id in 0..gates.entries.size {
        if @placement.is_in_pass(id, true) { gates.entries[id].gate is :count(_, _, _) }
      }
    }
}
