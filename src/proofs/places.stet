// What's true of the readers and of the places while they're being worked out.
part of program

spec fn Operands.has_among_first(self, count: Int, id: Int) -> Bool {
  count > 0 and @ids[0] == id or count > 1 and @ids[1] == id or count > 2 and @ids[2] == id
}

proof fn operands_come_first(gates: Circuit, id: Int) {
  require 0 <= id < gates.entries.size

  spec entries = gates.entries
  claim every operand in 0..entries.size {
    if reads(entries[id].gate, operand) {
      operand < id
        and entries[operand].gate is not :count(_, _, _)
        and (entries[id].is_sized() or not entries[operand].is_sized())
    }
  }
}

pub proof fn operands_vary_less(gates: Circuit, id: Int) {
  require 0 <= id < gates.entries.size

  spec entries = gates.entries
  claim entries[id].gate.only_reads_before(id)
  claim every operand in 0..entries.size {
    if reads(entries[id].gate, operand) {
      shape_of(entries[operand].varies).is_within(shape_of(entries[id].varies))
    }
  }

  prove is_well_formed(entries, gates.region, gates.puzzle, id)
  prove every operand in 0..entries.size {
    if reads(entries[id].gate, operand) {
      entries[operand].varies | entries[id].varies == entries[id].varies
    }
  }
}

pub proof fn shape_has_bits(varies: Varies) {
  claim shape_of(varies).is_tall() == (varies & circuit.by_row != 0)
  claim shape_of(varies).is_wide() == (varies & circuit.by_column != 0)
}

// Whether the only readers so far are those from `first` on.
spec fn has_readers_from(entries: [Entry], readers: [GateId], first: Int) -> Bool {
  readers.size == entries.size and every id in 0..readers.size {
    readers[id] is program.unread | program.kept
      or readers[id] >= first and readers[id] > id and entries[id].gate is not :count(_, _, _)
  }
}

spec fn reader_after(entries: [Entry], readers: [GateId], operand: Int, id: Int) -> Int {
  require 0 <= operand < readers.size, readers.size == entries.size, 0 <= id < entries.size

  if entries[operand].is_sized() != entries[id].is_sized() { return kept }
  if readers[operand] == unread { id } else { readers[operand] }
}

spec fn has_run(entries: [Entry], readers: [GateId], id: Int, is_sized: Bool, next: Int) -> Bool {
  is_needed(readers, id)
    and id < entries.size
    and if entries[id].is_sized() == is_sized { id < next } else { is_sized }
}

// Whether each gate that has run got a place that no other live result had.
spec fn Numbering.is_done_before(
  self,
  entries: [Entry],
  readers: [GateId],
  is_sized: Bool,
  next: Int,
) -> Bool {
  @places.size == entries.size and every id in 0..entries.size {
    if has_run(entries, readers, id, is_sized, next) {
      store = store_for(entries[id])
      @places[id] < @usage.places[store]
        and (@usage.has_sized_work or store == count_store or not entries[id].is_sized())
        and every other in 0..entries.size {
          if other != id and is_live(entries, readers, other, entries[id].is_sized(), id + 1) {
            store_for(entries[other]) != store or @places[other] != @places[id]
          }
        }
    }
  }
}

spec fn Numbering.has_free_places(self) -> Bool {
  every store in 0..store_count {
    every i in 0..@free[store].size {
      @free[store][i] < @usage.places[store]
        and every j in 0..i { @free[store][j] != @free[store][i] }
    }
  }
}

spec fn Numbering.holds_place(self, entries: [Entry], id: Int) -> Bool {
  0 <= id < entries.size
    and id < @places.size
    and not @free[store_for(entries[id])].has(@places[id])
}

spec fn Numbering.is_ready_for(
  self,
  entries: [Entry],
  readers: [GateId],
  is_sized: Bool,
  next: Int,
) -> Bool {
  @is_done_before(entries, readers, is_sized, next)
    and @has_free_places()
    and every id in 0..entries.size {
      if is_live(entries, readers, id, is_sized, next) { @holds_place(entries, id) }
    }
}

spec fn are_laid_out(starts: ByStore, places: ByStore, lengths: ByStore) -> Bool {
  every later in 0..store_count {
    every store in 0..later {
      if list_for(store) == list_for(later) {
        starts[store] + places[store] * lengths[store] <= starts[later]
      }
    }
  }
}

proof fn lower_place_ends_first(number: Int, higher: Int, length: Int) {
  require 0 <= number, length >= 0
  claim 0 <= number * length and if number < higher { number * length + length <= higher * length }
}

proof fn offsets_are_apart(
  placement: Placement,
  numbers: [Offset],
  places: ByStore,
  starts: ByStore,
) {
  spec entries = placement.gates.entries
  spec lengths = placement.layout.lengths()

  require are_laid_out(starts, places, lengths), numbers.size == entries.size
  require every id in 0..entries.size {
    store = store_for(entries[id])
    if is_needed(placement.last_readers, id) {
      numbers[id] < places[store]
        and placement.start(id) == starts[store] + numbers[id] * lengths[store]
    }
  }

  claim every a in 0..entries.size {
    every b in 0..entries.size {
      if is_needed(placement.last_readers, a) and is_needed(placement.last_readers, b) {
        placement.are_apart(a, b)
          or store_for(entries[a]) == store_for(entries[b]) and numbers[a] == numbers[b]
      }
    }
  } by {
    (first, second) = (store_for(entries[a]), store_for(entries[b]))
    lower_place_ends_first(numbers[a], places[first], lengths[first])
    lower_place_ends_first(numbers[b], places[second], lengths[second])
    lower_place_ends_first(numbers[a], numbers[b], lengths[first])
    lower_place_ends_first(numbers[b], numbers[a], lengths[first])
  }
}
