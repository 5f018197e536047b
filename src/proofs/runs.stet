// Why each step finds its operands, and leaves the other results alone.
part of machine

proof fn skipping_changes_nothing(
  pass: Pass,
  start: Int,
  end: Int,
  numbers: [Line],
  truths: [Block],
  counts: [Size],
  before: [Size],
) {
  require start <= end, pass.placement.skips(pass.is_sized, start, end)
  claim if pass.has_live(start, numbers, truths) { pass.has_live(end, numbers, truths) }
  claim if pass.has_counted(0, start, counts, before) { pass.has_counted(0, end, counts, before) }
}

// A slot's length goes by its shape, and by whether it has numbers or truths.
proof fn slot_has_length(pass: Pass, id: Int) {
  spec (placement, gate) = (pass.placement, pass.placement.entry(id).gate)
  spec list = program.list_for(program.store_for(placement.entry(id)))
  claim pass.slot(id).at == placement.start(id)
  claim if gate.is_number() {
    list == 0 and placement.end(id) == pass.slot(id).number_end(placement.layout)
  }

  claim if gate.is_truth() {
    list == 1 and placement.end(id) == pass.slot(id).truth_end(placement.layout)
  }

  claim if gate is :count(_, _, _) { list == 2 and placement.end(id) == placement.start(id) + 1 }
}

spec fn Pass.may_read(self, id: Int, operand: Int) -> Bool {
  (own, other, layout) = (@slot(id), @slot(operand), @placement.layout)
  (gate, source) = (@placement.entry(id).gate, @placement.entry(operand).gate)
  other.shape.is_within(own.shape)
    and (@placement.entry(id).is_sized() or not @placement.entry(operand).is_sized())
    and (not gate.is_number()
      or not source.is_number()
      or other == own
      or other.number_end(layout) <= own.at
      or own.number_end(layout) <= other.at)
    and (not gate.is_truth()
      or not source.is_truth()
      or other == own
      or other.truth_end(layout) <= own.at
      or own.truth_end(layout) <= other.at)
}

proof fn operand_is_ready(
  pass: Pass,
  step: Step,
  operand: GateId,
  numbers: [Line],
  truths: [Block],
) {
  require pass.placement.is_sound(), pass.is_ready_for(step, numbers, truths)
  claim if program.reads(pass.placement.entry(step.gate).gate, operand) {
    pass.may_read(step.gate, operand) and pass.has_result(operand, numbers, truths)
  }

  program.operands_vary_less(pass.gates(), step.gate)
  slot_has_length(pass, step.gate)
  slot_has_length(pass, operand)
  if program.reads(pass.placement.entry(step.gate).gate, operand) {
    prove pass.placement.is_live(operand, pass.is_sized, step.gate)
  }
}

spec fn Pass.can_read_number(self, id: Int, number: circuit.Number, numbers: [Line]) -> Bool {
  @may_read(id, GateId(number))
    and @placement.entry(GateId(number)).gate.is_number()
    and @has_numbers(GateId(number), numbers)
}

spec fn Pass.can_read_truth(self, id: Int, truth: circuit.Truth, truths: [Block]) -> Bool {
  @may_read(id, truth.gate())
    and @placement.entry(truth.gate()).gate.is_truth()
    and @has_truths(truth.gate(), truths)
}

proof fn operands_are_ready(
  pass: Pass,
  extent: Extent,
  step: Step,
  numbers: [Line],
  truths: [Block],
) {
  spec (id, gate) = (step.gate, pass.placement.entry(step.gate).gate)

  require pass.is_run_by(extent, pass.tile.top), pass.is_ready_for(step, numbers, truths)

  claim extent.fits() and pass.slot(id) == Slot { at: step.out, shape: step.shape }
  claim if gate.is_number() {
    pass.placement.end(id) == pass.slot(id).number_end(extent.layout)
  }

  claim if gate.is_truth() {
    pass.placement.end(id) == pass.slot(id).truth_end(extent.layout)
  }

  claim every trace: Trace {
    if pass.covers(trace, id) {
      extent.has(pass.spot(trace)) and trace.at(id) == trace.output(gate)
    }
  } by {
    circuit.gate_is_traced(pass.gates(), trace, id)
  }

  claim match gate {
    :constant(_) | :nowhere => step.shape is :uniform
    :size => step.shape is :uniform and every trace: Trace {
      if pass.covers(trace, id) { trace.place.size == pass.tile.size }
    }
    :row => step.shape is :rows
    :column => step.shape is :columns
    :arithmetic(_, a, b) | :compare(_, a, b) =>
      pass.can_read_number(id, a, numbers) and pass.can_read_number(id, b, numbers)
    :select(condition, a, b) => pass.can_read_truth(id, condition, truths)
      and not condition.is_flipped()
      and pass.can_read_number(id, a, numbers)
      and pass.can_read_number(id, b, numbers)
    :blend(a, b, c) | :count(a, b, c) => pass.can_read_truth(id, a, truths)
      and pass.can_read_truth(id, b, truths)
      and pass.can_read_truth(id, c, truths)
      and not a.is_flipped()
      and not b.is_flipped()
    :target(_) => true
  }

  prove circuit.is_well_formed(pass.gates().entries, pass.gates().region, pass.gates().puzzle, id)
  prove every operand: GateId {
    if program.reads(gate, operand) {
      pass.may_read(id, operand) and pass.has_result(operand, numbers, truths)
    }
  } by {
    operand_is_ready(pass, step, operand, numbers, truths)
  }
}

spec fn inputs_at(trace: Trace, gate: circuit.Gate) -> (Bool, Bool, Bool) {
  (:blend(a, b, c) | :count(a, b, c)) = gate else return (false, false, false)
  (trace.at(a.gate()) != 0, trace.at(b.gate()) != 0, trace.at(c.gate()) != 0)
}

proof fn blend_gives_gate(pass: Pass, step: Step, work: Blend, numbers: [Line], truths: [Block]) {
  spec (id, layout) = (step.gate, pass.placement.layout)

  require pass.placement.is_sound(),
    pass.is_ready_for(step, numbers, truths),
    step.work == :blend(work) or step.work == :count(work)

  claim pass.slot(id).suits_blend(work, layout)
  claim every trace: Trace {
    if pass.covers(trace, id) {
      steps.gives(
        work,
        truths,
        layout,
        pass.spot(trace),
        inputs_at(trace, pass.placement.entry(id).gate),
        trace.at(id) != 0,
      )
    }
  } by {
    circuit.gate_is_traced(pass.gates(), trace, id)
  }

  prove circuit.is_well_formed(pass.gates().entries, pass.gates().region, pass.gates().puzzle, id)
  if pass.placement.entry(id).gate is :blend(a, b, c) | :count(a, b, c) {
    operand_is_ready(pass, step, a.gate(), numbers, truths)
    operand_is_ready(pass, step, b.gate(), numbers, truths)
    prove pass.can_read_truth(id, a, truths)
      and pass.can_read_truth(id, b, truths)
      and pass.can_read_truth(id, c, truths)
  }
}

// The blend can be counted as if it had any shape that includes its own.
proof fn blend_counts_gate(
  pass: Pass,
  step: Step,
  work: Blend,
  shape: program.Shape,
  numbers: [Line],
  truths: [Block],
) {
  spec (id, gates, top, size) = (step.gate, pass.gates(), pass.tile.top, pass.tile.size)
  spec rows = pass.bottom(size) - top

  require pass.placement.is_sound(), pass.is_in_region(), pass.is_ready_for(step, numbers, truths)
  require step.work == :count(work), step.shape.is_within(shape)

  claim pass.count_in(id) == steps.count_by_shape(shape, rows, size, truths, work)
  claim every other in 0..gates.entries.size {
    if is_count(pass.placement, other) and other != id { pass.placement.start(other) != step.out }
  } by {
    counts_are_apart(pass, id, other)
  }

  blend_gives_gate(pass, step, work, numbers, truths)
  prove every row in 0..rows {
    every column in 0..size {
      gates.is_true(id, top + row, column, size) == work.is_true(
        truths,
        if shape.is_tall() { row } else { 0 },
        if shape.is_wide() { column } else { 0 },
      )
    }
  } by {
    trace = gates.trace_at(plain.place_at(top + row, column, size))
    steps.blend_is_read(
      pass.placement.layout,
      Slot { at: 0, shape },
      work,
      truths,
      pass.spot(trace),
      inputs_at(trace, pass.placement.entry(id).gate),
      trace.at(id) != 0,
    )
  }

  rows_are_counted(gates, id, top, rows, size, shape, work, truths)
}

proof fn counts_are_apart(pass: Pass, id: Int, other: Int) {
  require pass.placement.is_sound(),
    is_count(pass.placement, id),
    is_count(pass.placement, other),
    other != id
  claim pass.placement.start(id) != pass.placement.start(other)

  slot_has_length(pass, id)
}

proof fn row_is_counted(
  gates: Circuit,
  id: Int,
  row: Int,
  columns: Int,
  size: Int,
  is_wide: Bool,
  work: Blend,
  truths: [Block],
  within: Int,
) {
  require columns >= 0,
    every column in 0..columns {
      gates.is_true(id, row, column, size)
        == work.is_true(truths, within, if is_wide { column } else { 0 })
    }

  claim range_list(0, columns).count(column => gates.is_true(id, row, column, size))
    == if is_wide {
      work.count_in_row(truths, within, columns)
    } else {
      work.count_in_row(truths, within, 1) * columns
    }

  decreases columns

  if columns > 0 {
    row_is_counted(gates, id, row, columns - 1, size, is_wide, work, truths, within)
  }
}

proof fn rows_are_counted(
  gates: Circuit,
  id: Int,
  top: Int,
  rows: Int,
  size: Int,
  shape: program.Shape,
  work: Blend,
  truths: [Block],
) {
  require rows >= 0, size >= 0
  require every row in 0..rows {
    every column in 0..size {
      gates.is_true(id, top + row, column, size) == work.is_true(
        truths,
        if shape.is_tall() { row } else { 0 },
        if shape.is_wide() { column } else { 0 },
      )
    }
  }

  claim gates.count_in(id, top, top + rows, size)
    == steps.count_by_shape(shape, rows, size, truths, work)
  decreases rows

  unfold gates.count_in(id, top, top + rows, size)
  if rows > 0 {
    unfold gates.count_in(id, top, top + rows - 1, size)
    rows_are_counted(gates, id, top, rows - 1, size, shape, work, truths)
    row_is_counted(
      gates,
      id,
      top + rows - 1,
      size,
      size,
      shape.is_wide(),
      work,
      truths,
      if shape.is_tall() { rows - 1 } else { 0 },
    )
  }

  cases shape
}

proof fn target_is_painted(
  pass: Pass,
  extent: Extent,
  step: Step,
  canvas: Canvas,
  truths: [Block],
) {
  spec (id, out) = (step.gate, pass.slot(step.gate))

  require pass.is_run_by(extent, pass.tile.top),
    pass.placement.is_step(step),
    pass.placement.is_in_pass(id, pass.is_sized)
  require step.work == :target(canvas.plane),
    identical(pass.gates().puzzle, some(canvas.puzzle)),
    canvas.tile == pass.tile,
    canvas.area == extent.area(out)
  require canvas.is_painted_before(canvas.area.bands, 0, truths)

  claim every trace: Trace {
    if pass.covers(trace, id) {
      out.has_truth(truths, extent.layout, pass.spot(trace), trace.at(id) != 0)
    }
  } by {
    circuit.gate_is_traced(pass.gates(), trace, id)
    circuit.constants_are_traced(pass.gates(), trace)
    spot = pass.spot(trace)
    block = bits.block_at(truths, out.block_for(extent.layout, spot))
    prove extent.has(spot) and canvas.shows(block, out.band_for(spot), out.word_for(spot))
    canvas_shows_square(canvas, out, block, spot, trace)
  }

  steps.area_fits(extent, out)
  prove circuit.is_well_formed(pass.gates().entries, pass.gates().region, pass.gates().puzzle, id)
  program.shape_has_bits(pass.placement.entry(id).varies)
  prove out.shape == program.shape_of(stencil.varies(canvas.puzzle, canvas.plane))
}

proof fn canvas_shows_square(canvas: Canvas, out: Slot, block: Block, spot: Spot, trace: Trace) {
  spec changes = stencil.varies(canvas.puzzle, canvas.plane)
  spec place = trace.place

  require out.shape == program.shape_of(changes),
    canvas.shows(block, out.band_for(spot), out.word_for(spot))
  require identical(trace.puzzle, some(canvas.puzzle))
  require place.row == canvas.tile.top + spot.row, place.column == spot.column
  require place.row < place.size <= canvas.tile.size, place.column < place.size
  require place.size == canvas.tile.size or changes & circuit.by_size == 0

  claim steps.shows(block, out.shape, spot, trace.is_lit(canvas.plane))
}

proof fn result_is_kept(
  pass: Pass,
  id: Int,
  other: Int,
  numbers: [Line],
  old_numbers: [Line],
  truths: [Block],
  old_truths: [Block],
) {
  spec (placement, gate) = (pass.placement, pass.placement.entry(id).gate)

  require placement.layout.words * word_size >= pass.gates().region.largest
  require placement.are_apart(id, other), pass.has_result(other, old_numbers, old_truths)
  require if gate.is_number() {
    only_differ_within(numbers, old_numbers, placement.start(id), placement.end(id))
  } else {
    numbers == old_numbers
  }

  require if gate.is_truth() {
    only_differ_within(truths, old_truths, placement.start(id), placement.end(id))
  } else {
    truths == old_truths
  }

  claim pass.has_result(other, numbers, truths)

  slot_has_length(pass, id)
  slot_has_length(pass, other)
  if placement.entry(other).gate.is_number() and gate.is_number() {
    steps.number_is_kept(
      pass.slot(other),
      placement.layout,
      numbers,
      old_numbers,
      placement.start(id),
      placement.end(id),
    )
    prove pass.has_numbers(other, numbers)
  }

  if placement.entry(other).gate.is_truth() and gate.is_truth() {
    steps.truth_is_kept(
      pass.slot(other),
      placement.layout,
      truths,
      old_truths,
      placement.start(id),
      placement.end(id),
    )
    prove pass.has_truths(other, truths)
  }
}

proof fn results_are_kept(
  pass: Pass,
  id: Int,
  numbers: [Line],
  old_numbers: [Line],
  truths: [Block],
  old_truths: [Block],
) {
  spec (placement, gate) = (pass.placement, pass.placement.entry(id).gate)

  require placement.layout.words * word_size >= pass.gates().region.largest
  require placement.is_sound(),
    placement.is_in_pass(id, pass.is_sized),
    pass.has_live(id, old_numbers, old_truths)
  require if gate.is_number() {
    pass.has_written_number(id, numbers, old_numbers)
  } else {
    numbers == old_numbers
  }

  require if gate.is_truth() {
    pass.has_written_truth(id, truths, old_truths)
  } else {
    truths == old_truths
  }

  claim every other in 0..pass.gates().entries.size {
    if placement.is_live(other, pass.is_sized, id + 1) { pass.has_result(other, numbers, truths) }
  } by {
    if other != id {
      result_is_kept(pass, id, other, numbers, old_numbers, truths, old_truths)
    }
  }
}
