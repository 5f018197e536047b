// From what a circuit's gates give to what the plain evaluator would.
part of grid

spec fn is_in_grid(place: plain.Place) -> Bool {
  0 <= place.row < place.size <= 256 and 0 <= place.column < place.size
}

spec fn color_in(trace: Trace, puzzle: Puzzle) -> i32 {
  opaque
  plain.Place { row, column, size } = trace.place
  if is_in_grid(trace.place) { i32.wrap(puzzle.color_at(row, column, Int(size))) } else { 0 }
}

proof fn planes_give_color(picture: Puzzle) {
  claim picture.palette().size >= 2
  claim every trace: Trace {
    if is_in_grid(trace.place) and identical(trace.puzzle, some(picture)) {
      color = color_in(trace, picture)
      0 <= color < picture.palette().size
        and color == Int(trace.is_lit(:low)) + 2 * Int(trace.is_lit(:high))
    }
  }
}

spec fn marks_wrong_squares(
  gates: Circuit,
  wrong: Count,
  formula: Formula,
  puzzle: Puzzle,
) -> Bool {
  every trace: Trace {
    if gates.admits(trace) {
      ((trace.at(wrong.gate) != 0) != wrong.is_flipped)
        == (meaning(formula, formula.nodes.size - 1, trace.place)
          != :value(color_in(trace, puzzle)))
    }
  }
}

proof fn row_is_of_wrong_squares(
  gates: Circuit,
  wrong: Count,
  formula: Formula,
  picture: Puzzle,
  row: Int,
  columns: Int,
  size: GridSize,
) {
  require marks_wrong_squares(gates, wrong, formula, picture),
    gates.region.smallest <= size <= gates.region.largest
  require gates.region.top <= row < min(size, gates.region.bottom), 0 <= columns <= size

  spec counted =
    range_list(0, columns).count(column => gates.is_true(wrong.gate, row, column, size))
  claim range_list(0, columns).count(column => is_wrong(formula, picture, row, column, size))
    == if wrong.is_flipped { columns - counted } else { counted }

  decreases columns

  if columns > 0 {
    row_is_of_wrong_squares(gates, wrong, formula, picture, row, columns - 1, size)
    prove is_wrong(formula, picture, row, columns - 1, size)
      == (gates.is_true(wrong.gate, row, columns - 1, size) != wrong.is_flipped)
  }
}

proof fn count_is_of_wrong_squares(
  gates: Circuit,
  wrong: Count,
  formula: Formula,
  puzzle: Puzzle,
  bottom: Int,
  size: GridSize,
) {
  spec top = gates.region.top

  require marks_wrong_squares(gates, wrong, formula, puzzle),
    gates.region.smallest <= size <= gates.region.largest
  require top <= bottom <= min(size, gates.region.bottom)

  spec counted = gates.count_in(wrong.gate, top, bottom, size)
  claim wrong_in_rows(formula, puzzle, top, bottom, size)
    == if wrong.is_flipped { size * (bottom - top) - counted } else { counted }

  decreases bottom

  unfold gates.count_in(wrong.gate, top, bottom, size)
  unfold wrong_in_rows(formula, puzzle, top, bottom, size)
  if bottom > top {
    unfold gates.count_in(wrong.gate, top, bottom - 1, size)
    unfold wrong_in_rows(formula, puzzle, top, bottom - 1, size)
    count_is_of_wrong_squares(gates, wrong, formula, puzzle, bottom - 1, size)
    row_is_of_wrong_squares(gates, wrong, formula, puzzle, bottom - 1, size, size)
  }
}

// Whether a counter is for the formula's wrong squares, in this part of the grids.
spec fn counts_part(
  made: Counter,
  formula: Formula,
  puzzle: Puzzle,
  part: Part,
  sizes: [GridSize],
) -> Bool {
  opaque
  made.compiled.region == part.region
    and part.start <= part.end <= sizes.size
    and made.sizes == sizes[part.start..part.end]
    and made.counts.size == 1
    and machine.is_count(made.compiled.placement, made.counts[0].gate)
    and marks_wrong_squares(made.compiled.placement.gates, made.counts[0], formula, puzzle)
}

proof fn counter_finds_wrong_squares(
  made: Counter,
  formula: Formula,
  puzzle: Puzzle,
  part: Part,
  sizes: [GridSize],
) {
  spec (top, bottom) = (part.region.top, part.region.bottom)

  require counts_part(made, formula, puzzle, part, sizes)

  claim every size in made.sizes {
    made.found_at(made.counts[0], size)
      == wrong_in_rows(formula, puzzle, top, min(size, bottom), size)
  } by {
    count_is_of_wrong_squares(
      made.compiled.placement.gates,
      made.counts[0],
      formula,
      puzzle,
      min(size, bottom),
      size,
    )
  }
}

proof fn wrong_rows_add_up(
  formula: Formula,
  puzzle: Puzzle,
  middle: Int,
  bottom: Int,
  size: GridSize,
) {
  claim if 0 <= middle <= bottom {
    wrong_in_rows(formula, puzzle, 0, bottom, size)
      == wrong_in_rows(formula, puzzle, 0, middle, size)
        + wrong_in_rows(formula, puzzle, middle, bottom, size)
  }
}

spec fn gives_squares(gates: Circuit, number: Number, faults: Faults, formula: Formula) -> Bool {
  every trace: Trace {
    if gates.admits(trace) {
      Outcome { value: :number(number), faults }.square_in(trace)
        == meaning(formula, formula.nodes.size - 1, trace.place)
    }
  }
}

spec fn Reader.reads(self, placement: Placement, number: Number) -> Bool {
  placement.is_operand(@values, number, :squares)
    and placement.entry(GateId(number)).gate.is_number()
    and placement.is_input(@is_present, @faults.is_present)
    and placement.entry(@faults.is_present.gate()).gate.is_truth()
    and placement.is_input(@is_bad_shift, @faults.is_bad_shift)
    and placement.entry(@faults.is_bad_shift.gate()).gate.is_truth()
}

spec fn Reader.square_in(self, runner: Machine, row: Int, column: Int) -> Square {
  opaque
  if @is_present.is_true(runner.truths, row, column) == @faults.is_present.is_flipped() {
    return :value(@values.number_for(runner.numbers, row, column))
  }

  is_bad_shift =
    @is_bad_shift.is_true(runner.truths, row, column) != @faults.is_bad_shift.is_flipped()
  :fault(if is_bad_shift { :bad_shift } else { :division_by_zero })
}

// With only one size, no gate depends on it, so one pass leaves every result that's kept.
proof fn kept_result_is_there(pass: machine.Pass, id: Int, runner: Machine) {
  spec gates = pass.gates()

  require pass.placement.is_sound(),
    gates.region.smallest == gates.region.largest,
    not pass.is_sized
  require pass.placement.is_kept(id),
    pass.has_live(gates.entries.size, runner.numbers, runner.truths)

  claim pass.has_result(id, runner.numbers, runner.truths)
}

proof fn tile_is_read(
  pass: machine.Pass,
  reader: Reader,
  number: Number,
  formula: Formula,
  runner: Machine,
) {
  spec (placement, top, size) = (pass.placement, pass.tile.top, pass.tile.size)
  spec (is_present, is_bad_shift) =
    (reader.faults.is_present.gate(), reader.faults.is_bad_shift.gate())

  require placement.is_sound(), pass.gates().region == region.whole_grid(size), not pass.is_sized
  require gives_squares(pass.gates(), number, reader.faults, formula),
    reader.reads(placement, number)
  require placement.is_kept(GateId(number)),
    placement.is_kept(is_present),
    placement.is_kept(is_bad_shift)
  require pass.has_live(pass.gates().entries.size, runner.numbers, runner.truths)

  claim every row in top..pass.bottom(size) {
    every column in 0..size {
      reader.square_in(runner, row - top, column)
        == meaning(formula, formula.nodes.size - 1, place_at(row, column, size))
    }
  } by {
    trace = pass.gates().trace_at(place_at(row, column, size))
    spot = pass.spot(trace)
    prove pass.covers(trace, GateId(number))
      and pass.covers(trace, is_present)
      and pass.covers(trace, is_bad_shift)
    steps.number_is_read(placement.layout, reader.values, runner.numbers, spot, trace.of(number))
    steps.truth_is_read(
      placement.layout,
      reader.is_present,
      runner.truths,
      spot,
      trace.at(is_present) != 0,
    )
    steps.truth_is_read(
      placement.layout,
      reader.is_bad_shift,
      runner.truths,
      spot,
      trace.at(is_bad_shift) != 0,
    )
  }

  kept_result_is_there(pass, GateId(number), runner)
  kept_result_is_there(pass, is_present, runner)
  kept_result_is_there(pass, is_bad_shift, runner)
  prove pass.has_truths(is_present, runner.truths) and pass.has_truths(is_bad_shift, runner.truths)
}
