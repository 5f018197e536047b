// From what a circuit's gates give to what the plain evaluator would.
part of grid

proof fn sizes_rise(sizes: [GridSize]) {
  require every i in 1..sizes.size { sizes[i - 1] < sizes[i] }
  claim region.are_rising(sizes)
}

spec fn is_in_grid(place: plain.Place) -> Bool {
  0 <= place.row < place.size <= 256 and 0 <= place.column < place.size
}

spec fn color_in(trace: Trace, puzzle: Puzzle) -> i32 {
  opaque
  plain.Place { row, column, size } = trace.place
  if is_in_grid(trace.place) { i32.wrap(puzzle.color_at(row, column, Int(size))) } else { 0 }
}

proof fn planes_give_color(picture: Puzzle) {
  claim picture.palette().size >= 2
  claim every trace: Trace {
    if is_in_grid(trace.place) {
      color = color_in(trace, picture)
      0 <= color < picture.palette().size
        and color == Int(trace.is_lit(picture, :low)) + 2 * Int(trace.is_lit(picture, :high))
    }
  } by {
    puzzle.color_is_in_palette(picture, trace.place.row, trace.place.column, Int(trace.place.size))
  }
}

spec fn marks_wrong_squares(
  gates: Circuit,
  wrong: Count,
  formula: Formula,
  puzzle: Puzzle,
) -> Bool {
  every trace: Trace {
    if gates.admits(trace) {
      ((trace.at(wrong.gate) != 0) != wrong.is_flipped)
        == (meaning(formula, formula.nodes.size - 1, trace.place)
          != :value(color_in(trace, puzzle)))
    }
  }
}

proof fn row_is_of_wrong_squares(
  gates: Circuit,
  wrong: Count,
  formula: Formula,
  picture: Puzzle,
  row: Int,
  columns: Int,
  size: GridSize,
) {
  require marks_wrong_squares(gates, wrong, formula, picture),
    gates.region.smallest <= size <= gates.region.largest
  require gates.region.top <= row < min(size, gates.region.bottom), 0 <= columns <= size

  spec counted =
    range_list(0, columns).count(column => gates.is_true(wrong.gate, row, column, size))
  claim range_list(0, columns).count(column => is_wrong(formula, picture, row, column, size))
    == if wrong.is_flipped { columns - counted } else { counted }

  decreases columns

  if columns > 0 {
    row_is_of_wrong_squares(gates, wrong, formula, picture, row, columns - 1, size)
    puzzle.color_is_in_palette(picture, i32(row), i32(columns - 1), size)
    prove gates.admits(gates.trace_at(place_at(row, columns - 1, size)))
    prove is_wrong(formula, picture, row, columns - 1, size)
      == (gates.is_true(wrong.gate, row, columns - 1, size) != wrong.is_flipped)
  }
}

proof fn count_is_of_wrong_squares(
  gates: Circuit,
  wrong: Count,
  formula: Formula,
  puzzle: Puzzle,
  bottom: Int,
  size: GridSize,
) {
  spec top = gates.region.top

  require marks_wrong_squares(gates, wrong, formula, puzzle),
    gates.region.smallest <= size <= gates.region.largest
  require top <= bottom <= min(size, gates.region.bottom)

  spec counted = gates.count_in(wrong.gate, top, bottom, size)
  claim wrong_in_rows(formula, puzzle, top, bottom, size)
    == if wrong.is_flipped { size * (bottom - top) - counted } else { counted }

  decreases bottom

  unfold gates.count_in(wrong.gate, top, bottom, size)
  unfold wrong_in_rows(formula, puzzle, top, bottom, size)
  if bottom > top {
    unfold gates.count_in(wrong.gate, top, bottom - 1, size)
    unfold wrong_in_rows(formula, puzzle, top, bottom - 1, size)
    count_is_of_wrong_squares(gates, wrong, formula, puzzle, bottom - 1, size)
    row_is_of_wrong_squares(gates, wrong, formula, puzzle, bottom - 1, size, size)
  }
}

proof fn wrong_rows_add_up(
  formula: Formula,
  puzzle: Puzzle,
  middle: Int,
  bottom: Int,
  size: GridSize,
) {
  claim if 0 <= middle <= bottom {
    wrong_in_rows(formula, puzzle, 0, bottom, size)
      == wrong_in_rows(formula, puzzle, 0, middle, size)
        + wrong_in_rows(formula, puzzle, middle, bottom, size)
  }
}
