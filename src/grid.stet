// Runs a formula over whole grids, to paint them or to count their wrong squares.
part proofs/grids

import ./bits { Input }
import ./circuit { Circuit, Count, GateId, Number, Trace, Truth }
import ./effort { Budget }
import ./formula { Formula }
import ./lines { Operand }
import ./lowering { Faults, Outcome }
import ./machine { Machine }
import ./plain { is_wrong, meaning, place_at, wrong_in_rows, wrong_squares }
import ./program { Placement }
import ./puzzle { Puzzle }
import ./region { Region }
import ./square { GridSize, Square }
import ./steps
import ./stencil { Tile }

// Returns the squares row by row.
pub fn paint(formula: Formula, size: GridSize) -> List<Square> {
  claim result.size == size * size and plain.starts_grid(result, formula, size)

  // This adds that it doesn't panic.
  tested claim same as plain.paint

  var gates = Circuit.new(region.whole_grid(size))
  Outcome { value, faults } = lowering.lower(formula, edit gates)[formula.root()]
  number = lowering.as_number(edit gates, value)
  prove gives_squares(gates, number, faults, formula)
  compiled = program.compile(
    gates,
    [GateId(number), faults.is_present.gate(), faults.is_bad_shift.gate()],
    1,
  )
  reader = Reader.new(gates, compiled.placement, number, faults)

  var runner = Machine.new(compiled), squares = List<Square>(), top = 0
  squares.reserve(size * size)
  while top < size {
    invariant top >= 0
      and squares.size == min(top, size) * size
      and plain.starts_grid(squares, formula, size)

    tile = Tile { size, top: u8(top) }
    runner.run(compiled, false, tile)
    bottom = min(top + compiled.placement.layout.tile_rows(), size)
    proof tile_is_read(
      machine.Pass { placement: compiled.placement, is_sized: false, tile },
      reader,
      number,
      formula,
      runner,
    )
    for row in top..bottom {
      invariant squares.size == row * size and plain.starts_grid(squares, formula, size)

      for column in 0..size {
        invariant squares.size == row * size + column and plain.starts_grid(squares, formula, size)

        proof index_splits(row, column, size)
        square = reader.square(runner, row - top, column)
        prove square == reader.square_in(runner, row - top, column)
        squares.push(square)
      }
    }

    top += compiled.placement.layout.tile_rows()
  }

  squares
}

// Where a machine has a formula's values and its errors.
data Reader { values: Operand, is_present: Input, is_bad_shift: Input, faults: Faults }

fn Reader.new(gates: Circuit, placement: Placement, number: Number, faults: Faults) -> Reader {
  require gates.entry(number).gate.is_number()
  require gates.entries[faults.is_present.gate()].gate.is_truth(),
    gates.entries[faults.is_bad_shift.gate()].gate.is_truth()
  proved require identical(placement.gates, gates)
  claim result.faults == faults and result.reads(placement, number)

  Reader {
    values: placement.operand(number, :squares, gates),
    is_present: placement.input(faults.is_present, gates),
    is_bad_shift: placement.input(faults.is_bad_shift, gates),
    faults,
  }
}

// The row is within the tile that was last run.
inline fn Reader.square(self, runner: Machine, row: Size, column: Size) -> Square {
  if @is_present.at_square(runner.truths, row, column) == @faults.is_present.is_flipped() {
    return :value(@values.at_square(runner.numbers, row, column))
  }

  is_bad_shift =
    @is_bad_shift.at_square(runner.truths, row, column) != @faults.is_bad_shift.is_flipped()
  :fault(if is_bad_shift { :bad_shift } else { :division_by_zero })
}

// Counts the squares that don't have the target's color, at each of these rising sizes. This is
// none if the budget has no room for that.
pub fn count_wrong(
  formula: Formula,
  puzzle: Puzzle,
  sizes: [GridSize],
  edit budget: Budget,
) -> List<Size>? {
  require every i in 1..sizes.size { sizes[i - 1] < sizes[i] }
  claim budget.limit == old budget.limit
  claim if budget.limit is none { result is not none }
  claim if result is some(counted) {
    counted.size == sizes.size
      and every at, size in sizes { counted[at] == wrong_squares(formula, puzzle, size) }
  }

  parts = region.parts_for(formula, sizes)
  var counts = List.filled(sizes.size, Size(0))
  for k, part in parts {
    // At each size, the parts so far have counted the grid's first rows.
    invariant counts.size == sizes.size and every at, size in sizes {
      counts[at] == wrong_in_rows(formula, puzzle, 0, region.rows_in(parts[..k], at, size), size)
    }

    found =
      try count_in_region(formula, puzzle, part.region, sizes[part.start..part.end], edit budget)
    add_counts(edit counts[part.start..part.end], found)
    prove every at, size in sizes {
      counts[at]
        == wrong_in_rows(formula, puzzle, 0, region.rows_in(parts[..k + 1], at, size), size)
    } by {
      wrong_rows_add_up(formula, puzzle, part.region.top, min(size, part.region.bottom), size)
    }
  }

  counts
}

fn add_counts(edit counts: [Size], more: [Size]) {
  require more.size == counts.size
  claim every at in 0..more.size { counts[at] == (old counts)[at] + more[at] }

  for at, count in more { counts[at] += count }
}

fn count_in_region(
  formula: Formula,
  puzzle: Puzzle,
  area: Region,
  sizes: [GridSize],
  edit budget: Budget,
) -> List<Size>? {
  proved require area.spans(sizes)
  claim budget.limit == old budget.limit
  claim if budget.limit is none { result is not none }
  claim if result is some(found) {
    found.size == sizes.size and every at, size in sizes {
      found[at] == wrong_in_rows(formula, puzzle, area.top, min(size, area.bottom), size)
    }
  }

  if not budget.try_spend(effort.to_make(formula.nodes.size)) { return none }
  var gates = Circuit.new(area, puzzle)
  outcome = lowering.lower(formula, edit gates)[formula.root()]
  wrong = gates.count(mismatch(edit gates, outcome, puzzle))

  // The circuit is right, and so all that's left is for the machine to run it faithfully.
  prove marks_wrong_squares(gates, wrong, formula, puzzle)

  compiled = program.compile(gates, [wrong.gate], sizes.size)
  budget.spend(effort.to_make(gates.footprint()))
  if not budget.try_spend(effort.to_run(compiled, sizes)) { return none }
  var runner = Machine.new(compiled)
  counts = runner.sweep(compiled, sizes, wrong.gate)
  prove every size in sizes {
    counted = gates.count_in(wrong.gate, area.top, min(size, area.bottom), size)
    wrong_in_rows(formula, puzzle, area.top, min(size, area.bottom), size)
      == if wrong.is_flipped { size * area.rows_at(size) - counted } else { counted }
  } by {
    count_is_of_wrong_squares(gates, wrong, formula, puzzle, min(size, area.bottom), size)
  }

  // A flipped count is of the squares that are right, so it's taken away from them all.
  if not wrong.is_flipped { return counts }
  List.filled_by(sizes.size, at => sizes[at] * area.rows_at(sizes[at]) - counts[at])
}

// Returns where an outcome isn't the target's color.
pub fn mismatch(edit gates: Circuit, outcome: Outcome, puzzle: Puzzle) -> Truth {
  proved require identical(gates.puzzle, some(puzzle))
  claim gates.extends(old gates)
  claim every trace: Trace {
    if gates.admits(trace) {
      trace.holds(result) == (outcome.square_in(trace) != :value(color_in(trace, puzzle)))
    }
  }

  number = lowering.as_number(edit gates, outcome.value)
  colors = puzzle.palette().size
  spec numbered = gates
  var misses = [circuit.yes; 4]
  for color in 0..colors {
    invariant gates.extends(numbered) and every trace: Trace {
      every done in 0..min(color, 4) {
        if gates.admits(trace) {
          trace.holds(misses[done]) == (outcome.square_in(trace) != :value(i32(done)))
        }
      }
    }

    matches = gates.compare(:equal, number, gates.constant(i32(color)))
    misses[color] = gates.either(outcome.faults.is_present, matches.flipped())
  }

  proof planes_give_color(puzzle)
  low = gates.target(:low)
  first_two = gates.blend(low, misses[1], misses[0])
  if colors == 2 { return first_two }
  others = if colors == 3 { misses[2] } else { gates.blend(low, misses[3], misses[2]) }
  gates.blend(gates.target(:high), others, first_two)
}
