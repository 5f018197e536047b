// Runs a formula over whole grids, to paint them or to count their wrong squares.
part proofs/grids

import ./bits { Input }
import ./circuit { Circuit, Count, GateId, Number, Trace, Truth }
import ./counter { Counter }
import ./formula { Formula }
import ./lines { Operand }
import ./lowering { Faults, Outcome }
import ./machine { Machine }
import ./plain { is_wrong, meaning, place_at, wrong_in_rows, wrong_squares }
import ./program { Placement }
import ./puzzle { Puzzle }
import ./region { Part }
import ./square { GridSize, Square }
import ./steps
import ./stencil { Tile }

// Returns the squares row by row.
pub fn paint(formula: Formula, size: GridSize) -> List<Square> {
  claim result.size == size * size and plain.starts_grid(result, formula, size)

  // This adds that it doesn't panic.
  tested claim same as plain.paint

  var gates = Circuit.new(region.whole_grid(size))
  Outcome { value, faults } = lowering.lower(formula, edit gates)[formula.root()]
  number = lowering.as_number(edit gates, value)
  prove gives_squares(gates, number, faults, formula)
  compiled = program.compile(
    gates,
    [GateId(number), faults.is_present.gate(), faults.is_bad_shift.gate()],
    1,
  )
  reader = Reader.new(gates, compiled.placement, number, faults)

  var runner = Machine.new(compiled), squares = List<Square>(), top = 0
  squares.reserve(size * size)
  while top < size {
    invariant top >= 0
      and squares.size == min(top, size) * size
      and plain.starts_grid(squares, formula, size)

    tile = Tile { size, top: u8(top) }
    runner.run(compiled, false, tile)
    bottom = min(top + compiled.placement.layout.tile_rows(), size)
    proof tile_is_read(
      machine.Pass { placement: compiled.placement, is_sized: false, tile },
      reader,
      number,
      formula,
      runner,
    )
    for row in top..bottom {
      invariant squares.size == row * size and plain.starts_grid(squares, formula, size)

      for column in 0..size {
        invariant squares.size == row * size + column and plain.starts_grid(squares, formula, size)

        proof index_splits(row, column, size)
        square = reader.square(runner, row - top, column)
        prove square == reader.square_in(runner, row - top, column)
        squares.push(square)
      }
    }

    top += compiled.placement.layout.tile_rows()
  }

  squares
}

// Where a machine has a formula's values and its errors.
data Reader { values: Operand, is_present: Input, is_bad_shift: Input, faults: Faults }

fn Reader.new(gates: Circuit, placement: Placement, number: Number, faults: Faults) -> Reader {
  require gates.entry(number).gate.is_number()
  require gates.entries[faults.is_present.gate()].gate.is_truth(),
    gates.entries[faults.is_bad_shift.gate()].gate.is_truth()
  proved require identical(placement.gates, gates)
  claim result.faults == faults and result.reads(placement, number)

  Reader {
    values: placement.operand(number, :squares, gates),
    is_present: placement.input(faults.is_present, gates),
    is_bad_shift: placement.input(faults.is_bad_shift, gates),
    faults,
  }
}

// The row is within the tile that was last run.
inline fn Reader.square(self, runner: Machine, row: Size, column: Size) -> Square {
  if @is_present.at_square(runner.truths, row, column) == @faults.is_present.is_flipped() {
    return :value(@values.at_square(runner.numbers, row, column))
  }

  is_bad_shift =
    @is_bad_shift.at_square(runner.truths, row, column) != @faults.is_bad_shift.is_flipped()
  :fault(if is_bad_shift { :bad_shift } else { :division_by_zero })
}

// A formula that has been compiled to be tried against a puzzle at some sizes. It has a counter for
// each part of those grids.
pub type Trial {
  pub readonly formula: read Formula,
  pub readonly puzzle: Puzzle,
  pub readonly sizes: List<GridSize>,
  pub readonly counters: List<Counter>,
  parts: List<Part>,
}
  claim region.cover(@parts, @sizes) and @counters.size == @parts.size
  claim every k, part in @parts { counts_part(@counters[k], @formula, @puzzle, part, @sizes) }

// The sizes are in rising order.
pub fn Trial.new(formula: Formula, puzzle: Puzzle, take sizes: List<GridSize>) -> Trial {
  require every i in 1..sizes.size { sizes[i - 1] < sizes[i] }
  claim identical(result.formula, formula) and identical(result.puzzle, puzzle)
  claim result.sizes == old sizes

  parts = region.parts_for(formula, sizes)
  counters = parts.map(part => counter_for(formula, puzzle, part, sizes))
  Trial { formula, puzzle, sizes, counters, parts }
}

fn counter_for(formula: Formula, puzzle: Puzzle, part: Part, sizes: [GridSize]) -> Counter {
  proved require part.start < part.end <= sizes.size, part.region.spans(sizes[part.start..part.end])
  claim counts_part(result, formula, puzzle, part, sizes)

  var gates = Circuit.new(part.region, puzzle)
  outcome = lowering.lower(formula, edit gates)[formula.root()]
  wrong = gates.count(mismatch(edit gates, outcome, puzzle))

  // The circuit is right, and so all that's left is for the machine to run it faithfully.
  prove marks_wrong_squares(gates, wrong, formula, puzzle)

  Counter.new(gates, [wrong], sizes[part.start..part.end])
}

// Counts the squares that don't have the target's color, at each of its sizes.
pub fn Trial.count_wrong(self) -> List<Size> {
  claim result.size == @sizes.size
    and every at, size in @sizes { result[at] == wrong_squares(@formula, @puzzle, size) }

  var counts = List.filled(@sizes.size, Size(0))
  for k, part in @parts {
    // At each size, the parts so far have counted the grid's first rows.
    invariant counts.size == @sizes.size and every at, size in @sizes {
      counts[at] == wrong_in_rows(@formula, @puzzle, 0, region.rows_in(@parts[..k], at, size), size)
    }

    proof counter_finds_wrong_squares(@counters[k], @formula, @puzzle, part, @sizes)
    add_counts(edit counts[part.start..part.end], @counters[k].sweep().by_size)
    prove every at, size in @sizes {
      counts[at]
        == wrong_in_rows(@formula, @puzzle, 0, region.rows_in(@parts[..k + 1], at, size), size)
    } by {
      wrong_rows_add_up(@formula, @puzzle, part.region.top, min(size, part.region.bottom), size)
    }
  }

  counts
}

fn add_counts(edit counts: [Size], more: [Size]) {
  require more.size == counts.size
  claim every at in 0..more.size { counts[at] == (old counts)[at] + more[at] }

  for at, count in more { counts[at] += count }
}

// Returns where an outcome isn't the target's color.
pub fn mismatch(edit gates: Circuit, outcome: Outcome, puzzle: Puzzle) -> Truth {
  proved require identical(gates.puzzle, some(puzzle))
  claim gates.extends(old gates)
  claim every trace: Trace {
    if gates.admits(trace) {
      trace.holds(result) == (outcome.square_in(trace) != :value(color_in(trace, puzzle)))
    }
  }

  number = lowering.as_number(edit gates, outcome.value)
  colors = puzzle.palette().size
  spec numbered = gates
  var misses = [circuit.yes; 4]
  for color in 0..colors {
    invariant gates.extends(numbered) and every trace: Trace {
      every done in 0..min(color, 4) {
        if gates.admits(trace) {
          trace.holds(misses[done]) == (outcome.square_in(trace) != :value(i32(done)))
        }
      }
    }

    matches = gates.compare(:equal, number, gates.constant(i32(color)))
    misses[color] = gates.either(outcome.faults.is_present, matches.flipped())
  }

  proof planes_give_color(puzzle)
  low = gates.target(:low)
  first_two = gates.blend(low, misses[1], misses[0])
  if colors == 2 { return first_two }
  others = if colors == 3 { misses[2] } else { gates.blend(low, misses[3], misses[2]) }
  gates.blend(gates.target(:high), others, first_two)
}
