// Runs a formula over whole grids, to paint them or to count their wrong squares.
import ./circuit { Circuit, Count, GateId, Number, Truth }
import ./formula { Formula }
import ./lowering { Outcome }
import ./machine { Machine }
import ./nudge { Nudge }
import ./plain
import ./program { Program }
import ./puzzle { Puzzle }
import ./square { GridSize, Square }
import ./stencil { Tile }
import ./variants { Variants }

// Returns the squares row by row.
pub fn paint(formula: Formula, size: GridSize) -> List<Square> {
  tested claim same as plain.paint

  var gates = Circuit.new(size, size)
  Outcome { value, faults } = lowering.lower(formula, edit gates)[formula.root()]
  number = lowering.as_number(edit gates, value)
  compiled = program.compile(
    gates,
    [GateId(number), faults.is_present.gate(), faults.is_bad_shift.gate()],
    1,
  )
  values = compiled.operand(number, :squares, gates)
  (faulty, shifts) =
    (compiled.input(faults.is_present, gates), compiled.input(faults.is_bad_shift, gates))

  var runner = Machine.new(compiled), squares = List<Square>()
  squares.reserve(size * size)
  tile_rows = compiled.layout.tile_rows()
  for row in 0..size {
    within = row % tile_rows
    if within == 0 { runner.run(compiled.once, Tile { size, top: u8(row) }) }
    for column in 0..size {
      squares.push(
        if faulty.at_square(runner.truths, within, column) == faults.is_present.is_flipped() {
          :value(values.at_square(runner.numbers, within, column))
        } else if shifts.at_square(runner.truths, within, column)
            == faults.is_bad_shift.is_flipped() {
          :fault(:division_by_zero)
        } else {
          :fault(:bad_shift)
        }
      )
    }
  }

  squares
}

// Counts the squares that don't have the target's color, at each of these rising sizes.
pub fn count_wrong(formula: Formula, puzzle: Puzzle, sizes: [GridSize]) -> List<Size> {
  require sizes.is_sorted()

  var counts = List.filled(sizes.size, Size(0))
  each_group(formula, sizes, (first, group) => {
    var gates = Circuit.new(group[0], group[group.size - 1])
    outcome = lowering.lower(formula, edit gates)[formula.root()]
    wrong = gates.count(mismatch(edit gates, outcome, puzzle))
    compiled = program.compile(gates, [wrong.gate], group.size)
    var runner = Machine.new(compiled, puzzle)
    sweep(compiled, edit runner, group, (at, edit found) => {
      counts[first + at] += replace(edit found[0], 0)
    })

    if wrong.is_flipped {
      for at, size in group { counts[first + at] = size * size - counts[first + at] }
    }
  })

  counts
}

// Counts the wrong squares that each nudge would leave, over all of these rising sizes.
pub fn count_nudged(
  formula: Formula,
  nudges: [Nudge],
  puzzle: Puzzle,
  sizes: [GridSize],
) -> List<Size> {
  require sizes.is_sorted()

  var totals = List.filled(nudges.size, Size(0))
  each_group(formula, sizes, (_, group) => {
    var done = 0
    while done < nudges.size {
      done += add_batch(formula, nudges[done..], puzzle, group, edit totals[done..])
    }
  })

  totals
}

// A formula that nests deeply can need many gates for each nudge, so a circuit is run and dropped
// once it has grown by this many for each node.
const batch_gates_per_node = 32

// Adds to the totals for as many of the nudges as fit in one circuit, and returns how many did.
fn add_batch(
  formula: Formula,
  nudges: [Nudge],
  puzzle: Puzzle,
  sizes: [GridSize],
  edit totals: [Size],
) -> Size {
  var gates = Circuit.new(sizes[0], sizes[sizes.size - 1]), wrong = List<Count>()
  variants = Variants.new(formula, edit gates)
  gate_limit = gates.entries.size + batch_gates_per_node * formula.nodes.size
  for nudge in nudges {
    outcome = variants.nudged(formula, edit gates, nudge)
    wrong.push(gates.count(mismatch(edit gates, outcome, puzzle)))
    if gates.entries.size > gate_limit { break }
  }

  compiled = program.compile(gates, wrong.map(count => count.gate), sizes.size)
  var runner = Machine.new(compiled, puzzle)
  sweep(compiled, edit runner, sizes, (_, edit _) => {})
  squares = sizes.sum(size => size * size)
  for i, count in wrong {
    counted = runner.counts[compiled.places[count.gate]]
    totals[i] += if count.is_flipped { squares - counted } else { counted }
  }

  wrong.size
}

// An answer that memorizes small sizes has thousands of gates for those, and hardly any for the
// rest. So each of the two groups gets its own circuit. This calls visit with where each starts.
inline fn each_group(formula: Formula, sizes: [GridSize], visit: fn(Size, [GridSize])) {
  named = if formula.nodes.size > short_formula_nodes { largest_named_size(formula) } else { 0 }
  cut = sizes.partition_point(size => size <= named)
  for (start, end) in [(0, cut), (cut, sizes.size)] {
    if start < end { visit(start, sizes[start..end]) }
  }
}

// Up to here, a second circuit would cost more than it could save.
const short_formula_nodes = 100

// Returns the largest number that n is compared with, or 0 if there's none.
fn largest_named_size(formula: Formula) -> Int {
  var largest = 0
  for node in formula.nodes {
    :binary(operator, left, right) = node else continue
    if operator.is_comparison()
        and (formula.nodes[left], formula.nodes[right]) is (:size, :number(named))
          | (:number(named), :size) {
      largest = max(largest, named)
    }
  }

  largest
}

// Runs every tile of every size. After each, it calls visit with the size's position and the
// counts.
inline fn sweep(
  compiled: Program,
  edit runner: Machine,
  sizes: [GridSize],
  visit: fn(Size, edit [Size]),
) {
  largest = sizes[sizes.size - 1]
  var top = 0
  while top < largest {
    runner.run(compiled.once, Tile { size: largest, top: u8(top) })
    for at in sizes.partition_point(size => size <= top)..sizes.size {
      runner.run(compiled.each_size, Tile { size: sizes[at], top: u8(top) })
      visit(at, edit runner.counts)
    }

    top += compiled.layout.tile_rows()
  }
}

// Returns where an outcome isn't the target's color.
fn mismatch(edit gates: Circuit, outcome: Outcome, puzzle: Puzzle) -> Truth {
  number = lowering.as_number(edit gates, outcome.value)
  colors = puzzle.palette().size
  var misses = [circuit.yes; 4]
  for color in 0..colors {
    matches = gates.compare(:equal, number, gates.constant(i32(color)))
    misses[color] = gates.either(outcome.faults.is_present, matches.flipped())
  }

  low = gates.target(:low, stencil.varies(puzzle, :low))
  first_two = gates.blend(low, misses[1], misses[0])
  if colors == 2 { return first_two }
  others = if colors == 3 { misses[2] } else { gates.blend(low, misses[3], misses[2]) }
  gates.blend(gates.target(:high, stencil.varies(puzzle, :high)), others, first_two)
}
