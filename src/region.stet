// The parts of a puzzle's grids that each get a circuit of their own.
import ./formula { Formula }
import ./lines { block_size }
import ./plain { Place }
import ./square { GridSize, max_size }

// The rows from `top` to just before `bottom`, at each size from the smallest to the largest.
pub data Region { smallest: GridSize, largest: GridSize, top: Size = 0, bottom: Size = max_size }
  where top < smallest <= largest
    and top < bottom
    and top % block_size == 0
    and bottom % block_size == 0

pub fn whole_grid(size: GridSize) -> Region { Region { smallest: size, largest: size } }

pub spec fn Region.has(self, place: Place) -> Bool {
  @smallest <= place.size <= @largest
    and @top <= place.row < min(place.size, @bottom)
    and 0 <= place.column < place.size
}

pub fn Region.rows_at(self, size: GridSize) -> Int { min(size, @bottom) - @top }

// An answer that memorizes squares has hundreds of gates for a few small sizes, or for the first
// few rows, and hardly any for the rest once a circuit knows that it's past those.
//
// The sizes have to be rising. This calls visit with each region, and the range of them that it
// has.
pub inline fn each_region(formula: Formula, sizes: [GridSize], visit: fn(Region, Size, Size)) {
  for (start, end, top, bottom) in parts(formula, sizes) {
    if start < end {
      visit(Region { smallest: sizes[start], largest: sizes[end - 1], top, bottom }, start, end)
    }
  }
}

// Up to here, a second circuit would cost more than it could save.
const short_formula_nodes = 100

fn parts(formula: Formula, sizes: [GridSize]) -> [(Size, Size, Size, Size); 2] {
  if formula.nodes.size <= short_formula_nodes or sizes.size == 1 {
    return [(0, sizes.size, 0, max_size), (0, 0, 0, 0)]
  }

  (named_size, named_row) = largest_named(formula)
  if named_size > 0 {
    cut = sizes.partition_point(size => size <= named_size)
    return [(0, cut, 0, max_size), (cut, sizes.size, 0, max_size)]
  }

  rows = (named_row + 1).round_up(block_size)
  [
    (0, sizes.size, 0, rows),
    (sizes.partition_point(size => size <= rows), sizes.size, rows, max_size),
  ]
}

// Returns the largest numbers that n and r are compared with, or 0 for one that has none.
fn largest_named(formula: Formula) -> (Size, Size) {
  var size: Size = 0, row: Size = 0
  for node in formula.nodes {
    :binary(operator, left, right) = node else continue
    if not operator.is_comparison() { continue }
    match (formula.nodes[left], formula.nodes[right]) {
      (:size, :number(named)) | (:number(named), :size) => { size = max(size, Int(named)) }
      (:row, :number(named)) | (:number(named), :row) => { row = max(row, Int(named)) }
      else => {}
    }
  }

  (size, row)
}
