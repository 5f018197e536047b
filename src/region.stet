// The parts of a puzzle's grids that each get a circuit of their own.
import ./formula { Formula }
import ./lines { block_size }
import ./plain { Place }
import ./square { GridSize, max_size }

// The rows from `top` to just before `bottom`, at each size from the smallest to the largest.
pub data Region { smallest: GridSize, largest: GridSize, top: Size = 0, bottom: Size = max_size }
  where top < smallest <= largest
    and top < bottom
    and top % block_size == 0
    and bottom % block_size == 0

pub fn whole_grid(size: GridSize) -> Region { Region { smallest: size, largest: size } }

pub spec fn Region.has(self, place: Place) -> Bool {
  @smallest <= place.size <= @largest
    and @top <= place.row < min(place.size, @bottom)
    and 0 <= place.column < place.size
}

pub fn Region.rows_at(self, size: GridSize) -> Int { min(size, @bottom) - @top }

// Whether these sizes are rising, and are all in the region.
pub spec fn Region.spans(self, sizes: [GridSize]) -> Bool {
  are_rising(sizes) and every size in sizes { @smallest <= size <= @largest }
}

pub spec fn are_rising(sizes: [GridSize]) -> Bool {
  every j in 0..sizes.size {
    every i in 0..j { sizes[i] < sizes[j] }
  }
}

// A region, and where its sizes are in the list of them all.
pub data Part { region: Region, start: Size, end: Size }

// How many rows these parts have between them, of the grid whose size is at this position.
pub spec fn rows_in(parts: [Part], at: Int, size: GridSize) -> Int {
  parts.sum(part => if part.start <= at < part.end {
    min(size, part.region.bottom) - part.region.top
  } else {
    0
  })
}

// Whether these parts have every row of every grid, just once.
pub spec fn cover(parts: [Part], sizes: [GridSize]) -> Bool {
  (every part in parts {
    part.start < part.end <= sizes.size and part.region.spans(sizes[part.start..part.end])
  })
    // At each size, a part starts where the one before it stopped, and the last ends with the grid.
    and (every k, part in parts {
      every at in part.start..min(part.end, sizes.size) {
        part.region.top == rows_in(parts[..k], at, sizes[at])
      }
    })
    and every at, size in sizes { rows_in(parts, at, size) == size }
}

// An answer that memorizes squares has hundreds of gates for a few small sizes, or for the first
// few rows, and hardly any for the rest once a circuit knows that it's past those.
pub fn parts_for(formula: Formula, sizes: [GridSize]) -> List<Part> {
  proved require are_rising(sizes)
  claim cover(result, sizes)

  if sizes.is_empty() { return [] }
  all = sizes.size
  if formula.nodes.size <= short_formula_nodes or all == 1 { return [part_of(sizes, 0, all)] }

  (named_size, named_row) = largest_named(formula)
  if named_size > 0 {
    cut = sizes.partition_point(size => size <= named_size)
    if cut == 0 or cut == all { return [part_of(sizes, 0, all)] }
    return [part_of(sizes, 0, cut), part_of(sizes, cut, all)]
  }

  rows = (named_row + 1).round_up(block_size)
  taller = sizes.partition_point(size => size <= rows)
  if taller == all { return [part_of(sizes, 0, all)] }
  [part_of(sizes, 0, all, bottom: rows), part_of(sizes, taller, all, top: rows)]
}

fn part_of(
  sizes: [GridSize],
  start: Size,
  end: Size,
  top: Size = 0,
  bottom: Size = max_size,
) -> Part {
  Part {
    region: Region { smallest: sizes[start], largest: sizes[end - 1], top, bottom },
    start,
    end,
  }
}

// Up to here, a second circuit would cost more than it could save.
const short_formula_nodes = 100

// Returns the largest numbers that n and r are compared with, or 0 for one that has none.
fn largest_named(formula: Formula) -> (Size, Size) {
  var size: Size = 0, row: Size = 0
  for node in formula.nodes {
    :binary(operator, left, right) = node else continue
    if not operator.is_comparison() { continue }
    match (formula.nodes[left], formula.nodes[right]) {
      (:size, :number(named)) | (:number(named), :size) => { size = max(size, Int(named)) }
      (:row, :number(named)) | (:number(named), :row) => { row = max(row, Int(named)) }
      else => {}
    }
  }

  (size, row)
}
