// Decides whether a formula answers a puzzle.
import ./formula { Formula }
import ./grid
import ./puzzle { Puzzle }
import ./square { GridSize }

pub data Miss { size: GridSize, wrong_squares: Size }

// It has a miss for each tested size that fails, from the smallest.
pub data Verdict { misses: List<Miss> }

pub fn Verdict.is_accepted(self) -> Bool { @misses.is_empty() }

pub fn Verdict.smallest_miss(self) -> Miss? { @misses.first() }

pub fn Verdict.total_wrong(self) -> Int { @misses.sum(miss => miss.wrong_squares) }

// This is 0 at a size that isn't tested.
pub fn Verdict.wrong_at(self, size: GridSize) -> Size {
  @misses.first_where(miss => miss.size == size)?.wrong_squares else 0
}

// The miss to draw. It's at the size that the player was shown if that fails, since they know that
// picture, and otherwise at the smallest that fails.
pub fn Verdict.pictured_miss(self, puzzle: Puzzle) -> Miss? {
  @misses.first_where(miss => miss.size == puzzle.shown_size) else @smallest_miss()
}

pub fn judge(formula: Formula, puzzle: Puzzle) -> Verdict {
  claim result.is_accepted() == every size: GridSize { not fails_at(formula, puzzle, size) }
  claim if result.smallest_miss() is some(smallest) {
    fails_at(formula, puzzle, smallest.size) and every size: GridSize {
      if size < smallest.size { not fails_at(formula, puzzle, size) }
    }
  }

  sizes = puzzle.tested_sizes()
  counts = grid.count_wrong(formula, puzzle, sizes)
  Verdict { misses: misses_among(sizes, counts) }
}

fn misses_among(sizes: [GridSize], counts: [Size]) -> List<Miss> {
  require counts.size == sizes.size
  claim result.is_empty() == every i in 0..counts.size { counts[i] == 0 }
  claim if result.first() is some(miss) { is_first_miss(miss, sizes, counts) }
  claim result.sum(miss => miss.wrong_squares) == counts.sum()

  var misses = List<Miss>()
  misses.reserve(counts.count(count => count > 0))
  for i, size in sizes {
    invariant misses.sum(miss => miss.wrong_squares) == counts[..i].sum()

    if counts[i] > 0 { misses.push(Miss { size, wrong_squares: counts[i] }) }
  }

  misses
}

spec fn is_first_miss(miss: Miss, sizes: [GridSize], counts: [Size]) -> Bool {
  any i in 0..min(sizes.size, counts.size) {
    miss.size == sizes[i] and counts[i] > 0 and every j in 0..i { counts[j] == 0 }
  }
}

spec fn fails_at(formula: Formula, puzzle: Puzzle, size: GridSize) -> Bool {
  sizes = puzzle.tested_sizes()
  counts = grid.count_wrong(formula, puzzle, sizes)
  puzzle.is_tested_at(size) and any i in 0..sizes.size { sizes[i] == size and counts[i] > 0 }
}
