// Decides whether a formula answers a puzzle.
import ./formula { Formula }
import ./grid { Trial }
import ./plain { wrong_squares }
import ./puzzle { Puzzle }
import ./square { GridSize }

pub data Miss { size: GridSize, wrong_squares: Size }

// It has a miss for each tested size that fails, from the smallest.
pub data Verdict { misses: List<Miss> }

pub fn Verdict.is_accepted(self) -> Bool { @misses.is_empty() }

pub fn Verdict.smallest_miss(self) -> Miss? { @misses.first() }

pub fn Verdict.total_wrong(self) -> Int { @misses.sum(miss => miss.wrong_squares) }

// This is 0 at a size that isn't tested.
pub fn Verdict.wrong_at(self, size: GridSize) -> Size {
  @misses.first_where(miss => miss.size == size)?.wrong_squares else 0
}

// The miss to draw. It's at the size that the player was shown if that fails, since they know that
// picture, and otherwise at the smallest that fails.
pub fn Verdict.pictured_miss(self, puzzle: Puzzle) -> Miss? {
  @misses.first_where(miss => miss.size == puzzle.shown_size()) else @smallest_miss()
}

// Whether its counts are the plain evaluator's, for this formula.
pub spec fn Verdict.is_for(self, formula: Formula, puzzle: Puzzle) -> Bool {
  @misses.sum(miss => miss.wrong_squares) == wrong_in_total(formula, puzzle)
    and (every miss in @misses {
      puzzle.is_tested_at(miss.size)
        and miss.wrong_squares == wrong_squares(formula, puzzle, miss.size)
    })
    and every size: GridSize {
      fails_at(formula, puzzle, size) == @misses.any(miss => miss.size == size)
    }
}

pub fn judge(formula: Formula, puzzle: Puzzle) -> Verdict { verdict_of(trial_of(formula, puzzle)) }

// Compiles an answer for every size that the puzzle is tested at.
pub fn trial_of(formula: Formula, puzzle: Puzzle) -> Trial {
  Trial.new(formula, puzzle, puzzle.tested_sizes())
}

pub fn verdict_of(trial: Trial) -> Verdict {
  spec formula = trial.formula
  spec puzzle = trial.puzzle
  proved require trial.sizes == puzzle.tested_sizes()
  claim result.is_accepted() == every size: GridSize { not fails_at(formula, puzzle, size) }
  claim if result.smallest_miss() is some(smallest) {
    fails_at(formula, puzzle, smallest.size) and every size: GridSize {
      if size < smallest.size { not fails_at(formula, puzzle, size) }
    }
  }

  claim result.is_for(formula, puzzle)

  counts = trial.count_wrong()
  prove every size: GridSize {
    fails_at(formula, puzzle, size)
      == (puzzle.is_tested_at(size) and wrong_squares(formula, puzzle, size) > 0)
  } by {
    plain.count_finds_wrong_square(formula, puzzle, size)
  }

  prove counts == trial.sizes.map(size => wrong_squares(formula, puzzle, size))
  Verdict { misses: misses_among(trial.sizes, counts) }
}

// Whether a size is tested, and has a square at which the plain evaluator doesn't give the target.
pub spec fn fails_at(formula: Formula, puzzle: Puzzle, size: GridSize) -> Bool {
  opaque
  puzzle.is_tested_at(size) and any row in 0..size {
    any column in 0..size { plain.is_wrong(formula, puzzle, row, column, size) }
  }
}

pub spec fn wrong_in_total(formula: Formula, puzzle: Puzzle) -> Int {
  puzzle.tested_sizes().sum(size => wrong_squares(formula, puzzle, size))
}

// An accepted answer paints the very picture that the player was shown.
pub proof fn accepted_answer_paints_the_picture(
  formula: Formula,
  puzzle: Puzzle,
  row: Int,
  column: Int,
) {
  spec size = puzzle.shown_size()

  require 0 <= row < size, 0 <= column < size

  claim if judge(formula, puzzle) returns verdict and verdict.is_accepted() {
    if plain.square_at(formula, i32(row), i32(column), i32(size)) returns painted {
      painted == :value(i32(puzzle.target(size)[row * size + column]))
    }
  }

  prove if not fails_at(formula, puzzle, size) {
    not plain.is_wrong(formula, puzzle, row, column, size)
  }
}

fn misses_among(sizes: [GridSize], counts: [Size]) -> List<Miss> {
  require counts.size == sizes.size
  claim result.is_empty() == every i in 0..counts.size { counts[i] == 0 }
  claim if result.first() is some(miss) { is_first_miss(miss, sizes, counts) }
  claim result.sum(miss => miss.wrong_squares) == counts.sum()
  claim every miss in result { miss.wrong_squares > 0 }
  claim every miss in result {
    any i in 0..sizes.size { miss == Miss { size: sizes[i], wrong_squares: counts[i] } }
  }

  claim every i in 0..sizes.size {
    counts[i] == 0 or result.has(Miss { size: sizes[i], wrong_squares: counts[i] })
  }

  var misses = List<Miss>()
  misses.reserve(counts.count(count => count > 0))
  for i, size in sizes {
    if counts[i] > 0 { misses.push(Miss { size, wrong_squares: counts[i] }) }
  }

  misses
}

spec fn is_first_miss(miss: Miss, sizes: [GridSize], counts: [Size]) -> Bool {
  any i in 0..min(sizes.size, counts.size) {
    miss.size == sizes[i] and counts[i] > 0 and every j in 0..i { counts[j] == 0 }
  }
}
