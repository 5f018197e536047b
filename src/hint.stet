// Looks for a comparison that may be off by one.
//
// Nothing here is estimated. Each nudge's wrong squares are counted, and the counts are those that
// the player would get by typing it in.
import ./formula { Formula, Span, parse }
import ./grid
import ./judge { judge, wrong_at }
import ./nudge as nudges { Nudge }
import ./puzzle { Puzzle }
import ./square { GridSize }

// Counts of wrong squares.
pub data Score { in_picture: Size, in_total: Int }

// The span is the part of the player's text that changes.
pub data Hint { span: Span, improved: Text, after: Score }

// Returns the change that leaves the fewest wrong squares in total, of those on the shortlist.
// `before` is the answer's own score.
pub fn find(answer: Formula, puzzle: Puzzle, pictured_size: GridSize, before: Score) -> Hint? {
  claim if result is some(hint) {
    hint.after.in_picture < before.in_picture and hint.after.in_total < before.in_total
  }

  tested claim if result is some(hint) { hint.after == score(hint.improved, puzzle, pictured_size) }

  candidates = shortlist(answer, puzzle, pictured_size, before.in_picture)
  if candidates.is_empty() { return none }

  listed = candidates.map(candidate => candidate.nudge)
  totals = grid.count_nudged(answer, listed, puzzle, puzzle.tested_sizes())
  best = try totals.find_min_by(total => total)
  if totals[best] >= before.in_total { return none }

  Candidate { nudge, in_picture } = candidates[best]
  Hint {
    span: nudge.span(answer),
    improved: nudge.applied_to(answer),
    after: Score { in_picture, in_total: totals[best] },
  }
}

// What a player gets by typing in this text. Only claims and tests call it.
fn score(text: Str, puzzle: Puzzle, pictured_size: GridSize) -> Score {
  typed = parse(text) catch _ { panic("a nudge leaves a formula well formed") }
  Score {
    in_picture: wrong_at(typed, puzzle, pictured_size),
    in_total: judge(typed, puzzle).total_wrong(),
  }
}

// An answer that memorizes squares has hundreds of comparisons, too many to judge every nudge to it
// at every size. This many covers any answer with up to eight comparisons.
const shortlist_size = 16

data Candidate { nudge: Nudge, in_picture: Size }

// Returns the nudges that do the most for the picture, from the best. Ties go to the earlier.
fn shortlist(
  answer: Formula,
  puzzle: Puzzle,
  size: GridSize,
  wrong_before: Size,
) -> List<Candidate> {
  claim every candidate in result { candidate.in_picture < wrong_before }

  all = nudges.all(answer)
  var best = List<Candidate>()
  for i, in_picture in grid.count_nudged(answer, all, puzzle, [size]) {
    if in_picture >= wrong_before { continue }
    at = best.partition_point(candidate => candidate.in_picture <= in_picture)
    best.insert(at, Candidate { nudge: all[i], in_picture })
    best.truncate(shortlist_size)
  }

  best
}
