// Looks for a comparison that may be off by one.
//
// Nothing here is estimated. Each edit is made to the text, which is then parsed and judged as if
// the player had typed it.
import parallel
import ./formula { Formula, Span, parse }
import ./judge { judge, wrong_at }
import ./nudge as nudges { Nudge }
import ./puzzle { Puzzle }
import ./square { GridSize }

// Counts of wrong squares.
pub data Score { in_picture: Size, in_total: Int }

// The span is the part of the player's text that changes.
pub data Hint { span: Span, improved: Formula, before: Score, after: Score }

// Returns the change that leaves the fewest wrong squares in total, of those on the shortlist.
pub fn find(answer: Formula, puzzle: Puzzle, pictured_size: GridSize) -> Hint? {
  tested claim if result is some(hint) {
    hint.before == score(answer, puzzle, pictured_size)
      and hint.after == score(hint.improved, puzzle, pictured_size)
      and hint.after.in_picture < hint.before.in_picture
      and hint.after.in_total < hint.before.in_total
  }

  candidates = shortlist(answer, puzzle, pictured_size)
  if candidates.is_empty() { return none }

  before = score(answer, puzzle, pictured_size)
  var best: Hint? = none
  for nudge in candidates {
    improved = nudged(answer, nudge)
    after = score(improved, puzzle, pictured_size)
    to_beat = best?.after.in_total else before.in_total
    if after.in_picture < before.in_picture and after.in_total < to_beat {
      best = Hint { span: nudge.span, improved, before, after }
    }
  }

  best
}

fn score(answer: Formula, puzzle: Puzzle, pictured_size: GridSize) -> Score {
  Score {
    in_picture: wrong_at(answer, puzzle, pictured_size),
    in_total: judge(answer, puzzle).total_wrong(),
  }
}

// An answer that memorizes squares has hundreds of comparisons, and judging every nudge to it at
// every size would take minutes. This many covers any answer with up to eight comparisons.
const shortlist_size = 16

// Returns the nudges that do the most for the picture.
fn shortlist(answer: Formula, puzzle: Puzzle, size: GridSize) -> List<Nudge> {
  wrong_before = wrong_at(answer, puzzle, size)
  tried = parallel.map(nudges.all(answer), nudge => {
    (nudge, wrong_at(nudged(answer, nudge), puzzle, size))
  })

  helpful = tried.filter(((_, wrong)) => wrong < wrong_before).sorted_by(((_, wrong)) => wrong)
  helpful.first_items(shortlist_size).map(((nudge, _)) => nudge)
}

fn nudged(answer: Formula, nudge: Nudge) -> Formula {
  parse(nudge.applied_to(answer.text)) catch _ { panic("a nudge leaves a formula well formed") }
}
