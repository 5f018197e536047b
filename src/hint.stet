// Looks for a comparison that may be off by one, or for two colors that are swapped.
//
// Nudges are ranked without parsing them, which is fast but only tested. So the change that wins is
// then parsed and judged as if the player had typed it, and that alone decides if it's offered.
part proofs/swaps

import ./effort { Budget, Nanoseconds }
import ./formula { Formula, Span, parse }
import ./grid { Trial }
import ./judge { Verdict, judge, trial_of, verdict_of, wrong_in_total }
import ./nudge as nudges { Nudge }
import ./plain
import ./puzzle { Puzzle }
import ./ranking
import ./report
import ./square { GridSize, Square, has_colors }

// Counts of wrong squares.
pub data Score { in_picture: Size, in_total: Int }

// The span is the part of the player's text that changes.
pub type Mistake = off_by_one(Span) | swapped

// The improved text is printed as it is.
pub data Hint { mistake: Mistake, improved: Text, before: Score, after: Score }

pub fn score(verdict: Verdict, pictured_size: GridSize) -> Score {
  claim every formula: Formula {
    every puzzle: Puzzle {
      if verdict.is_for(formula, puzzle) and puzzle.is_tested_at(pictured_size) {
        is_plain(result, formula, puzzle, pictured_size)
      }
    }
  } by {
    plain.count_finds_wrong_square(formula, puzzle, pictured_size)
  }

  Score { in_picture: verdict.wrong_at(pictured_size), in_total: verdict.total_wrong() }
}

spec fn is_plain(counted: Score, formula: Formula, puzzle: Puzzle, size: GridSize) -> Bool {
  counted.in_picture == plain.wrong_squares(formula, puzzle, size)
    and counted.in_total == wrong_in_total(formula, puzzle)
}

// Whether its text is a formula, which really has fewer wrong squares, and just as many as it says.
spec fn Hint.keeps_its_word(self, puzzle: Puzzle, size: GridSize) -> Bool {
  parse(@improved) returns typed
    and is_plain(@after, typed, puzzle, size)
    and @after.in_picture < @before.in_picture
    and @after.in_total < @before.in_total
}

// Whether there are two colors, and the plain evaluator gives the wrong one to every square of the
// picture that was shown.
spec fn swaps_colors(answer: Formula, puzzle: Puzzle) -> Bool {
  size = puzzle.shown_size()
  puzzle.palette().size == 2 and every row in 0..size {
    every column in 0..size { gives_other_color(answer, puzzle, row, column, size) }
  }
}

spec fn gives_other_color(
  answer: Formula,
  puzzle: Puzzle,
  row: Int,
  column: Int,
  size: GridSize,
) -> Bool {
  opaque
  if row < 0 or row >= size or column < 0 or column >= size { return false }
  square = plain.meaning(answer, answer.nodes.size - 1, plain.place_at(row, column, size))
  square is :value(value)
    and 0 <= value <= 1
    and value != puzzle.color_at(i32(row), i32(column), size)
}

// A hint is for the size that's pictured. A swap takes the place of a nudge, unless the nudge
// leaves no wrong square.
pub fn find(take trial: Trial, verdict: Verdict) -> Hint? {
  spec answer = (old trial).formula
  spec puzzle = (old trial).puzzle
  proved require verdict.is_for(trial.formula, trial.puzzle)
  claim if result is some(hint) {
    verdict.pictured_miss(puzzle) is some(pictured)
      and is_plain(hint.before, answer, puzzle, pictured.size)
      and hint.keeps_its_word(puzzle, pictured.size)
  }

  // An answer that paints the picture that was shown is never told to swap.
  claim if plain.wrong_squares(answer, puzzle, puzzle.shown_size()) == 0 {
    result?.mistake != :swapped
  }

  // Only a swapped answer is told that it is. Any other gets just its nudge, if it has one.
  claim if result?.mistake == :swapped {
    swaps_colors(answer, puzzle) and verdict.pictured_miss(puzzle)?.size == puzzle.shown_size()
  }

  claim if search_for(answer, puzzle, verdict) is some(search) {
    swapped = swaps_colors(answer, puzzle)
    nudge = search.best_nudge(budget_for(old trial, swapped))
    if swapped and nudge?.after.in_total != 0 {
      result == (search.tried_swap() else nudge)
    } else {
      result == nudge
    }
  }

  search = try search_for(trial.formula, trial.puzzle, verdict)
  can_swap = is_swapped(trial.formula, trial.puzzle, verdict)
  nudged = search.best_nudge(budget_for(trial, can_swap))
  if not can_swap or nudged?.after.in_total == 0 { return nudged }

  // An answer that's right at most other sizes would get worse, and so isn't told to swap.
  search.tried_swap() else nudged
}

// An answer that's to be improved, and its score with the picture at this size.
data Search { answer: read Formula, puzzle: Puzzle, size: GridSize, before: Score }

// Whether a hint starts from this search's score, and keeps its word.
spec fn Search.is_improved_by(self, hint: Hint) -> Bool {
  hint.before == @before and if @puzzle.is_tested_at(@size) { hint.keeps_its_word(@puzzle, @size) }
}

// This is none for an answer that's accepted.
fn search_for(answer: Formula, puzzle: Puzzle, verdict: Verdict) -> Search? {
  from answer

  size = (try verdict.pictured_miss(puzzle)).size
  Search { answer, puzzle, size, before: score(verdict, size) }
}

fn is_swapped(answer: Formula, puzzle: Puzzle, verdict: Verdict) -> Bool {
  proved require verdict.is_for(answer, puzzle)
  claim result == swaps_colors(answer, puzzle)

  // The count rules out most other answers, without painting them again.
  size = puzzle.shown_size()
  proof swapped_squares_are_all_wrong(answer, puzzle)
  proof plain.count_finds_wrong_square(answer, puzzle, size)
  if puzzle.palette().size != 2 or verdict.wrong_at(size) != size * size { return false }

  squares = grid.paint(answer, size)
  target = puzzle.target(size)
  proof grids_are_compared(answer, puzzle, squares, target)
  squares == target.map(color => Square.value(1 - i32(color)))
}

const millisecond: Nanoseconds = 1_000_000

// Rejecting an answer may take five times as long as its verdict, plus a second. The verdict is one
// of those five, and a swap is another. Some of the second is left for the picture, and for errors
// in the estimates. The reserve is enough to judge the nudge that's chosen.
//
// This takes the trial to free it, since a long answer's search is quicker if it reuses that
// memory.
fn budget_for(take trial: Trial, can_swap: Bool) -> Budget {
  one_verdict = effort.to_judge(trial)
  in_all = one_verdict * (if can_swap { 3 } else { 4 }) + 700 * millisecond
  reserve = one_verdict + 50 * millisecond
  Budget { left: in_all - reserve, reserve }
}

// Chooses a nudge from the shortlist, in one of three ways.
fn Search.best_nudge(self, allowed: Budget) -> Hint? {
  claim if result is some(hint) { hint.mistake is :off_by_one(_) and @is_improved_by(hint) }

  var budget = allowed
  candidates = @shortlist(edit budget)
  first = try candidates.first()

  // 1. One that mends the picture often mends every size, and then the rest needn't be counted.
  is_promising = first.in_picture == 0 and candidates.size > 1
  first_hint = if is_promising { @tried_nudge(first.nudge, edit budget) } else { none }
  if first_hint?.after.in_total == 0 { return first_hint }

  chosen = match @lowest_total(candidates, edit budget) {
    // 2. Otherwise it's the one that leaves the fewest wrong squares in total, if that's a gain.
    some((nudge, total)) => if total < @before.in_total { nudge } else { return none }

    // 3. With no totals to go by, it's the one that does the most for the picture.
    none => first.nudge
  }

  if chosen == first.nudge and first_hint is not none { return first_hint }
  budget.open_reserve()
  @tried_nudge(chosen, edit budget)
}

// An answer that memorizes squares has hundreds of comparisons, too many to judge every nudge to it
// at every size. This many covers any answer with up to eight comparisons.
const shortlist_size = 16

data Candidate { nudge: Nudge, in_picture: Size }

// Returns the nudges that do the most for the picture, from the best. Ties go to the earlier. In a
// very deep or costly nest, only the first nudges are tried.
fn Search.shortlist(self, edit budget: Budget) -> List<Candidate> {
  claim result.size <= shortlist_size
  claim every candidate in result { candidate.in_picture < @before.in_picture }

  all = nudges.all(@answer)
  var best = List<Candidate>()
  for i, in_picture in ranking.count_nudged(@answer, all, @puzzle, [@size], edit budget) {
    if in_picture >= @before.in_picture { continue }
    at = best.partition_point(candidate => candidate.in_picture <= in_picture)
    best.insert(at, Candidate { nudge: all[i], in_picture })
    best.truncate(shortlist_size)
  }

  best
}

// Returns the nudge that leaves the fewest wrong squares over all sizes, and how many. This is none
// if there's only one to choose from, or if the budget has no room to count any.
fn Search.lowest_total(self, candidates: [Candidate], edit budget: Budget) -> (Nudge, Size)? {
  if candidates.size == 1 { return none }
  listed = candidates.map(candidate => candidate.nudge)
  totals = ranking.count_nudged(@answer, listed, @puzzle, @puzzle.tested_sizes(), edit budget)
  lowest = try totals.find_min_by(total => total)
  (listed[lowest], totals[lowest])
}

// A nudge can wake a costly branch that the verdict had no need to run, so it has to be paid for.
fn Search.tried_nudge(self, nudge: Nudge, edit budget: Budget) -> Hint? {
  typed = retyped(nudge.applied_to(@answer))
  if not budget.can_lower(typed) { return none }
  trial = trial_of(typed, @puzzle)
  for counter in trial.counters {
    if not budget.try_pay(typed, counter) { return none }
  }

  @offer(:off_by_one(nudge.span(@answer)), typed, verdict_of(trial))
}

// This needs no budget, since it has much the same gates as the answer.
fn Search.tried_swap(self) -> Hint? {
  claim if result is some(hint) { @is_improved_by(hint) }

  typed = retyped("!({@answer.text})")
  @offer(:swapped, typed, judge(typed, @puzzle))
}

// Reads a text as a player would type it, once it has been printed on one line.
fn retyped(text: Str) -> Formula {
  var line = ""
  report.add_on_one_line(edit line, text)
  parse(line) catch _ { panic("a hint leaves a formula well formed") }
}

// This is none unless the typed formula's verdict is better, both in the picture and in total.
fn Search.offer(self, mistake: Mistake, typed: Formula, verdict: Verdict) -> Hint? {
  after = score(verdict, @size)
  if after.in_picture >= @before.in_picture or after.in_total >= @before.in_total { return none }
  Hint { mistake, improved: typed.text, before: @before, after }
}
