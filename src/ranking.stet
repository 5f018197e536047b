// Counts the wrong squares that nudges would leave, many at a time, so that a hint can rank them.
import ./circuit { Circuit, Count }
import ./counter { Counter }
import ./effort { Budget }
import ./formula { Formula, parse }
import ./grid { mismatch }
import ./nudge as nudging { Nudge }
import ./plain
import ./puzzle { Puzzle }
import ./region { Part, Region }
import ./square { GridSize }
import ./variants { Variants }

// One nudge can take as much work as the whole formula, so counting them all could take the square
// of its length. A circuit is run and dropped once its growth and the links that were followed come
// to this much, and only so many circuits are made.
const usual_batch_work = 1 << 17
const max_batches = 16

// Counts the wrong squares that each nudge would leave, over all of these rising sizes. If the
// batches or the budget run out, only the first of the nudges get a count.
pub fn count_nudged(
  formula: Formula,
  nudges: [Nudge],
  puzzle: Puzzle,
  sizes: [GridSize],
  edit budget: Budget,
  batch_work: Size = usual_batch_work,
) -> List<Size> {
  require every i in 1..sizes.size { sizes[i - 1] < sizes[i] }
  claim result.size <= nudges.size
  claim result.size >= min(nudges.size, max_batches) or add_batch returned none

  // A total is the plain evaluator's for the text that the nudge makes.
  tested claim if parse(formula.text) returns parsed and parsed == formula {
    every i, nudge in nudges[..result.size] {
      if nudging.all(formula).has(nudge) {
        retyped = parse(nudge.applied_to(formula))
        result[i] == sizes.sum(size => plain.count_wrong(retyped, puzzle, size))
      }
    }
  }

  var totals = List.filled(nudges.size, Size(0))
  for Part { region: area, start, end } in region.parts_for(formula, sizes) {
    var done = 0
    for _ in 0..max_batches {
      if done == totals.size { break }
      done += add_batch(
        formula,
        nudges[done..totals.size],
        puzzle,
        area,
        sizes[start..end],
        edit totals[done..],
        edit budget,
        batch_work,
      ) else break
    }

    totals.truncate(done)
  }

  totals
}

// Adds to the totals for as many of the nudges as fit in one circuit, and returns how many did.
// This is none if the budget has no room for that circuit.
fn add_batch(
  formula: Formula,
  nudges: [Nudge],
  puzzle: Puzzle,
  area: Region,
  sizes: [GridSize],
  edit totals: [Size],
  edit budget: Budget,
  batch_work: Size = usual_batch_work,
) -> Size? {
  proved require area.spans(sizes)
  claim if result is none {
    Budget.can_lower returned false or Budget.try_pay returned false
  }

  claim if result is some(added) { min(nudges.size, 1) <= added <= nudges.size }

  if not budget.can_lower(formula) { return none }
  var gates = Circuit.new(area, puzzle), wrong = List<Count>(), links = 0
  wrong.reserve(nudges.size)
  variants = Variants.new(formula, edit gates)
  work_limit = gates.footprint() + batch_work
  for nudge in nudges {
    (outcome, followed) = variants.nudged(formula, edit gates, nudge)
    wrong.push(gates.count(mismatch(edit gates, outcome, puzzle)))
    links += followed
    if gates.footprint() + links > work_limit { break }
  }

  batch = Counter.new(gates, wrong, sizes)
  if not budget.try_pay(formula, batch, links) { return none }
  for i, total in batch.sweep().totals { totals[i] += total }
  batch.counts.size
}
