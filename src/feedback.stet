// What a player is told about their answer.
import ./formula { Formula }
import ./grid { Trial }
import ./hint { Hint }
import ./judge { Miss, Verdict }
import ./picture { Cell, Panel, Style, Window }
import ./puzzle { Puzzle }
import ./report
import ./square { GridSize, Square }

// Room for a reply without color, so that it's seldom moved as it grows.
const usual_reply_bytes = 2048

pub fn for_verdict(verdict: Verdict, take trial: Trial, has_color: Bool) -> Text {
  proved require verdict.is_for(trial.formula, trial.puzzle)
  claim result.starts_with("Accepted!") == verdict.is_accepted()
  claim if verdict.smallest_miss() is some(smallest) {
    result.starts_with("Not yet. The smallest failing size is {smallest.size}.\n")
  }

  // The only advice is a hint that was found for this answer, at the size that's drawn.
  claim before add_advice(_, advised, found, size) {
    advised == (old trial).formula
      and verdict.pictured_miss((old trial).puzzle)?.size == size
      and hint.find(old trial, verdict) == found
  }

  (some(smallest), some(pictured)) = (verdict.smallest_miss(), verdict.pictured_miss(trial.puzzle))
    else return "Accepted! " + acceptance(trial.formula, trial.puzzle, has_color)

  "Not yet. The smallest failing size is {smallest.size}.\n"
    + rejection(verdict, pictured, trial, has_color)
}

fn rejection(verdict: Verdict, pictured: Miss, take trial: Trial, has_color: Bool) -> Text {
  proved require verdict.is_for(trial.formula, trial.puzzle)

  answer = trial.formula
  puzzle = trial.puzzle

  // This frees the trial, and so the picture can reuse its memory.
  advice = hint.find(trial, verdict)

  var text = "It "
  text.reserve(usual_reply_bytes)
  if pictured.size != puzzle.shown_size() {
    text.add("matches the picture at size {puzzle.shown_size()}, but ")
  }

  text.add("fails at {verdict.misses.size} of the {puzzle.tested_sizes().size} sizes.\n\n")
  add_difference(edit text, answer, puzzle, pictured, has_color)

  if advice is some(found) { add_advice(edit text, answer, found, pictured.size) }

  text.add("Length: {characters(answer)}. Par is {puzzle.par()}.\n")
  text
}

fn acceptance(answer: Formula, puzzle: Puzzle, has_color: Bool) -> Text {
  var text = "It matches at all {puzzle.tested_sizes().size} sizes.\n\n"
  text.reserve(usual_reply_bytes)
  report.add_target(edit text, puzzle, has_color)
  text.add("\nLength: {characters(answer)}, ")
  over = answer.length() - puzzle.par()
  if over < 0 {
    text.add("{-over} under par!\n")
  } else if over == 0 {
    text.add("right on par.\n")
  } else {
    text.add("{over} over par.\n")
  }

  text
}

fn add_advice(edit text: Text, answer: Formula, found: Hint, size: GridSize) {
  Hint { mistake, improved, before, after } = found
  match mistake {
    :off_by_one(span) => {
      text.add("Hint: this comparison may be off by one.\n")
      report.point_at(edit text, answer.text, span.start, span.end)
    }
    :swapped => text.add("Hint: your two colors may be swapped.")
  }

  text.add("""

    Try:
        {improved}
    Wrong squares would drop from {before.in_picture.with_commas()} to {after.in_picture.with_commas()} at size {size},
    and from {before.in_total.with_commas()} to {after.in_total.with_commas()} over all sizes.


    """)
}

fn characters(answer: Formula) -> Text { answer.length().with_noun("character", "characters") }

fn add_difference(edit text: Text, answer: Formula, puzzle: Puzzle, miss: Miss, has_color: Bool) {
  size = miss.size
  style = Style { palette: puzzle.palette(), has_color }
  target = puzzle.target(size)
  squares = grid.paint(answer, size)
  marks = List.filled_by(squares.size, at => mark(squares[at], target[at]))
  first = marks.find_where(cell => cell is not :right) else panic("a miss has a wrong square")
  (row, column) = (first / size, first % size)
  window = picture.window_around(row, column, size)
  panels = [
    Panel { title: "target", cells: target.map(color => Cell.color(color)) },
    Panel { title: "yours", cells: squares.map(square => style.cell_for(square)) },
    Panel { title: "difference", cells: marks },
  ]

  add_caption(edit text, miss, window)
  style.draw(edit text, panels, size, window)
  text.add(
    "\nThe first is at r = {row}, c = {column}. It should be {target[first]}, but your formula "
  )
  match squares[first] {
    :value(value) => text.add("gives {value}.\n\n")
    :fault(fault) => text.add("{fault.description}.\n\n")
  }
}

fn mark(square: Square, color: u8) -> Cell {
  match square {
    :value(value) => if value == color { :right } else { :wrong }
    :fault(_) => :fault
  }
}

fn add_caption(edit text: Text, miss: Miss, window: Window) {
  total = miss.size * miss.size
  text.add(
    "At size {miss.size}, it gets {miss.wrong_squares.with_commas()} of {total.with_commas()} "
  )
  text.add(if total == 1 { "square wrong" } else { "squares wrong" })
  if window.side < miss.size {
    last = window.side - 1
    text.add(".\nHere are rows {window.top} to {window.top + last}")
    text.add(" and columns {window.left} to {window.left + last}")
  }

  text.add(":\n\n")
}
