// What a player is told about their answer.
import ./formula { Formula }
import ./grid
import ./hint { Hint, Score }
import ./judge { Miss, Verdict }
import ./picture { Cell, Panel, Style, Window }
import ./puzzle { Puzzle }
import ./report
import ./square { GridSize, Square }

pub fn for_verdict(verdict: Verdict, answer: Formula, puzzle: Puzzle, has_color: Bool) -> Text {
  (some(smallest), some(pictured)) = (verdict.smallest_miss(), verdict.pictured_miss(puzzle))
    else return acceptance(answer, puzzle, has_color)

  extent = "fails at {verdict.misses.size} of the {puzzle.tested_sizes().size} sizes"
  summary = if pictured.size == puzzle.shown_size {
    "It {extent}."
  } else {
    "It matches the picture at size {puzzle.shown_size}, but {extent}."
  }

  var paragraphs: List<Text> = [
    "Not yet. The smallest failing size is {smallest.size}.\n{summary}\n",
    difference(answer, puzzle, pictured, has_color),
  ]

  before = Score { in_picture: pictured.wrong_squares, in_total: verdict.total_wrong() }
  if hint.find(answer, puzzle, pictured.size, before) is some(found) {
    paragraphs.push(advice(answer, before, found, pictured.size))
  }

  paragraphs.push("Length: {characters(answer)}. Par is {puzzle.par}.\n")
  paragraphs.join("\n")
}

fn acceptance(answer: Formula, puzzle: Puzzle, has_color: Bool) -> Text {
  over = answer.length() - puzzle.par
  standing = if over < 0 {
    "{-over} under par!"
  } else if over == 0 {
    "right on par."
  } else {
    "{over} over par."
  }

  """
    Accepted! It matches at all {puzzle.tested_sizes().size} sizes.

    {report.target_picture(puzzle, has_color)}
    Length: {characters(answer)}, {standing}

    """
}

fn advice(answer: Formula, before: Score, found: Hint, size: GridSize) -> Text {
  Hint { span, improved, after } = found
  """
    Hint: this comparison may be off by one.
    {report.pointing_at(answer.text, span.start, span.end)}
    Try:
        {report.on_one_line(improved)}
    Wrong squares would drop from {before.in_picture.with_commas()} to {after.in_picture.with_commas()} at size {size},
    and from {before.in_total.with_commas()} to {after.in_total.with_commas()} over all sizes.

    """
}

fn characters(answer: Formula) -> Text { answer.length().with_noun("character", "characters") }

fn difference(answer: Formula, puzzle: Puzzle, miss: Miss, has_color: Bool) -> Text {
  size = miss.size
  style = Style { palette: puzzle.palette(), has_color }
  target = puzzle.target(size)
  squares = grid.paint(answer, size)
  marks = List.filled_by(squares.size, at => mark(squares[at], target[at]))
  first = marks.find_where(cell => cell is not :right) else panic("a miss has a wrong square")
  (row, column) = (first / size, first % size)
  window = picture.window_around(row, column, size)
  panels = [
    Panel { title: "target", cells: target.map(color => Cell.color(color)) },
    Panel { title: "yours", cells: squares.map(square => style.cell_for(square)) },
    Panel { title: "difference", cells: marks },
  ]

  """
    {caption(miss, window)}

    {style.draw(panels, size, window)}
    The first is at r = {row}, c = {column}. It should be {target[first]}, but your formula {outcome(squares[first])}.

    """
}

fn mark(square: Square, color: u8) -> Cell {
  match square {
    :value(value) => if value == color { :right } else { :wrong }
    :fault(_) => :fault
  }
}

fn caption(miss: Miss, window: Window) -> Text {
  total = miss.size * miss.size
  squares = "{total.with_commas()} {if total == 1 { "square" } else { "squares" }}"
  count = "At size {miss.size}, it gets {miss.wrong_squares.with_commas()} of {squares} wrong"
  if window.side == miss.size { return "{count}:" }
  last = window.side - 1
  rows = "rows {window.top} to {window.top + last}"
  "{count}.\nHere are {rows} and columns {window.left} to {window.left + last}:"
}

fn outcome(square: Square) -> Text {
  match square {
    :value(value) => "gives {value}"
    :fault(fault) => fault.description
  }
}
