// The text that the commands print, apart from a verdict.
import scan
import ./built_in { BuiltIn }
import ./formula { Formula }
import ./grid
import ./maker { BadSquare }
import ./picture { Cell, Panel, Style, Window }
import ./puzzle { Puzzle }
import ./square { GridSize, max_size }

pub const language: Str = embed "language.txt"

pub fn puzzle_list() -> Text {
  var text = "puzzle      par  practice\n"
  for puzzle in BuiltIn.all {
    text.add("{puzzle.name.pad_end(11)} {"{puzzle.par}".pad_start(3)}  {puzzle.topic}\n")
  }

  text + "\nStart with: paint show {BuiltIn.all[0].name}\n"
}

pub fn challenge(puzzle: Puzzle, has_color: Bool) -> Text {
  var text = "{puzzle.description()}\n\n"
  add_target(edit text, puzzle, has_color)
  text + """

    Here n is {puzzle.shown_size()}, but your formula has to work at {puzzle.sizes().description()} up to {max_size}.
    Par is {puzzle.par()} {if puzzle.par() == 1 { "character" } else { "characters" }}.

    """
}

pub fn add_target(edit text: Text, puzzle: Puzzle, has_color: Bool) {
  size = puzzle.shown_size()
  cells = puzzle.target(size).map(color => Cell.color(color))
  style = Style { palette: puzzle.palette(), has_color }
  style.draw(edit text, [Panel { cells }], size, Window { side: size })
}

pub fn drawing(formula: Formula, size: GridSize, has_color: Bool) -> Text {
  style = Style { palette: [:white, :blue, :red, :yellow], has_color }
  cells = grid.paint(formula, size).map(square => style.cell_for(square))
  var text = ""
  style.draw(edit text, [Panel { cells }], size, Window { side: size })
  text
}

pub fn numbers(formula: Formula, size: GridSize) -> Text {
  picture.numbers(grid.paint(formula, size), size)
}

pub fn bad_square(bad: BadSquare) -> Text {
  place = "at size {bad.size}, r = {bad.row}, c = {bad.column}"
  match bad.found {
    :value(value) => "{place}, the formula gives {value}, which is not a color"
    :fault(fault) => "{place}, the formula {fault.description}"
  }
}

pub fn syntax_error(source: Str, error: scan.ParseError) -> Text {
  var text = "{error.message}\n"
  point_at(edit text, source, error.offset, error.offset + 1)
  text
}

// Quotes the formula around start..end, with carets under that part. All that's before `start` was
// read by the parser, so it's ASCII, and each byte takes one column.
pub fn point_at(edit text: Text, source: Str, start: Size, end: Size) {
  (before, rest) = (source[..start].last_bytes(context_bytes), source[start..])
  shown = rest.first_bytes(end - start + context_bytes)
  dots = if before.size < start { "..." } else { "" }
  text.add("    {dots}")
  add_on_one_line(edit text, source[start - before.size..start + shown.size])
  text.add(if shown.size < rest.size { "...\n    " } else { "\n    " })
  for _ in 0..dots.size + before.size { text.push(' ') }
  for _ in start..end { text.push('^') }
}

const context_bytes = 30

pub fn add_on_one_line(edit text: Text, source: Str) {
  for char in source.chars { text.push_char(as_quoted(char)) }
}

// Only a space that the parser skips may look like one.
fn as_quoted(char: Char) -> Char {
  if u8.of(Int(char)) is some(byte) and byte.is_space() { return ' ' }
  if char.is_space() or char.is_unsafe_to_print() { '\u{fffd}' } else { char }
}
