// The text that the commands print, apart from a verdict.
import scan
import ./formula { Formula }
import ./grid
import ./picture { Cell, Panel, Style, Window }
import ./puzzle { Puzzle }
import ./square { GridSize, max_size }

pub const language: Str = embed "language.txt"

pub fn puzzle_list() -> Text {
  var text = "puzzle      par  practice\n"
  for puzzle in Puzzle.all {
    text.add("{puzzle.name.pad_end(11)} {"{puzzle.par}".pad_start(3)}  {puzzle.topic}\n")
  }

  text + "\nStart with: paint show {Puzzle.all[0].name}\n"
}

pub fn challenge(puzzle: Puzzle, has_color: Bool) -> Text {
  """
    {puzzle.description()}

    {target_picture(puzzle, has_color)}
    Here n is {puzzle.shown_size}, but your formula has to work at {puzzle.sizes.description} up to {max_size}.
    Par is {puzzle.par} characters.

    """
}

pub fn target_picture(puzzle: Puzzle, has_color: Bool) -> Text {
  size = puzzle.shown_size
  cells = puzzle.target(size).map(color => Cell.color(color))
  Style { palette: puzzle.palette(), has_color }.draw([Panel { cells }], size, Window {
    side: size,
  })
}

pub fn drawing(formula: Formula, size: GridSize, has_color: Bool) -> Text {
  style = Style { palette: [:white, :blue, :red, :yellow], has_color }
  cells = grid.paint(formula, size).map(square => style.cell_for(square))
  style.draw([Panel { cells }], size, Window { side: size })
}

pub fn numbers(formula: Formula, size: GridSize) -> Text {
  picture.numbers(grid.paint(formula, size), size)
}

pub fn syntax_error(text: Str, error: scan.ParseError) -> Text {
  "{error.message}\n{pointing_at(text, error.offset, error.offset + 1)}"
}

// Quotes the formula around start..end, with carets under that part. All that's before `start` was
// read by the parser, so it's ASCII, and each byte takes one column.
pub fn pointing_at(text: Str, start: Size, end: Size) -> Text {
  before = shortened_at_start(text[..start])
  rest = text[start..]
  shown = rest.first_bytes(end - start + context_bytes)
  after = if shown.size < rest.size { "{shown}..." } else { "{shown}" }
  "    {on_one_line(before + after)}\n    {" ".repeat(before.size)}{"^".repeat(end - start)}"
}

const context_bytes = 30

fn shortened_at_start(text: Str) -> Text {
  if text.size > context_bytes { "...{text.last_bytes(context_bytes)}" } else { text }
}

pub fn on_one_line(text: Str) -> Text {
  var line = ""
  for char in text.chars {
    line.push_char(if char.is_space() { ' ' } else { char })
  }

  line
}
