// Draws grids as text. A square is two characters wide, so that it looks square.
import ./square { GridSize, Square }

pub table Ink | code: Int {  // The code is one of a terminal's 256 colors.
  white       | 255
  black       | 236
  red         | 160
  blue        | 26
  yellow      | 220
  green       | 34
}

// Without color, each color number has a shade.
const shades: [Str; 4] = ["· ", "██", "▒▒", "░░"]

// A color's number is its position here.
pub type Palette = List<Ink> where it.size <= shades.size

pub data Style { palette: Palette, has_color: Bool }

pub type Cell = color(Size) | not_a_color | fault | right | wrong

// The part of a grid that's drawn.
pub data Window { top: Size = 0, left: Size = 0, side: GridSize }

// Three panels of this many squares fit in 80 columns.
const max_window_side = 12

pub fn window_around(row: Size, column: Size, size: GridSize) -> Window {
  require row < size, column < size
  claim result.top <= row < result.top + result.side <= size
  claim result.left <= column < result.left + result.side <= size

  side = min(size, max_window_side)
  Window {
    top: (row - side / 2).clamp(0, size - side),
    left: (column - side / 2).clamp(0, size - side),
    side,
  }
}

// It has a cell for each square of the whole grid, row by row.
pub data Panel { title: Text = "", cells: List<Cell> }

pub fn Style.cell_for(self, square: Square) -> Cell {
  match square {
    :value(value) if 0 <= value < @palette.size => :color(Int(value))
    :value(_) => :not_a_color
    :fault(_) => :fault
  }
}

fn Style.glyph(self, cell: Cell) -> Text {
  match cell {
    :color(number) if @has_color => "\u{1b}[48;5;{@palette[number].code}m  \u{1b}[0m"
    :color(number) => shades[number]
    :not_a_color => "??"
    :fault => @alarming("!!")
    :right => "· "
    :wrong => @alarming("><")
  }
}

fn Style.alarming(self, glyph: Str) -> Text {
  if @has_color { "\u{1b}[1;31m{glyph}\u{1b}[0m" } else { glyph }
}

const margin = "    "
const gap = "  "

// Draws the panels side by side, with a key below them. A column is headed by its last digit.
pub fn Style.draw(self, panels: [Panel], size: GridSize, window: Window) -> Text {
  require window.top + window.side <= size, window.left + window.side <= size

  var lines = List<Text>()
  width = 2 * window.side
  titles = panels.map(panel => panel.title.pad_end(width)).join(gap)
  if not titles.is_blank() { lines.push(margin + titles) }
  digits = List.filled_by(window.side, i => "{(window.left + i) % 10} ").join("")
  lines.push(margin + panels.map(panel => digits + panel.padding(width)).join(gap))
  for row in window.top..window.top + window.side {
    start = row * size + window.left
    strips =
      panels.map(panel => @strip(panel.cells[start..start + window.side]) + panel.padding(width))
    lines.push("{row} ".pad_start(margin.size) + strips.join(gap))
  }

  lines.push("")
  lines.push(margin + @key(panels))
  lines.map(line => "{line.trim_end()}\n").join("")
}

// A tiny panel is narrower than its title.
fn Panel.padding(self, width: Size) -> Text { " ".repeat(max(@title.size - width, 0)) }

fn Style.strip(self, cells: [Cell]) -> Text { cells.map(cell => @glyph(cell)).join("") }

fn Style.key(self, panels: [Panel]) -> Text {
  var entries = List<Text>()
  for number, ink in @palette { entries.push("{@glyph(:color(number))} {number} {ink.name}") }
  marks = [(Cell.wrong, "wrong"), (Cell.not_a_color, "not a color"), (Cell.fault, "error")]
  for (cell, meaning) in marks {
    if panels.any(panel => panel.cells.has(cell)) { entries.push("{@glyph(cell)} {meaning}") }
  }

  entries.join("   ")
}

// Lists the squares' values in columns, with ! for an error.
pub fn numbers(squares: [Square], size: GridSize) -> Text {
  words = squares.map(square => if square is :value(value) { "{value}" } else { "!" })
  var width = 0, text = ""
  for word in words { width = max(width, word.size) }
  for row in words.chunks(size) {
    text.add(row.map(word => word.pad_start(width)).join(" ") + "\n")
  }

  text
}
