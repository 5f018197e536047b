// Draws grids as text. A square is two characters wide, so that it looks square.
import ./square { GridSize, Square }

pub table Ink | code: Int {  // The code is one of a terminal's 256 colors.
  white       | 255
  black       | 236
  red         | 160
  blue        | 26
  yellow      | 220
  green       | 34
}

// Without color, each color number has a shade.
const shades: [Str; 4] = ["· ", "██", "▒▒", "░░"]

// A color's number is its position here.
pub type Palette = List<Ink> where it.size <= shades.size

pub data Style { palette: Palette, has_color: Bool }

pub type Cell = color(u8) | not_a_color | fault | right | wrong

// The part of a grid that's drawn.
pub data Window { top: Size = 0, left: Size = 0, side: GridSize }

// Three panels of this many squares fit in 80 columns.
const max_window_side = 12

pub fn window_around(row: Size, column: Size, size: GridSize) -> Window {
  require row < size, column < size
  claim result.top <= row < result.top + result.side <= size
  claim result.left <= column < result.left + result.side <= size

  side = min(size, max_window_side)
  Window {
    top: (row - side / 2).clamp(0, size - side),
    left: (column - side / 2).clamp(0, size - side),
    side,
  }
}

// It has a cell for each square of the whole grid, row by row.
pub data Panel { title: Str = "", cells: List<Cell> }

pub fn Style.cell_for(self, square: Square) -> Cell {
  match square {
    :value(value) if 0 <= value < @palette.size => :color(u8(value))
    :value(_) => :not_a_color
    :fault(_) => :fault
  }
}

fn Style.add_glyph(self, edit text: Text, cell: Cell) {
  match cell {
    :color(number) if @has_color => text.add("\u{1b}[48;5;{@palette[number].code}m  \u{1b}[0m")
    :color(number) => text.add(shades[number])
    :not_a_color => text.add("??")
    :fault => @add_alarming(edit text, "!!")
    :right => text.add("· ")
    :wrong => @add_alarming(edit text, "><")
  }
}

fn Style.add_alarming(self, edit text: Text, glyph: Str) {
  if @has_color { text.add("\u{1b}[1;31m{glyph}\u{1b}[0m") } else { text.add(glyph) }
}

const margin = "    "
const gap = "  "

// Draws the panels side by side, with a key below them. A column is headed by its last digit.
pub fn Style.draw(self, edit text: Text, panels: [Panel], size: GridSize, window: Window) {
  require window.top + window.side <= size, window.left + window.side <= size

  width = 2 * window.side
  if panels.any(panel => not panel.title.is_empty()) {
    text.add(margin)
    for panel in panels {
      text.add(panel.title)
      add_spaces(edit text, max(width - panel.title.size, 0) + gap.size)
    }

    end_line(edit text)
  }

  text.add(margin)
  add_strips(edit text, panels, window, (edit line, _, column) => line.add("{column % 10} "))
  for row in window.top..window.top + window.side {
    add_spaces(edit text, if row < 10 { 2 } else if row < 100 { 1 } else { 0 })
    text.add("{row} ")
    add_strips(edit text, panels, window, (edit line, panel, column) => {
      @add_glyph(edit line, panel.cells[row * size + column])
    })
  }

  text.add("\n{margin}")
  @add_key(edit text, panels)
}

// Finishes a line, with two characters for each of the window's columns in each panel.
fn add_strips(edit text: Text, panels: [Panel], window: Window, add: fn(edit Text, Panel, Size)) {
  for panel in panels {
    for column in window.left..window.left + window.side { add(edit text, panel, column) }

    // A tiny panel is narrower than its title.
    add_spaces(edit text, max(panel.title.size - 2 * window.side, 0) + gap.size)
  }

  end_line(edit text)
}

fn add_spaces(edit text: Text, count: Size) {
  for _ in 0..count { text.push(' ') }
}

fn end_line(edit text: Text) {
  text.truncate(text.trim_end().size)
  text.push('\n')
}

const marks: [(Cell, Str); 3] = [
  (:wrong, "wrong"),
  (:not_a_color, "not a color"),
  (:fault, "error"),
]

fn Style.add_key(self, edit text: Text, panels: [Panel]) {
  for number, ink in @palette {
    @add_glyph(edit text, :color(u8(number)))
    text.add(" {number} {ink.name}   ")
  }

  for (cell, meaning) in marks {
    if not panels.any(panel => panel.cells.has(cell)) { continue }
    @add_glyph(edit text, cell)
    text.add(" {meaning}   ")
  }

  end_line(edit text)
}

// Lists the squares' values in columns, with ! for an error.
pub fn numbers(squares: [Square], size: GridSize) -> Text {
  words = squares.map(square => if square is :value(value) { "{value}" } else { "!" })
  var width = 0, text = ""
  for word in words { width = max(width, word.size) }
  for row in words.chunks(size) {
    text.add(row.map(word => word.pad_start(width)).join(" ") + "\n")
  }

  text
}
