// What an answer is judged against.
import ./built_in { BuiltIn }
import ./custom { Custom }
import ./picture { Palette }
import ./sizes { Sizes }
import ./square { Coordinate, GridSize, has_colors, max_size }

// Each circuit keeps its puzzle, so a teacher's pictures are shared and not copied.
pub type Puzzle = built_in(BuiltIn) | custom(Frozen<Custom>)

pub fn Puzzle.description(self) -> Str {
  match self {
    :built_in(puzzle) => puzzle.description()
    :custom(puzzle) => puzzle.design.description
  }
}

pub fn Puzzle.palette(self) -> Palette {
  match self {
    :built_in(puzzle) => puzzle.palette()
    :custom(puzzle) => puzzle.design.palette
  }
}

pub fn Puzzle.sizes(self) -> Sizes {
  match self {
    :built_in(puzzle) => puzzle.sizes
    :custom(puzzle) => puzzle.design.sizes
  }
}

pub fn Puzzle.shown_size(self) -> GridSize {
  match self {
    :built_in(puzzle) => puzzle.shown_size
    :custom(puzzle) => puzzle.design.shown_size
  }
}

pub fn Puzzle.par(self) -> Int {
  match self {
    :built_in(puzzle) => puzzle.par
    :custom(puzzle) => puzzle.par
  }
}

pub fn Puzzle.is_tested_at(self, size: GridSize) -> Bool { @sizes().has(size) }

// The sizes are in rising order.
pub fn Puzzle.tested_sizes(self) -> List<GridSize> {
  claim every size: GridSize { result.has(size) == @is_tested_at(size) }
  claim every j in 0..result.size {
    every i in 0..j { result[i] < result[j] }
  }

  claim result.is_sorted()

  var sizes = List<GridSize>()
  sizes.reserve(max_size)
  for size in 1..max_size + 1 {
    if @is_tested_at(size) { sizes.push(size) }
  }

  sizes
}

// It's what the claims mean by a square's color.
pub spec fn Puzzle.color_at(self, row: Coordinate, column: Coordinate, size: GridSize) -> Int {
  match self {
    :built_in(puzzle) => puzzle.color_at(row, column, size)
    :custom(puzzle) => puzzle.color_at(row, column, size)
  }
}

// Every square's color is in its puzzle's palette.
pub proof fn color_is_in_palette(
  puzzle: Puzzle,
  row: Coordinate,
  column: Coordinate,
  size: GridSize,
) {
  require row < size, column < size
  claim 0 <= puzzle.color_at(row, column, size) < puzzle.palette().size
}

// Returns each square's color number, row by row.
pub fn Puzzle.target(self, size: GridSize) -> List<u8> {
  claim has_colors(result, size, (row, column, color) => color == @color_at(row, column, size))

  match self {
    :built_in(puzzle) => puzzle.target(size)
    :custom(puzzle) => puzzle.bitmap(size).colors()
  }
}
