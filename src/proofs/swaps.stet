// Why a count and a comparison of two lists tell whether an answer is swapped.
part of hint

proof fn swapped_squares_are_all_wrong(answer: Formula, puzzle: Puzzle) {
  spec size = puzzle.shown_size()

  claim if swaps_colors(answer, puzzle) { plain.wrong_squares(answer, puzzle, size) == size * size }

  if swaps_colors(answer, puzzle) { swapped_rows_are_wrong(answer, puzzle, size) }
}

proof fn swapped_rows_are_wrong(answer: Formula, puzzle: Puzzle, rows: Int) {
  spec size = puzzle.shown_size()

  require swaps_colors(answer, puzzle), 0 <= rows <= size

  claim plain.wrong_in_rows(answer, puzzle, 0, rows, size) == rows * size

  decreases rows

  if rows > 0 {
    swapped_rows_are_wrong(answer, puzzle, rows - 1)
    prove every column in 0..size { plain.is_wrong(answer, puzzle, rows - 1, column, size) }
  }
}

proof fn grids_are_compared(answer: Formula, puzzle: Puzzle, squares: [Square], target: [u8]) {
  spec size = puzzle.shown_size()

  require puzzle.palette().size == 2
  require squares.size == size * size, plain.starts_grid(squares, answer, size)
  require has_colors(
    target,
    size,
    (row, column, color) => color == puzzle.color_at(row, column, size),
  )

  claim swaps_colors(answer, puzzle)
    == every at in 0..size * size { squares[at] == :value(1 - i32(target[at])) }

  prove every row in 0..size {
    every column in 0..size {
      at = row * size + column
      0 <= at < size * size
        and gives_other_color(answer, puzzle, row, column, size)
          == (squares[at] == :value(1 - i32(target[at])))
    }
  }
}
