// How counts of words and of blocks add up to counts of rows, of tiles and of shells.
part of bits

spec fn ones_before(word: i32, columns: Int) -> Int {
  claim 0 <= result <= min(max(columns, 0), word_size)
  decreases columns

  if columns <= 0 {
    0
  } else {
    ones_before(word, columns - 1) + Int(is_set(word, columns - 1))
  }
}

proof fn ones_are_counted(word: i32) {
  claim u32.wrap(word).count_ones() == ones_before(word, word_size)
}

proof fn masked_ones_before(word: i32, masked: i32, columns: Int, end: Int) {
  require every j in 0..word_size { is_set(masked, j) == (is_set(word, j) and j < columns) }
  claim ones_before(masked, end) == ones_before(word, min(columns, end))
  decreases end

  if end > 0 { masked_ones_before(word, masked, columns, end - 1) }
}

proof fn ones_stop(word: i32, columns: Int) {
  claim ones_before(word, columns) == ones_before(word, min(columns, word_size))
  decreases columns

  if columns > word_size { ones_stop(word, columns - 1) }
}

proof fn masked_ones(word: i32, masked: i32, columns: Int) {
  require every j in 0..word_size { is_set(masked, j) == (is_set(word, j) and j < columns) }
  claim u32.wrap(masked).count_ones() == ones_before(word, columns)

  ones_are_counted(masked)
  masked_ones_before(word, masked, columns, word_size)
}

proof fn word_extends_row(
  work: Blend,
  truths: [Block],
  band: Int,
  k: Int,
  word: Int,
  columns: Int,
) {
  require band >= 0, 0 <= k < block_size, word >= 0, 0 <= columns <= word_size

  spec row = band * block_size + k
  claim work.count_in_row(truths, row, word * word_size + columns)
    == work.count_in_row(truths, row, word * word_size)
      + ones_before(work.result(truths, band, word)[k], columns)

  decreases columns

  if columns > 0 { word_extends_row(work, truths, band, k, word, columns - 1) }
}

proof fn words_extend_rows(work: Blend, truths: [Block], band: Int, word: Int, columns: Int) {
  require band >= 0, word >= 0, 0 <= columns <= word_size
  claim every k in 0..block_size {
    work.count_in_row(truths, band * block_size + k, word * word_size + columns)
      == work.count_in_row(truths, band * block_size + k, word * word_size)
        + ones_before(work.result(truths, band, word)[k], columns)
  }
}

// How many of a band's rows are in a grid of this size.
spec fn rows_inside(band: Int, size: Int) -> Int {
  max(0, min(size - band * block_size, block_size))
}

spec fn count_in_band(work: Blend, truths: [Block], band: Int, rows: Int, columns: Int) -> Int {
  work.count_in(truths, band * block_size + rows, columns)
    - work.count_in(truths, band * block_size, columns)
}

spec fn ones_in_block(block: Block, rows: Int, columns: Int) -> Int {
  require rows <= block_size
  claim if columns <= 0 { result == 0 }
  decreases rows

  if rows <= 0 {
    0
  } else {
    ones_in_block(block, rows - 1, columns) + ones_before(block[rows - 1], columns)
  }
}

spec fn ones_in_column(block: Block, rows: Int, column: Int) -> Int {
  require rows <= block_size
  claim 0 <= result <= max(rows, 0)
  claim if column < 0 or column >= word_size { result == 0 }
  decreases rows

  if rows <= 0 {
    0
  } else {
    ones_in_column(block, rows - 1, column) + Int(is_set(block[rows - 1], column))
  }
}

proof fn right_of_diagonal(block: Block, right: Block, above: Int, rows: Int, column: Int) {
  require 0 <= above, rows <= block_size
  require every k in 0..block_size {
    is_set(right[k], column) == (is_set(block[k], column) and k < above)
  }

  claim ones_in_column(right, rows, column) == ones_in_column(block, min(above, rows), column)
  decreases rows

  if rows > 0 { right_of_diagonal(block, right, above, rows - 1, column) }
}

proof fn column_extends_block(block: Block, rows: Int, column: Int) {
  require rows <= block_size
  claim ones_in_block(block, rows, column + 1)
    == ones_in_block(block, rows, column) + ones_in_column(block, rows, column)
  decreases rows

  if rows > 0 { column_extends_block(block, rows - 1, column) }
}

// How many of a block's true squares are in one shell.
spec fn share_of(block: Block, band: Int, word: Int, shell: Int) -> Int {
  claim 0 <= result <= 48

  (k, j) = (shell - band * block_size, shell - word * word_size)
  ones_in_column(block, rows_inside(band, shell), j)
    + if 0 <= k < block_size { ones_before(block[k], j + 1) } else { 0 }
}

proof fn shells_add_up(now: Shells, before: Shells, block: Block, band: Int, word: Int, size: Int) {
  require band >= 0, size <= 256
  require every shell in 0..256 {
    shell_at(now, shell) == shell_at(before, shell) + share_of(block, band, word, shell)
  }

  claim within_shells(now, size)
    == within_shells(before, size)
      + ones_in_block(block, rows_inside(band, size), size - word * word_size)
  decreases size

  if size > 0 {
    shells_add_up(now, before, block, band, word, size - 1)
    column_extends_block(block, rows_inside(band, size - 1), size - 1 - word * word_size)
  }
}

proof fn block_extends_band(
  work: Blend,
  truths: [Block],
  band: Int,
  word: Int,
  rows: Int,
  size: Int,
) {
  require band >= 0, word >= 0, 0 <= rows <= block_size
  claim count_in_band(work, truths, band, rows, min(size, (word + 1) * word_size))
    == count_in_band(work, truths, band, rows, min(size, word * word_size))
      + ones_in_block(work.result(truths, band, word), rows, size - word * word_size)
  decreases rows

  if rows > 0 {
    block_extends_band(work, truths, band, word, rows - 1, size)
    columns = size - word * word_size
    if columns > 0 {
      word_extends_row(work, truths, band, rows - 1, word, min(columns, word_size))
      ones_stop(work.result(truths, band, word)[rows - 1], columns)
    }
  }
}
