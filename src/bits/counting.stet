// Counts the squares of one grid at which a blend is true.
part of bits

pub spec fn Blend.is_true(self, truths: [Block], row: Int, column: Int) -> Bool {
  row >= 0
    and is_set(
      @result(truths, row / block_size, column / word_size)[row % block_size],
      column % word_size,
    )
}

pub spec fn Blend.count_in_row(self, truths: [Block], row: Int, columns: Int) -> Int {
  claim 0 <= result <= max(columns, 0)
  decreases columns

  if columns <= 0 { return 0 }
  @count_in_row(truths, row, columns - 1) + Int(@is_true(truths, row, columns - 1))
}

// How many squares a blend is true at, among the first rows and columns.
pub spec fn Blend.count_in(self, truths: [Block], rows: Int, columns: Int) -> Int {
  claim 0 <= result <= max(rows, 0) * max(columns, 0)
  decreases rows

  if rows <= 0 {
    0
  } else {
    @count_in(truths, rows - 1, columns) + @count_in_row(truths, rows - 1, columns)
  }
}

pub inline fn count_true(truths: [Block], work: Blend, rows: Size, columns: Size) -> u32 {
  require 0 < rows <= 256, 0 < columns <= 256, Int(work.condition.at) + room <= truths.size
  require Int(work.then.at) + room <= truths.size, Int(work.otherwise.at) + room <= truths.size
  claim result == work.count_in(truths, rows, columns)

  var sums = [u32(0); block_size], total: u32 = 0
  work.with_widths(fixed => sums = count_by_lane(truths, fixed, rows, columns))
  for k, sum in sums {
    invariant total == sums[..k].sum()

    total +%= sum
  }

  total
}

inline fn count_by_lane(
  truths: [Block],
  work: Blend,
  rows: Size,
  columns: Size,
) -> [u32; block_size] {
  require 0 < rows <= 256, 0 < columns <= 256
  claim result.sum() == work.count_in(truths, rows, columns)

  var sums = [u32(0); block_size]
  for band in 0..(rows + block_size - 1) / block_size {
    invariant sums.sum() == work.count_in(truths, min(band * block_size, rows), columns)

    by_row = count_by_row(truths, work, band, columns)
    rows_left = i32(rows - band * block_size)
    for k in 0..block_size {
      invariant sums.sum() == work.count_in(truths, min(band * block_size + k, rows), columns)

      prove sums[k] <= sums.sum() <= 65_536
      sums[k] +%= if i32(k) < rows_left { by_row[k] } else { 0 }
    }
  }

  sums
}

inline fn count_by_row(
  truths: [Block],
  work: Blend,
  band: Size,
  columns: Size,
) -> [u32; block_size] {
  require 0 < columns <= 256
  claim every k in 0..block_size {
    result[k] == work.count_in_row(truths, band * block_size + k, columns)
  }

  last = (columns - 1) / word_size
  var by_row = [u32(0); block_size]
  for word in 0..7 {
    invariant word <= last
    invariant every k in 0..block_size {
      by_row[k] == work.count_in_row(truths, band * block_size + k, word * word_size)
    }

    if word >= last { break }
    proof words_extend_rows(work, truths, band, word, word_size)
    add_ones(edit by_row, work.block(truths, band, word), word_size)
  }

  proof words_extend_rows(work, truths, band, last, columns - last * word_size)
  add_ones(edit by_row, work.block(truths, band, last), (columns - 1) % word_size + 1)
  by_row
}

// Adds how many of each word's first columns are true.
inline fn add_ones(edit by_row: [u32; block_size], block: Block, columns: Size) {
  require 0 < columns <= word_size
  claim every k in 0..block_size {
    by_row[k] == u32.wrap((old by_row)[k] + ones_before(block[k], columns))
  }

  inside = i32.wrap(u32.max_value() >> (word_size - columns))
  for k in 0..block_size {
    proof masked_ones(block[k], block[k] & inside, columns)
    by_row[k] +%= u32(u32.wrap(block[k] & inside).count_ones())
  }
}
