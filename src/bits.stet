// Works on truths in vector loops, with a bit for each square.
//
// A word has 32 columns of one row, with the leftmost in its lowest bit, and a block has such a
// word for each of a band's 16 rows. A truth that doesn't vary by column has one block for each
// band, and one that doesn't vary by row has one band.
import masks
import cpu/simd512
import ./circuit { Test }
import ./lines { Block, Line, LineCount, Offset, Operand, Run, block_size }

pub const word_size = 32

pub const empty: Block = [0; block_size]

pub inline fn word_of(truth: Bool) -> i32 {
  if truth { -1 } else { 0 }
}

// A word's position in its row.
pub type WordNumber = i32 where 0 <= it < 8

// The bits of a word that are for this column or a later one. It may be outside the grid.
pub inline fn from(column: i32, word: WordNumber) -> i32 {
  from_start = if column < word * word_size { -1 } else { i32(-1) <<% Int(column & 31) }
  if column < (word + 1) * word_size { from_start } else { 0 }
}

pub inline fn only(column: i32, word: WordNumber) -> i32 {
  if column >> 5 == word { i32(1) <<% Int(column & 31) } else { 0 }
}

// A tile has up to 16 bands of up to 8 words.
pub type Bands = u8 where 1 <= it <= 16
pub type Words = u8 where 1 <= it <= 8
pub type Stride = u8 where it <= 8

// The list of truths has room for the largest tile after every place, even a small one. So one test
// of where a place starts does for all of its blocks.
pub const room = 128

// The blocks that a step writes. Each band starts `stride` blocks after the last.
pub data Area { out: Offset, bands: Bands, words: Words, stride: Stride }

// A truth that's read. Unless it's wide, one block does for all of a band.
pub data Input { at: Offset, stride: Stride, is_wide: Bool }

// The last operand is flipped if `is_flipped`.
pub data Blend { condition: Input, then: Input, otherwise: Input, is_flipped: Bool }

// Calls visit with literals, so that each mix of operands gets a loop with no branches.
inline fn Blend.with_widths(self, visit: fn(Bool, Bool, Bool)) {
  match (@condition.is_wide, @then.is_wide, @otherwise.is_wide) {
    (true, true, true) => visit(true, true, true)
    (true, true, false) => visit(true, true, false)
    (true, false, true) => visit(true, false, true)
    (true, false, false) => visit(true, false, false)
    (false, true, true) => visit(false, true, true)
    (false, true, false) => visit(false, true, false)
    (false, false, true) => visit(false, false, true)
    (false, false, false) => visit(false, false, false)
  }
}

inline fn Input.block(self, truths: [Block], band: Size, word: Size, is_wide: Bool) -> Block {
  start = @at + band * @stride
  if is_wide { truths[start + word] } else { truths[start] }
}

// Reads one square, given its row in the tile.
pub fn Input.at_square(self, truths: [Block], row: Size, column: Size) -> Bool {
  at = @at + row / block_size * @stride + if @is_wide { column / word_size } else { 0 }
  (truths[at][row % block_size] >> (column % word_size)) & 1 == 1
}

inline fn blended(chooser: Block, first: Block, second: Block, flip: i32) -> Block {
  var block = empty
  for k in 0..block_size {
    block[k] = chooser[k] & first[k] | ~chooser[k] & (second[k] ^ flip)
  }

  block
}

pub inline fn blend(edit truths: [Block], area: Area, work: Blend) {
  require Int(area.out) + room <= truths.size, Int(work.condition.at) + room <= truths.size
  require Int(work.then.at) + room <= truths.size, Int(work.otherwise.at) + room <= truths.size

  flip = word_of(work.is_flipped)
  work.with_widths((a, b, c) => {
    for band in 0..Int(area.bands) {
      start = area.out + band * area.stride
      for word in 0..8 {
        if word >= area.words { break }
        truths[start + word] = blended(
          work.condition.block(truths, band, word, a),
          work.then.block(truths, band, word, b),
          work.otherwise.block(truths, band, word, c),
          flip,
        )
      }
    }
  })
}

// Counts the squares where a blend is true, among the first rows and columns.
pub inline fn count_true(truths: [Block], work: Blend, rows: Size, columns: Size) -> u32 {
  require 0 < rows <= 256, 0 < columns <= 256, Int(work.condition.at) + room <= truths.size
  require Int(work.then.at) + room <= truths.size, Int(work.otherwise.at) + room <= truths.size

  flip = word_of(work.is_flipped)
  last = (columns - 1) / word_size
  inside_last = i32.wrap(u32.max_value() >> (31 - (columns - 1) % word_size))
  var sums = [u32(0); block_size], total: u32 = 0
  work.with_widths((a, b, c) => {
    for band in 0..(rows + block_size - 1) / block_size {
      var by_row = [u32(0); block_size]
      for word in 0..7 {
        if word >= last { break }
        block = blended(
          work.condition.block(truths, band, word, a),
          work.then.block(truths, band, word, b),
          work.otherwise.block(truths, band, word, c),
          flip,
        )
        for k in 0..block_size { by_row[k] +%= u32(u32.wrap(block[k]).count_ones()) }
      }

      block = blended(
        work.condition.block(truths, band, last, a),
        work.then.block(truths, band, last, b),
        work.otherwise.block(truths, band, last, c),
        flip,
      )
      rows_left = i32(rows - band * block_size)
      for k in 0..block_size {
        in_row = by_row[k] +% u32(u32.wrap(block[k] & inside_last).count_ones())
        sums[k] +%= if i32(k) < rows_left { in_row } else { 0 }
      }
    }
  })

  for sum in sums { total +%= sum }
  total
}

// Shell k is the squares whose row or column, whichever is larger, is k. So a grid of size n is the
// shells before n, and one pass over the largest grid can count for every size.
pub type Shells = [Block; 16]

// Adds up where a blend is true by shell, for a tile that starts at this band of the largest grid.
pub simd fn add_to_shells(
  edit shells: Shells,
  truths: [Block],
  work: Blend,
  first_band: u8,
  area: Area,
) {
  require first_band + Int(area.bands) <= 16

  simd512.enable()
  flip = word_of(work.is_flipped)
  for band in 0..Int(area.bands) {
    first_row = i32((first_band + band) * block_size)
    for word in 0..Int(area.words) {
      block = blended(
        work.condition.block(truths, band, word, work.condition.is_wide),
        work.then.block(truths, band, word, work.then.is_wide),
        work.otherwise.block(truths, band, word, work.otherwise.is_wide),
        flip,
      )

      // A square on the diagonal or left of it goes by its row, and the rest go by their columns.
      var right = empty, by_row = shells[first_band + band]
      for k in 0..block_size {
        right[k] = block[k] & from(first_row + i32(k) + 1, i32(word))
        by_row[k] +%= i32(u32.wrap(block[k] ^ right[k]).count_ones())
      }

      shells[first_band + band] = by_row
      if masks.bitmask_x16(k => right[k] != 0) == 0 { continue }
      for half in 0..2 {
        var by_column = shells[2 * word + half]
        for row in right {
          for k in 0..block_size { by_column[k] +%= (row >> (half * block_size + k)) & 1 }
        }

        shells[2 * word + half] = by_column
      }
    }
  }
}

pub data Comparison { test: Test, left: Operand, right: Operand }

inline fn holds(test: Test, a: i32, b: i32) -> Bool {
  if test is :less { a < b } else { a == b }
}

// Calls visit with a literal, so that each test gets a loop with no branches.
inline fn with_test(test: Test, visit: fn(Test)) {
  if test is :less { visit(:less) } else { visit(:equal) }
}

// For operands that don't vary by column. Each of their lines gives four bands.
pub inline fn compare_rows(
  edit truths: [Block],
  out: Offset,
  count: LineCount,
  numbers: [Line],
  work: Comparison,
) {
  require Int(out) + room <= truths.size

  with_test(work.test, test => {
    for i in 0..Int(count) {
      (a, b) = (work.left.line(numbers, i), work.right.line(numbers, i))
      for part in 0..4 {
        var block = empty
        for k in 0..block_size { block[k] = word_of(holds(test, a[part][k], b[part][k])) }
        truths[out + 4 * i + part] = block
      }
    }
  })
}

// For operands that don't vary by row. Each of their lines gives two words.
pub inline fn compare_columns(
  edit truths: [Block],
  out: Offset,
  count: LineCount,
  numbers: [Line],
  work: Comparison,
) {
  require Int(out) + room <= truths.size

  with_test(work.test, test => {
    for i in 0..Int(count) {
      (a, b) = (work.left.line(numbers, i), work.right.line(numbers, i))
      for word in 0..2 {
        low = masks.bitmask_x16(k => holds(test, a[2 * word][k], b[2 * word][k]))
        high = masks.bitmask_x16(k => holds(test, a[2 * word + 1][k], b[2 * word + 1][k]))
        truths[out + 2 * i + word] = lines.splat(i32.wrap(u32(high) << block_size | u32(low)))
      }
    }
  })
}

// For one band of operands that vary by square. The run counts their lines.
pub inline fn compare_squares(edit truths: [Block], run: Run, numbers: [Line], work: Comparison) {
  (left, right) = (work.left.for_band(run.band), work.right.for_band(run.band))
  with_test(work.test, test => {
    var block = empty
    for i in 0..run.count {
      (a, b) = (left.fetch(numbers, u8(i)), right.fetch(numbers, u8(i)))
      first_bit = i32(1) <<% Int(i % 8 * 4)
      if i % 8 == 0 { block = empty }
      for part in 0..4 {
        bit = first_bit <<% part
        for k in 0..block_size {
          block[k] = if holds(test, a[part][k], b[part][k]) { block[k] | bit } else { block[k] }
        }
      }

      truths[run.out + i / 8] = block
    }
  })
}

pub data Selection { condition: Input, then: Operand, otherwise: Operand }

// For a result that doesn't vary by column.
pub inline fn select_rows(
  edit numbers: [Line],
  out: Offset,
  count: LineCount,
  truths: [Block],
  work: Selection,
) {
  for i in 0..Int(count) {
    (a, b) = (work.then.line(numbers, i), work.otherwise.line(numbers, i))
    edit line = numbers[out + i]
    for part in 0..4 {
      line[part] =
        blended(work.condition.block(truths, 4 * i + part, 0, false), a[part], b[part], 0)
    }
  }
}

// For a result that doesn't vary by row.
pub inline fn select_columns(
  edit numbers: [Line],
  out: Offset,
  count: LineCount,
  truths: [Block],
  work: Selection,
) {
  for i in 0..Int(count) {
    (a, b) = (work.then.line(numbers, i), work.otherwise.line(numbers, i))
    edit line = numbers[out + i]
    for part in 0..4 {
      word = work.condition.block(truths, 0, 2 * i + part / 2, work.condition.is_wide)[0]
      chooser = u16.wrap(word >> (part % 2 * block_size))
      var block = empty
      for k in 0..block_size {
        block[k] = if (chooser >> k) & 1 != 0 { a[part][k] } else { b[part][k] }
      }

      line[part] = block
    }
  }
}

// For one band of a result that varies by square.
pub inline fn select_squares(edit numbers: [Line], run: Run, truths: [Block], work: Selection) {
  (then, otherwise) = (work.then.for_band(run.band), work.otherwise.for_band(run.band))
  for i in 0..run.count {
    chooser = work.condition.block(truths, run.band, i / 8, work.condition.is_wide)
    (a, b) = (then.fetch(numbers, u8(i)), otherwise.fetch(numbers, u8(i)))
    first_bit = i32(1) <<% Int(i % 8 * 4)
    edit line = numbers[run.out + i]
    for part in 0..4 {
      bit = first_bit <<% part
      var block = empty
      for k in 0..block_size {
        block[k] = if chooser[k] & bit != 0 { a[part][k] } else { b[part][k] }
      }

      line[part] = block
    }
  }
}
