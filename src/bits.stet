// Works on truths in vector loops, with a bit for each square.
//
// A word has 32 columns of one row, with the leftmost in its lowest bit, and a block has such a
// word for each of a band's 16 rows. A truth that doesn't vary by column has one block for each
// band, and one that doesn't vary by row has one band.
part proofs/words, proofs/counts

import masks
import cpu/simd512
import ./circuit { Test }
import ./square { GridSize }
import ./lines {
  Block, Line, LineCount, Offset, Operand, Run, block_size, line_at, only_differ_within,
}

pub const word_size = 32

pub const empty: Block = [0; block_size]

// Whether a word says that its column j is true.
pub spec fn is_set(word: i32, j: Int) -> Bool {
  opaque
  0 <= j < word_size and (word >> j) & 1 == 1
}

// Proofs read a list of truths by this, which has a value at any position.
pub spec fn block_at(truths: [Block], at: Int) -> Block { truths.get(at) else empty }

pub inline fn word_of(truth: Bool) -> i32 {
  claim every j in 0..word_size { is_set(result, j) == truth }

  if truth { -1 } else { 0 }
}

// A word's position in its row.
pub type WordNumber = i32 where 0 <= it < 8

// The bits of a word that are for this column or a later one. It may be outside the grid.
pub inline fn from(column: i32, word: WordNumber) -> i32 {
  claim every j in 0..word_size { is_set(result, j) == (word * word_size + j >= column) }

  from_start = if column < word * word_size { -1 } else { i32(-1) <<% Int(column & 31) }
  if column < (word + 1) * word_size { from_start } else { 0 }
}

pub inline fn only(column: i32, word: WordNumber) -> i32 {
  claim every j in 0..word_size { is_set(result, j) == (word * word_size + j == column) }

  if column >> 5 == word { i32(1) <<% Int(column & 31) } else { 0 }
}

// A tile has up to 16 bands of up to 8 words.
pub type Bands = u8 where 1 <= it <= 16
pub type Words = u8 where 1 <= it <= 8
pub type Stride = u8 where it <= 8

// The list of truths has room for the largest tile after every place, even a small one. So one test
// of where a place starts does for all of its blocks.
pub const room = 128

// The blocks that a step writes. Each band starts `stride` blocks after the last.
pub data Area { out: Offset, bands: Bands, words: Words, stride: Stride }

pub spec fn Area.place(self, band: Int, word: Int) -> Int { @out + band * @stride + word }

pub spec fn Area.end(self) -> Int { @place(@bands - 1, @words) }

// Whether all that has changed is in the area, and before this block of it.
pub spec fn Area.has_changed_before(
  self,
  band: Int,
  word: Int,
  now: [Block],
  before: [Block],
) -> Bool {
  only_differ_within(now, before, @out, if band < @bands { @place(band, word) } else { @end() })
}

// Whether no two of its blocks are in one place.
pub spec fn Area.is_spread(self) -> Bool { @bands == 1 or @words <= @stride }

// A truth that's read. Unless it's wide, one block does for all of a band.
pub data Input { at: Offset, stride: Stride, is_wide: Bool }

// The last operand is flipped if `is_flipped`.
pub data Blend { condition: Input, then: Input, otherwise: Input, is_flipped: Bool }

pub spec fn Input.place(self, band: Int, word: Int) -> Int {
  @at + band * @stride + if @is_wide { word } else { 0 }
}

// A step may overwrite an input, but never a block of it that's still to be read.
pub spec fn Input.survives(self, area: Area) -> Bool {
  every band in 0..area.bands {
    every word in 0..area.words {
      @place(band, word) < area.out or @place(band, word) >= area.place(band, word)
    }
  }
}

pub spec fn Blend.survives(self, area: Area) -> Bool {
  area.is_spread()
    and @condition.survives(area)
    and @then.survives(area)
    and @otherwise.survives(area)
}

// What a blend gives for one word of each of a band's rows.
pub spec fn Blend.result(self, truths: [Block], band: Int, word: Int) -> Block {
  opaque
  blended(
    block_at(truths, @condition.place(band, word)),
    block_at(truths, @then.place(band, word)),
    block_at(truths, @otherwise.place(band, word)),
    word_of(@is_flipped),
  )
}

// Calls visit with literal widths, so that each mix of operands gets a loop with no branches.
inline fn Blend.with_widths(self, visit: fn(Blend)) {
  match (@condition.is_wide, @then.is_wide, @otherwise.is_wide) {
    (true, true, true) => visit(@widened(true, true, true))
    (true, true, false) => visit(@widened(true, true, false))
    (true, false, true) => visit(@widened(true, false, true))
    (true, false, false) => visit(@widened(true, false, false))
    (false, true, true) => visit(@widened(false, true, true))
    (false, true, false) => visit(@widened(false, true, false))
    (false, false, true) => visit(@widened(false, false, true))
    (false, false, false) => visit(@widened(false, false, false))
  }
}

inline fn Blend.widened(self, condition: Bool, then: Bool, otherwise: Bool) -> Blend {
  Blend {
    ..self,
    condition: Input { ..@condition, is_wide: condition },
    then: Input { ..@then, is_wide: then },
    otherwise: Input { ..@otherwise, is_wide: otherwise },
  }
}

inline fn Input.block(self, truths: [Block], band: Size, word: Size) -> Block {
  claim result == block_at(truths, @place(band, word))

  start = @at + band * @stride
  if @is_wide { truths[start + word] } else { truths[start] }
}

inline fn Blend.block(self, truths: [Block], band: Size, word: Size) -> Block {
  claim result == @result(truths, band, word)

  blended(
    @condition.block(truths, band, word),
    @then.block(truths, band, word),
    @otherwise.block(truths, band, word),
    word_of(@is_flipped),
  )
}

pub spec fn Input.is_true(self, truths: [Block], row: Int, column: Int) -> Bool {
  row >= 0
    and is_set(
      block_at(truths, @place(row / block_size, column / word_size))[row % block_size],
      column % word_size,
    )
}

// Reads one square, given its row in the tile.
pub fn Input.at_square(self, truths: [Block], row: Size, column: Size) -> Bool {
  claim result == @is_true(truths, row, column)

  at = @at + row / block_size * @stride + if @is_wide { column / word_size } else { 0 }
  (truths[at][row % block_size] >> (column % word_size)) & 1 == 1
}

pub inline fn blended(chooser: Block, first: Block, second: Block, flip: i32) -> Block {
  claim every k in 0..block_size {
    result[k] == chooser[k] & first[k] | ~chooser[k] & (second[k] ^ flip)
  }

  var block = empty
  for k in 0..block_size {
    block[k] = chooser[k] & first[k] | ~chooser[k] & (second[k] ^ flip)
  }

  block
}

// Whether the blend has been written to every block of the area that's before this one.
pub spec fn Blend.is_done_before(
  self,
  area: Area,
  band: Int,
  word: Int,
  now: [Block],
  before: [Block],
) -> Bool {
  area.has_changed_before(band, word, now, before) and every b in 0..band + 1 {
    every w in 0..area.words {
      if b < band or w < word { block_at(now, area.place(b, w)) == @result(before, b, w) }
    }
  }
}

pub inline fn blend(edit truths: [Block], area: Area, work: Blend) {
  require Int(area.out) + room <= truths.size, Int(work.condition.at) + room <= truths.size
  require Int(work.then.at) + room <= truths.size, Int(work.otherwise.at) + room <= truths.size
  claim if work.survives(area) { work.is_done_before(area, area.bands, 0, truths, old truths) }

  work.with_widths(fixed => blend_bands(edit truths, area, fixed))
}

inline fn blend_bands(edit truths: [Block], area: Area, work: Blend) {
  claim if work.survives(area) { work.is_done_before(area, area.bands, 0, truths, old truths) }

  for band in 0..Int(area.bands) {
    start = area.out + band * area.stride
    for word in 0..8 {
      invariant word <= area.words
      invariant if work.survives(area) { work.is_done_before(area, band, word, truths, old truths) }

      if word >= area.words { break }
      prove if work.survives(area) {
        work.result(truths, band, word) == work.result(old truths, band, word)
      }

      truths[start + word] = work.block(truths, band, word)
    }
  }
}

pub spec fn Blend.is_true(self, truths: [Block], row: Int, column: Int) -> Bool {
  row >= 0
    and is_set(
      @result(truths, row / block_size, column / word_size)[row % block_size],
      column % word_size,
    )
}

pub spec fn Blend.count_in_row(self, truths: [Block], row: Int, columns: Int) -> Int {
  claim 0 <= result <= max(columns, 0)
  decreases columns

  if columns <= 0 { return 0 }
  @count_in_row(truths, row, columns - 1) + Int(@is_true(truths, row, columns - 1))
}

// How many squares a blend is true at, among the first rows and columns.
pub spec fn Blend.count_in(self, truths: [Block], rows: Int, columns: Int) -> Int {
  claim 0 <= result <= max(rows, 0) * max(columns, 0)
  decreases rows

  if rows <= 0 {
    0
  } else {
    @count_in(truths, rows - 1, columns) + @count_in_row(truths, rows - 1, columns)
  }
}

pub inline fn count_true(truths: [Block], work: Blend, rows: Size, columns: Size) -> u32 {
  require 0 < rows <= 256, 0 < columns <= 256, Int(work.condition.at) + room <= truths.size
  require Int(work.then.at) + room <= truths.size, Int(work.otherwise.at) + room <= truths.size
  claim result == work.count_in(truths, rows, columns)

  var sums = [u32(0); block_size], total: u32 = 0
  work.with_widths(fixed => sums = count_by_lane(truths, fixed, rows, columns))
  for k, sum in sums {
    invariant total == sums[..k].sum()

    total +%= sum
  }

  total
}

inline fn count_by_lane(
  truths: [Block],
  work: Blend,
  rows: Size,
  columns: Size,
) -> [u32; block_size] {
  require 0 < rows <= 256, 0 < columns <= 256
  claim result.sum() == work.count_in(truths, rows, columns)

  var sums = [u32(0); block_size]
  for band in 0..(rows + block_size - 1) / block_size {
    invariant sums.sum() == work.count_in(truths, min(band * block_size, rows), columns)

    by_row = count_by_row(truths, work, band, columns)
    rows_left = i32(rows - band * block_size)
    for k in 0..block_size {
      invariant sums.sum() == work.count_in(truths, min(band * block_size + k, rows), columns)

      prove sums[k] <= sums.sum() <= 65_536
      sums[k] +%= if i32(k) < rows_left { by_row[k] } else { 0 }
    }
  }

  sums
}

inline fn count_by_row(
  truths: [Block],
  work: Blend,
  band: Size,
  columns: Size,
) -> [u32; block_size] {
  require 0 < columns <= 256
  claim every k in 0..block_size {
    result[k] == work.count_in_row(truths, band * block_size + k, columns)
  }

  last = (columns - 1) / word_size
  var by_row = [u32(0); block_size]
  for word in 0..7 {
    invariant word <= last
    invariant every k in 0..block_size {
      by_row[k] == work.count_in_row(truths, band * block_size + k, word * word_size)
    }

    if word >= last { break }
    proof words_extend_rows(work, truths, band, word, word_size)
    add_ones(edit by_row, work.block(truths, band, word), word_size)
  }

  proof words_extend_rows(work, truths, band, last, columns - last * word_size)
  add_ones(edit by_row, work.block(truths, band, last), (columns - 1) % word_size + 1)
  by_row
}

// Adds how many of each word's first columns are true.
inline fn add_ones(edit by_row: [u32; block_size], block: Block, columns: Size) {
  require 0 < columns <= word_size
  claim every k in 0..block_size {
    by_row[k] == u32.wrap((old by_row)[k] + ones_before(block[k], columns))
  }

  inside = i32.wrap(u32.max_value() >> (word_size - columns))
  for k in 0..block_size {
    proof masked_ones(block[k], block[k] & inside, columns)
    by_row[k] +%= u32(u32.wrap(block[k] & inside).count_ones())
  }
}

// Shell k is the squares whose row or column, whichever is larger, is k. So a grid of size n is the
// shells before n, and one pass over the largest grid can count for every size.
pub type Shells = [Block; 16]

pub const no_shells: Shells = [empty; 16]

pub spec fn shell_at(shells: Shells, shell: Int) -> Int {
  if 0 <= shell < 256 { shells[shell / block_size][shell % block_size] } else { 0 }
}

pub spec fn within_shells(shells: Shells, size: Int) -> Int {
  decreases size

  if size <= 0 { 0 } else { within_shells(shells, size - 1) + shell_at(shells, size - 1) }
}

// Returns how many squares are within each of these rising sizes.
pub fn counts_by_size(shells: Shells, sizes: [GridSize]) -> List<Size> {
  proved require sizes.is_sorted()
  claim result.size == sizes.size
    and every at in 0..sizes.size { result[at] == within_shells(shells, sizes[at]) }

  var counts = List.filled(sizes.size, Size(0)), within = 0, start = 0
  for at, size in sizes {
    invariant start == (if at == 0 { 0 } else { sizes[at - 1] })
      and within == within_shells(shells, start)

    for shell in start..size {
      invariant within == within_shells(shells, shell)

      within += shells[shell / block_size][shell % block_size]
    }

    (counts[at], start) = (within, size)
  }

  counts
}

// A block adds at most 48 to a shell, so they're nowhere near wrapping.
pub spec fn has_only_blocks(shells: Shells, blocks: Int) -> Bool {
  every shell in 0..256 { 0 <= shell_at(shells, shell) <= 48 * blocks }
}

// Adds up where a blend is true by shell, for a tile that starts at this band of the largest grid.
pub simd fn add_to_shells(
  edit shells: Shells,
  truths: [Block],
  work: Blend,
  first_band: u8,
  area: Area,
) {
  require first_band + Int(area.bands) <= 16
  spec has_room = has_only_blocks(old shells, 8 * first_band)
  claim if has_room { has_only_blocks(shells, 8 * (first_band + area.bands)) }
  claim every size in 0..area.words * word_size + 1 {
    if has_room {
      within_shells(shells, size)
        == within_shells(old shells, size) + work.count_in(
          truths,
          min(size - first_band * block_size, area.bands * block_size),
          size,
        )
    }
  }

  simd512.enable()
  for band in 0..Int(area.bands) {
    invariant if has_room { has_only_blocks(shells, 8 * (first_band + band)) }
    invariant every size in 0..area.words * word_size + 1 {
      if has_room {
        within_shells(shells, size)
          == within_shells(old shells, size)
            + work.count_in(truths, min(size - first_band * block_size, band * block_size), size)
      }
    }

    add_band_to_shells(edit shells, truths, work, first_band, band, area.words)
  }
}

inline fn add_band_to_shells(
  edit shells: Shells,
  truths: [Block],
  work: Blend,
  first_band: u8,
  band: Size,
  words: Words,
) {
  require first_band + band < 16
  spec has_room = has_only_blocks(old shells, 8 * (first_band + band))
  claim if has_room { has_only_blocks(shells, 8 * (first_band + band + 1)) }
  claim every size in 0..words * word_size + 1 {
    if has_room {
      within_shells(shells, size)
        == within_shells(old shells, size)
          + count_in_band(work, truths, band, rows_inside(first_band + band, size), size)
    }
  }

  for word in 0..Int(words) {
    invariant if has_room { has_only_blocks(shells, 8 * (first_band + band) + word) }
    invariant every size in 0..words * word_size + 1 {
      if has_room {
        within_shells(shells, size)
          == within_shells(old shells, size) + count_in_band(
            work,
            truths,
            band,
            rows_inside(first_band + band, size),
            min(size, word * word_size),
          )
      }
    }

    spec before = shells
    block = work.block(truths, band, word)
    add_block_to_shells(edit shells, block, first_band + band, word)
    prove every size in 0..words * word_size + 1 {
      if has_room {
        rows = rows_inside(first_band + band, size)
        within_shells(shells, size) - within_shells(before, size)
          == count_in_band(work, truths, band, rows, min(size, (word + 1) * word_size))
            - count_in_band(work, truths, band, rows, min(size, word * word_size))
      }
    } by {
      shells_add_up(shells, before, block, first_band + band, word, size)
      block_extends_band(work, truths, band, word, rows_inside(first_band + band, size), size)
    }
  }
}

// A square on the diagonal or left of it goes by its row, and the rest go by their columns.
inline fn add_block_to_shells(edit shells: Shells, block: Block, band: Size, word: Size) {
  require band < 16, word < 8
  claim if has_only_blocks(old shells, 128) {
    every shell in 0..256 {
      shell_at(shells, shell) == shell_at(old shells, shell) + share_of(block, band, word, shell)
    }
  }

  right = add_by_row(edit shells[band], block, band, word)
  spec after_rows = shells
  prove every j in 0..word_size {
    ones_in_column(right, block_size, j)
      == ones_in_column(block, rows_inside(band, word * word_size + j), j)
  } by {
    right_of_diagonal(block, right, rows_inside(band, word * word_size + j), block_size, j)
  }

  if masks.bitmask_x16(k => right[k] != 0) == 0 {
    prove every j in 0..word_size { ones_in_column(right, block_size, j) == 0 }

    return
  }

  for half in 0..2 { add_by_column(edit shells[2 * word + half], right, half) }
}

// Returns the squares that are right of the diagonal, which it leaves out.
inline fn add_by_row(edit shells: Block, block: Block, band: Size, word: Size) -> Block {
  require band < 16, word < 8
  claim every k in 0..block_size {
    shells[k] == i32.wrap(
      (old shells)[k] + ones_before(block[k], band * block_size + k + 1 - word * word_size)
    )
  }

  claim every k in 0..block_size {
    every j in 0..word_size {
      is_set(result[k], j) == (is_set(block[k], j) and word * word_size + j > band * block_size + k)
    }
  }

  first_row = i32(band * block_size)
  var right = empty, by_row = shells
  for k in 0..block_size {
    right[k] = block[k] & from(first_row + i32(k) + 1, i32(word))
    proof masked_ones(block[k], block[k] ^ right[k], first_row + k + 1 - word * word_size)
    by_row[k] +%= i32(u32.wrap(block[k] ^ right[k]).count_ones())
  }

  shells = by_row
  right
}

inline fn add_by_column(edit shells: Block, block: Block, half: Size) {
  require half < 2
  claim every k in 0..block_size {
    shells[k]
      == i32.wrap((old shells)[k] + ones_in_column(block, block_size, half * block_size + k))
  }

  var by_column = shells
  for done, row in block {
    invariant every k in 0..block_size {
      by_column[k] == i32.wrap(shells[k] + ones_in_column(block, done, half * block_size + k))
    }

    prove every j in 0..word_size { (row >> j) & 1 == i32(is_set(row, j)) }
    for k in 0..block_size { by_column[k] +%= (row >> (half * block_size + k)) & 1 }
  }

  shells = by_column
}

pub data Comparison { test: Test, left: Operand, right: Operand }

inline fn holds(test: Test, a: i32, b: i32) -> Bool {
  if test is :less { a < b } else { a == b }
}

pub spec fn Comparison.holds_in(
  self,
  numbers: [Line],
  run: Run,
  i: Int,
  part: Int,
  k: Int,
) -> Bool {
  require 0 <= i, 0 <= part < 4, 0 <= k < block_size

  holds(@test, @left.lane(numbers, run, i, part, k), @right.lane(numbers, run, i, part, k))
}

// Calls visit with a literal, so that each test gets a loop with no branches.
inline fn with_test(test: Test, visit: fn(Test)) {
  if test is :less { visit(:less) } else { visit(:equal) }
}

// A run of lines that don't vary by square.
pub spec fn short_run(out: Offset, count: LineCount) -> Run {
  Run { out, count, is_by_square: false }
}

pub spec fn Comparison.has_rows(
  self,
  run: Run,
  count: Int,
  now: [Block],
  before: [Block],
  numbers: [Line],
) -> Bool {
  only_differ_within(now, before, run.out, run.out + count) and every at in 0..count {
    every k in 0..block_size {
      block_at(now, run.out + at)[k] == word_of(@holds_in(numbers, run, at / 4, at % 4, k))
    }
  }
}

// For operands that don't vary by column. Each of their lines gives four bands.
pub inline fn compare_rows(
  edit truths: [Block],
  out: Offset,
  count: LineCount,
  numbers: [Line],
  work: Comparison,
) {
  require Int(out) + room <= truths.size
  spec run = short_run(out, count)
  claim work.has_rows(run, 4 * count, truths, old truths, numbers)

  with_test(work.test, test => {
    for i in 0..Int(count) {
      (a, b) = (work.left.line(numbers, i), work.right.line(numbers, i))
      for part in 0..4 {
        invariant work.has_rows(run, 4 * i + part, truths, old truths, numbers)

        var block = empty
        for k in 0..block_size { block[k] = word_of(holds(test, a[part][k], b[part][k])) }
        truths[out + 4 * i + part] = block
      }
    }
  })
}

pub spec fn Comparison.has_columns(
  self,
  run: Run,
  count: Int,
  now: [Block],
  before: [Block],
  numbers: [Line],
) -> Bool {
  only_differ_within(now, before, run.out, run.out + count) and every at in 0..count {
    every k in 0..block_size {
      every j in 0..word_size {
        is_set(block_at(now, run.out + at)[k], j)
          == @holds_in(numbers, run, at / 2, at % 2 * 2 + j / block_size, j % block_size)
      }
    }
  }
}

// For operands that don't vary by row. Each of their lines gives two words.
pub inline fn compare_columns(
  edit truths: [Block],
  out: Offset,
  count: LineCount,
  numbers: [Line],
  work: Comparison,
) {
  require Int(out) + room <= truths.size
  spec run = short_run(out, count)
  claim work.has_columns(run, 2 * count, truths, old truths, numbers)

  with_test(work.test, test => {
    for i in 0..Int(count) {
      invariant work.has_columns(run, 2 * i, truths, old truths, numbers)

      (a, b) = (work.left.line(numbers, i), work.right.line(numbers, i))
      for word in 0..2 {
        low = masks.bitmask_x16(k => holds(test, a[2 * word][k], b[2 * word][k]))
        high = masks.bitmask_x16(k => holds(test, a[2 * word + 1][k], b[2 * word + 1][k]))
        truths[out + 2 * i + word] = lines.splat(joined(low, high))
      }
    }
  })
}

inline fn joined(low: u16, high: u16) -> i32 {
  claim every j in 0..word_size {
    is_set(result, j)
      == ((u64(if j < block_size { low } else { high }) >> (j % block_size)) & 1 == 1)
  }

  i32.wrap(u32(high) << block_size | u32(low))
}

pub spec fn Comparison.has_squares(
  self,
  run: Run,
  count: Int,
  now: [Block],
  before: [Block],
  numbers: [Line],
) -> Bool {
  only_differ_within(now, before, run.out, run.out + (count + 7) / 8)
    and every column in 0..4 * count {
      every k in 0..block_size {
        is_set(block_at(now, run.out + column / word_size)[k], column % word_size)
          == @holds_in(numbers, run, column / 4, column % 4, k)
      }
    }
}

// For one band of operands that vary by square. The run counts their lines.
pub inline fn compare_squares(edit truths: [Block], run: Run, numbers: [Line], work: Comparison) {
  claim if run.is_by_square {
    work.has_squares(run, run.count, truths, old truths, numbers)
  }

  (left, right) = (work.left.for_band(run.band), work.right.for_band(run.band))
  with_test(work.test, test => {
    var block = empty
    for i in 0..run.count {
      invariant if run.is_by_square { work.has_squares(run, i, truths, old truths, numbers) }
      invariant if i % 8 != 0 {
        block == block_at(truths, run.out + i / 8) and is_clear_from(block, i % 8 * 4)
      }

      (a, b) = (left.fetch(numbers, u8(i)), right.fetch(numbers, u8(i)))
      if i % 8 == 0 { block = empty }
      block = with_columns(block, Int(i % 8 * 4), test, a, b)
      truths[run.out + i / 8] = block
    }
  })
}

spec fn is_clear_from(block: Block, first: Int) -> Bool {
  every k in 0..block_size {
    every j in first..word_size { not is_set(block[k], j) }
  }
}

// Sets the bits for four columns, wherever the test holds.
inline fn with_columns(earlier: Block, first: Size, test: Test, a: Line, b: Line) -> Block {
  require first <= word_size - 4
  claim has_columns_set(result, earlier, first, 4, test, a, b)

  var block = earlier
  first_bit = i32(1) <<% first
  for part in 0..4 {
    invariant has_columns_set(block, earlier, first, part, test, a, b)

    bit = first_bit <<% part
    for k in 0..block_size {
      block[k] = if holds(test, a[part][k], b[part][k]) { block[k] | bit } else { block[k] }
    }
  }

  block
}

spec fn has_columns_set(
  block: Block,
  earlier: Block,
  first: Int,
  count: Int,
  test: Test,
  a: Line,
  b: Line,
) -> Bool {
  require count <= 4

  every k in 0..block_size {
    every j in 0..word_size {
      is_set(block[k], j)
        == (is_set(earlier[k], j)
          or first <= j < first + count and holds(test, a[j - first][k], b[j - first][k]))
    }
  }
}

pub data Selection { condition: Input, then: Operand, otherwise: Operand }

pub spec fn Selection.survives(self, run: Run) -> Bool {
  @then.survives(run) and @otherwise.survives(run)
}

// Whether a run's first lines have the chosen operand, in each lane for which there's a choice.
pub spec fn Selection.is_done(
  self,
  run: Run,
  count: Int,
  now: [Line],
  before: [Line],
  choice: fn(Int, Int, Int) -> Bool?,
) -> Bool {
  if @survives(run) {
    only_differ_within(now, before, run.out, run.out + count) and every i in 0..count {
      every part in 0..4 {
        every k in 0..block_size {
          if choice(i, part, k) is some(is_then) {
            line_at(now, run.out + i)[part][k]
              == (if is_then { @then } else { @otherwise }).lane(before, run, i, part, k)
          }
        }
      }
    }
  }
}

// For a result that doesn't vary by column.
pub inline fn select_rows(
  edit numbers: [Line],
  out: Offset,
  count: LineCount,
  truths: [Block],
  work: Selection,
) {
  spec run = short_run(out, count)
  claim work.is_done(
    run,
    count,
    numbers,
    old numbers,
    (i, part, k) => work.row_choice(truths, i, part, k),
  )

  condition = Input { ..work.condition, is_wide: false }
  for i in 0..Int(count) {
    invariant work.is_done(
      run,
      i,
      numbers,
      old numbers,
      (at, part, k) => work.row_choice(truths, at, part, k),
    )

    (a, b) = (work.then.line(numbers, i), work.otherwise.line(numbers, i))
    edit line = numbers[out + i]
    for part in 0..4 {
      line[part] = chosen_by_words(condition.block(truths, 4 * i + part, 0), a[part], b[part])
    }
  }
}

inline fn chosen_by_words(chooser: Block, a: Block, b: Block) -> Block {
  claim every k in 0..block_size {
    if chooser[k] is 0 | -1 {
      result[k] == if chooser[k] == -1 { a[k] } else { b[k] }
    }
  }

  blended(chooser, a, b, 0)
}

pub spec fn Selection.row_choice(self, truths: [Block], i: Int, part: Int, k: Int) -> Bool? {
  word = block_at(truths, @condition.place(4 * i + part, 0)).get(k) else return none
  if word is 0 | -1 { word == -1 } else { none }
}

// For a result that doesn't vary by row.
pub inline fn select_columns(
  edit numbers: [Line],
  out: Offset,
  count: LineCount,
  truths: [Block],
  work: Selection,
) {
  spec run = short_run(out, count)
  claim work.is_done(
    run,
    count,
    numbers,
    old numbers,
    (i, part, k) => work.column_choice(truths, i, part, k),
  )

  for i in 0..Int(count) {
    invariant work.is_done(
      run,
      i,
      numbers,
      old numbers,
      (at, part, k) => work.column_choice(truths, at, part, k),
    )

    (a, b) = (work.then.line(numbers, i), work.otherwise.line(numbers, i))
    edit line = numbers[out + i]
    for part in 0..4 {
      word = work.condition.block(truths, 0, 2 * i + part / 2)[0]
      line[part] = chosen_by_half(word, part % 2, a[part], b[part])
    }
  }
}

pub spec fn Selection.column_choice(self, truths: [Block], i: Int, part: Int, k: Int) -> Bool? {
  is_set(block_at(truths, @condition.place(0, 2 * i + part / 2))[0], part % 2 * block_size + k)
}

inline fn chosen_by_half(word: i32, half: Size, a: Block, b: Block) -> Block {
  require half < 2
  claim every k in 0..block_size {
    result[k] == if is_set(word, half * block_size + k) { a[k] } else { b[k] }
  }

  chooser = u16.wrap(word >> (half * block_size))
  prove every k in 0..block_size {
    ((chooser >> k) & 1 != 0) == is_set(word, half * block_size + k)
  }

  var block = empty
  for k in 0..block_size {
    block[k] = if (chooser >> k) & 1 != 0 { a[k] } else { b[k] }
  }

  block
}

// For one band of a result that varies by square.
pub inline fn select_squares(edit numbers: [Line], run: Run, truths: [Block], work: Selection) {
  claim if run.is_by_square {
    work.is_done(
      run,
      run.count,
      numbers,
      old numbers,
      (i, part, k) => work.square_choice(truths, run.band, i, part, k),
    )
  }

  (then, otherwise) = (work.then.for_band(run.band), work.otherwise.for_band(run.band))
  for i in 0..run.count {
    invariant if run.is_by_square {
      work.is_done(
        run,
        i,
        numbers,
        old numbers,
        (at, part, k) => work.square_choice(truths, run.band, at, part, k),
      )
    }

    chooser = work.condition.block(truths, run.band, i / 8)
    (a, b) = (then.fetch(numbers, u8(i)), otherwise.fetch(numbers, u8(i)))
    choose_columns(edit numbers[run.out + i], chooser, Int(i % 8 * 4), a, b)
  }
}

pub spec fn Selection.square_choice(
  self,
  truths: [Block],
  band: Int,
  i: Int,
  part: Int,
  k: Int,
) -> Bool? {
  is_set(try block_at(truths, @condition.place(band, i / 8)).get(k), i % 8 * 4 + part)
}

inline fn choose_columns(edit line: Line, chooser: Block, first: Size, a: Line, b: Line) {
  require first <= word_size - 4
  claim every part in 0..4 {
    every k in 0..block_size {
      line[part][k] == if is_set(chooser[k], first + part) { a[part][k] } else { b[part][k] }
    }
  }

  first_bit = i32(1) <<% first
  for part in 0..4 {
    bit = first_bit <<% part
    var block = empty
    for k in 0..block_size {
      block[k] = if chooser[k] & bit != 0 { a[part][k] } else { b[part][k] }
    }

    line[part] = block
  }
}
