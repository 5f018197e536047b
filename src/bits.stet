// Works on truths in vector loops, with a bit for each square.
//
// A word has 32 columns of one row, with the leftmost in its lowest bit, and a block has such a
// word for each of a band's 16 rows. A truth that doesn't vary by column has one block for each
// band, and one that doesn't vary by row has one band.
//
// This file says where a truth's blocks are, and each of its parts in bits/ has one kind of loop.
part bits/blending, bits/counting, bits/shells, bits/comparing, bits/selecting
part proofs/words, proofs/counts

import masks
import cpu/simd512
import ./circuit { Test }
import ./square { GridSize }
import ./lines {
  Block, Line, LineCount, Offset, Operand, Run, block_size, line_at, only_differ_within,
}

pub const word_size = 32

pub const empty: Block = [0; block_size]

// Whether a word says that its column j is true.
pub spec fn is_set(word: i32, j: Int) -> Bool {
  opaque
  0 <= j < word_size and (word >> j) & 1 == 1
}

// Proofs read a list of truths by this, which has a value at any position.
pub spec fn block_at(truths: [Block], at: Int) -> Block { truths.get(at) else empty }

pub inline fn word_of(truth: Bool) -> i32 {
  claim every j in 0..word_size { is_set(result, j) == truth }

  if truth { -1 } else { 0 }
}

// A word's position in its row.
pub type WordNumber = i32 where 0 <= it < 8

// The bits of a word that are for this column or a later one. It may be outside the grid.
pub inline fn from(column: i32, word: WordNumber) -> i32 {
  claim every j in 0..word_size { is_set(result, j) == (word * word_size + j >= column) }

  from_start = if column < word * word_size { -1 } else { i32(-1) <<% Int(column & 31) }
  if column < (word + 1) * word_size { from_start } else { 0 }
}

pub inline fn only(column: i32, word: WordNumber) -> i32 {
  claim every j in 0..word_size { is_set(result, j) == (word * word_size + j == column) }

  if column >> 5 == word { i32(1) <<% Int(column & 31) } else { 0 }
}

// A tile has up to 16 bands of up to 8 words.
pub type Bands = u8 where 1 <= it <= 16
pub type Words = u8 where 1 <= it <= 8
pub type Stride = u8 where it <= 8

// The list of truths has room for the largest tile after every place, even a small one. So one test
// of where a place starts does for all of its blocks.
pub const room = 128

// The blocks that a step writes. Each band starts `stride` blocks after the last.
pub data Area { out: Offset, bands: Bands, words: Words, stride: Stride }

pub spec fn Area.place(self, band: Int, word: Int) -> Int { @out + band * @stride + word }

pub spec fn Area.end(self) -> Int { @place(@bands - 1, @words) }

// Whether all that has changed is in the area, and before this block of it.
pub spec fn Area.has_changed_before(
  self,
  band: Int,
  word: Int,
  now: [Block],
  before: [Block],
) -> Bool {
  only_differ_within(now, before, @out, if band < @bands { @place(band, word) } else { @end() })
}

// Whether no two of its blocks are in one place.
pub spec fn Area.is_spread(self) -> Bool { @bands == 1 or @words <= @stride }

// A truth that's read. Unless it's wide, one block does for all of a band.
pub data Input { at: Offset, stride: Stride, is_wide: Bool }

pub spec fn Input.place(self, band: Int, word: Int) -> Int {
  @at + band * @stride + if @is_wide { word } else { 0 }
}

// A step may overwrite an input, but never a block of it that's still to be read.
pub spec fn Input.survives(self, area: Area) -> Bool {
  every band in 0..area.bands {
    every word in 0..area.words {
      @place(band, word) < area.out or @place(band, word) >= area.place(band, word)
    }
  }
}

inline fn Input.block(self, truths: [Block], band: Size, word: Size) -> Block {
  claim result == block_at(truths, @place(band, word))

  start = @at + band * @stride
  if @is_wide { truths[start + word] } else { truths[start] }
}

pub spec fn Input.is_true(self, truths: [Block], row: Int, column: Int) -> Bool {
  row >= 0
    and is_set(
      block_at(truths, @place(row / block_size, column / word_size))[row % block_size],
      column % word_size,
    )
}

// Reads one square, given its row in the tile.
pub fn Input.at_square(self, truths: [Block], row: Size, column: Size) -> Bool {
  claim result == @is_true(truths, row, column)

  at = @at + row / block_size * @stride + if @is_wide { column / word_size } else { 0 }
  (truths[at][row % block_size] >> (column % word_size)) & 1 == 1
}

// A run of lines that don't vary by square.
pub spec fn short_run(out: Offset, count: LineCount) -> Run {
  Run { out, count, is_by_square: false }
}
