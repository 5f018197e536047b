// Paints the targets 32 squares at a time, as the bits of their color numbers.
//
// Puzzle.target says what each picture is, and the tests compare the two at every size. Like it,
// this doesn't use a formula.
import cpu/simd512
import ./bits { Area, WordNumber, empty, from, only, word_of, word_size }
import ./circuit { Varies, by_column, by_row, by_size, by_square }
import ./lines { Block, block_size }
import ./puzzle { Puzzle }
import ./square { GridSize, Plane }

pub table varies(puzzle: Puzzle, plane: Plane) -> Varies {
  :poland                  | _     => (by_row | by_size)
  :france                  | _     => (by_column | by_size)
  :tiles                   | :low  => by_column
  :tiles                   | :high => by_row
  :checkers or :sierpinski | _     => by_square
  _                        | _     => (by_square | by_size)
}

// The rows of a grid from `top` down.
pub data Tile { size: GridSize, top: u8 }

// A row, which may be past the grid's edge.
type Row = i32 where 0 <= it < 512

// The bits for squares outside the grid may be anything.
pub simd fn paint(puzzle: Puzzle, plane: Plane, tile: Tile, edit truths: [Block], area: Area) {
  require Int(area.out) + bits.room <= truths.size

  simd512.enable()
  (n, top) = (i32(tile.size), tile.top)
  (last, middle) = (n - 1, n / 2)
  edit out = truths[area.out..area.out + bits.room]
  match puzzle {
    :poland => fill(edit out, area, top, (row, _) => word_of(row >= middle))
    :france => {
      (white, red) = ((n + 2) / 3, (2 * n + 2) / 3)
      (start, end) = if plane is :high { (red, n) } else { (white, red) }
      stripe = by_word(word => from(start, word) & ~from(end, word))
      fill(edit out, area, top, (_, word) => stripe[word])
    }
    :checkers => fill(edit out, area, top, (row, _) => column_bit(0) ^ row_bit(row, 0))
    :scotland => fill(edit out, area, top, (row, word) => only(row, word) | only(last - row, word))
    :frame => {
      sides = by_word(word => only(0, word) | only(last, word))
      fill(edit out, area, top, (row, word) => sides[word] | word_of(depth(row, last) == 0))
    }
    :czechia => {
      (is_blue, first_row) = (word_of(plane is :high), if plane is :high { 0 } else { middle })
      fill(edit out, area, top, (row, word) => {
        (from(depth(row, last) + 1, word) ^ is_blue) & word_of(row >= first_row)
      })
    }
    :diamond => fill(edit out, area, top, (row, word) => {
      inset(max(row - middle, middle - row), 2 * middle, word)
    })
    :japan => {
      radius_squared = 9 * n * n / 100
      fill(edit out, area, top, (row, word) => {
        room = radius_squared -% (row - middle) *% (row - middle)
        across = if room < 0 { -1 } else { i32(F32(room).sqrt().to_int_clamped(0, 256)) }
        inset(middle - across, 2 * middle, word)
      })
    }
    :tiles if plane is :high => fill(edit out, area, top, (row, _) => row_bit(row, 1))
    :tiles => fill(edit out, area, top, (_, _) => column_bit(1))
    :sierpinski => fill(edit out, area, top, (row, word) => {
      var shared = word_of((row >> 5) & word != 0)
      for place in 0..5 { shared |= column_bit(place) & row_bit(row, place) }
      ~shared
    })
    :rings => {
      color = i32(Int(plane) + 1)
      sides = by_word(word => {
        halves(middle, word, every_third(color, word), every_third(last - color, word))
      })

      fill(edit out, area, top, (row, word) => {
        ring = depth(row, last)
        ring_word(inset(ring, last, word), modulo_3(ring) == color, sides[word])
      })
    }
    :spiral => {
      // It's rings of black and white, with each cut or joined next to its top left corner.
      right = column_bit(0) ^ word_of(last & 1 == 0)
      sides = by_word(word => halves(middle, word, ~column_bit(0), right))
      fill(edit out, area, top, (row, word) => {
        (ring, step) = (depth(row, last), if 2 * row + (row & 1) <= n { row - 1 } else { -1 })
        ring_word(inset(ring, last, word), ring & 1 == 0, sides[word]) ^ only(step, word)
      })
    }
  }
}

// How far a row is from the top or the bottom.
inline fn depth(row: Row, last: i32) -> i32 { min(row, last -% row) }

inline fn row_bit(row: Row, place: Size) -> i32 { word_of((row >> place) & 1 != 0) }

// The columns of a word whose numbers have this bit.
inline fn column_bit(place: Size) -> i32 {
  patterns: [u32; 5] = [0xaaaa_aaaa, 0xcccc_cccc, 0xf0f0_f0f0, 0xff00_ff00, 0xffff_0000]
  i32.wrap(patterns[place])
}

// The columns that are at least this far from both 0 and the last.
inline fn inset(margin: i32, last: i32, word: WordNumber) -> i32 {
  from(margin, word) & ~from(last -% margin +% 1, word)
}

// Takes the columns before the middle from the left pattern, and the rest from the right one.
inline fn halves(middle: i32, word: WordNumber, left: i32, right: i32) -> i32 {
  left & ~from(middle, word) | right & from(middle, word)
}

// The columns of a word that are a multiple of 3 away from this one, which is at least -3.
inline fn every_third(column: i32, word: WordNumber) -> i32 {
  // A word's 32 columns are one short of a multiple of 3.
  i32(0x4924_9249) <<% Int(modulo_3(column +% 3 +% word) & 3)
}

// Multiplying by 171 / 512 divides by 3, from 0 to 511.
inline fn modulo_3(number: i32) -> i32 { number -% 3 *% ((number *% 171) >> 9) }

inline fn ring_word(inner: i32, is_set: Bool, sides: i32) -> i32 {
  inner & word_of(is_set) | ~inner & sides
}

// Works out a row's eight words in one vector.
inline fn by_word(pattern: fn(WordNumber) -> i32) -> Block {
  var words = empty
  for k in 0..block_size { words[k] = pattern(i32(k & 7)) }
  words
}

// The loop over words is unrolled, so what only depends on the row is worked out once for them all.
inline fn fill(edit out: [Block], area: Area, top: u8, pattern: fn(Row, WordNumber) -> i32) {
  require out.size == bits.room

  for band in 0..Int(area.bands) {
    first_row = i32(top + band * block_size)
    for word in 0..8 {
      if word >= area.words { break }
      var block = empty
      for k in 0..block_size { block[k] = pattern(first_row + i32(k), i32(word)) }
      out[band * area.stride + word] = block
    }
  }
}
