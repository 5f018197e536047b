// Paints the targets 32 squares at a time, as the bits of their color numbers.
//
// Puzzle.target says what each picture is, and the tests compare the two at every size. Like it,
// this doesn't use a formula.
import ./bits { Area, WordNumber, empty, from, only, word_of, word_size }
import ./circuit { Varies, by_column, by_row, by_size, by_square }
import ./lines { Block, block_size }
import ./puzzle { Puzzle }
import ./square { GridSize, Plane }

pub table varies(puzzle: Puzzle, plane: Plane) -> Varies {
  :poland                  | _     => (by_row | by_size)
  :france                  | _     => (by_column | by_size)
  :tiles                   | :low  => by_column
  :tiles                   | :high => by_row
  :checkers or :sierpinski | _     => by_square
  _                        | _     => (by_square | by_size)
}

// The rows of a grid from `top` down.
pub data Tile { size: GridSize, top: u8 }

// A row, which may be past the grid's edge.
type Row = i32 where 0 <= it < 512

// The bits for squares outside the grid may be anything.
pub inline fn paint(puzzle: Puzzle, plane: Plane, tile: Tile, edit truths: [Block], area: Area) {
  require Int(area.out) + bits.room <= truths.size

  (n, top) = (i32(tile.size), tile.top)
  (last, middle) = (n - 1, n / 2)
  match puzzle {
    :poland => fill(edit truths, area, top, row => word_of(row >= middle), (_, red, _) => red)
    :france => fill(
      edit truths,
      area,
      top,
      _ => 0,
      (_, _, word) => {
        (white, red) = (from((n + 2) / 3, word), from((2 * n + 2) / 3, word))
        if plane is :high { red } else { white & ~red }
      },
    )
    :checkers =>
      fill(edit truths, area, top, row => word_of(row & 1 != 0), (_, odd, _) => column_bit(0) ^ odd)
    :scotland => fill(
      edit truths,
      area,
      top,
      row => last - row,
      (row, other, word) => only(row, word) | only(other, word),
    )
    :frame => fill(
      edit truths,
      area,
      top,
      row => word_of((row == 0) | (row == last)),
      (_, ends, word) => { ends | only(0, word) | only(last, word) },
    )
    :czechia => {
      (is_blue, red_from) = (word_of(plane is :high), if plane is :high { 0 } else { middle })
      fill(
        edit truths,
        area,
        top,
        row => min(row, last - row) + 1,
        (row, past_wedge, word) => {
          (from(past_wedge, word) ^ is_blue) & word_of(row >= red_from)
        },
      )
    }
    :diamond => fill(
      edit truths,
      area,
      top,
      row => max(row - middle, middle - row),
      (_, margin, word) => { inset(margin, 2 * middle, word) },
    )
    :japan => {
      radius_squared = 9 * n * n / 100
      fill(
        edit truths,
        area,
        top,
        row => {
          room = radius_squared -% (row - middle) *% (row - middle)
          middle - if room < 0 { -1 } else { i32(F32(room).sqrt().to_int_clamped(0, 256)) }
        },
        (_, margin, word) => inset(margin, 2 * middle, word),
      )
    }
    :tiles => fill(
      edit truths,
      area,
      top,
      row => word_of(row & 2 != 0),
      (_, lower, _) => {
        if plane is :high { lower } else { column_bit(1) }
      },
    )
    :sierpinski => fill(
      edit truths,
      area,
      top,
      row => {
        var shared: i32 = 0
        for place in 0..5 {
          shared |= column_bit(place) & word_of((row >> place) & 1 != 0)
        }

        shared
      },
      (row, shared, word) => ~shared & word_of((row >> 5) & word == 0),
    )
    :rings => {
      color = i32(Int(plane) + 1)
      var sides = empty
      for k in 0..block_size {
        word = i32(k & 7)
        sides[k] =
          rings_at_sides(n, word, every_third(color, word), every_third(last - color, word))
      }

      fill(
        edit truths,
        area,
        top,
        row => min(row, last - row),
        (_, depth, word) => {
          ring_word(inset(depth, last, word), modulo_3(depth) == color, sides[word])
        },
      )
    }
    :spiral => {
      // It's rings of black and white, with each cut or joined next to its top left corner.
      (left, right) = (~column_bit(0), column_bit(0) ^ word_of(last & 1 == 0))
      fill(
        edit truths,
        area,
        top,
        row => min(row, last - row),
        (row, depth, word) => {
          step = if 2 * row + (row & 1) <= n { row - 1 } else { -1 }
          sides = rings_at_sides(n, word, left, right)
          ring_word(inset(depth, last, word), depth & 1 == 0, sides) ^ only(step, word)
        },
      )
    }
  }
}

// The columns of a word whose numbers have this bit.
inline fn column_bit(place: Size) -> i32 {
  patterns: [u32; 5] = [0xaaaa_aaaa, 0xcccc_cccc, 0xf0f0_f0f0, 0xff00_ff00, 0xffff_0000]
  i32.wrap(patterns[place])
}

// The columns that are at least this far from both 0 and the last.
inline fn inset(margin: i32, last: i32, word: WordNumber) -> i32 {
  from(margin, word) & ~from(last -% margin +% 1, word)
}

// Returns one word of a row that's far from the top and the bottom, from the rings of each side.
inline fn rings_at_sides(n: i32, word: WordNumber, left: i32, right: i32) -> i32 {
  right_half = from(n >> 1, word)
  left & ~right_half | right & right_half
}

// The columns of a word that are a multiple of 3 away from this one, which is at least -3.
inline fn every_third(column: i32, word: WordNumber) -> i32 {
  // A word's 32 columns are one short of a multiple of 3.
  i32(0x4924_9249) <<% Int(modulo_3(column +% 3 +% word) & 3)
}

// Multiplying by 171 / 512 divides by 3, from 0 to 511.
inline fn modulo_3(number: i32) -> i32 { number -% 3 *% ((number *% 171) >> 9) }

inline fn ring_word(inner: i32, is_set: Bool, sides: i32) -> i32 {
  inner & word_of(is_set) | ~inner & sides
}

// Each word is made from its row, from what `for_row` gave for that, and from its own position.
inline fn fill(
  edit truths: [Block],
  area: Area,
  top: u8,
  for_row: fn(Row) -> i32,
  for_word: fn(Row, i32, WordNumber) -> i32,
) {
  require Int(area.out) + bits.room <= truths.size

  for band in 0..Int(area.bands) {
    first_row = i32(top + band * block_size)
    var found = empty
    for k in 0..block_size { found[k] = for_row(first_row + i32(k)) }
    for word in 0..8 {
      if word >= area.words { break }
      var block = empty
      for k in 0..block_size { block[k] = for_word(first_row + i32(k), found[k], i32(word)) }
      truths[area.out + band * area.stride + word] = block
    }
  }
}
