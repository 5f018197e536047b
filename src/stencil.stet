// Paints the targets 64 squares at a time, as the bits of their color numbers.
//
// Puzzle.target says what each picture is, and the tests compare the two at every size. Like it,
// this doesn't use a formula.
import masks
import cpu/simd512
import ./bits { Patch, all_set, from, only, patch_rows, word_of }
import ./lines { Offset }
import ./puzzle { Puzzle }
import ./square { GridSize, Plane }

pub fn changes_with_size(puzzle: Puzzle) -> Bool { puzzle is not :checkers | :tiles | :sierpinski }

// A part of a grid. Its top is a multiple of 16, and its left of 64.
pub data Tile { size: GridSize, top: u8, left: u8 }

// A row, which may be past the grid's edge.
type Row = i32 where 0 <= it < 512

// The bits for squares outside the grid may be anything.
pub simd fn paint(
  puzzle: Puzzle,
  plane: Plane,
  tile: Tile,
  edit patches: [Patch],
  out: Offset,
  count: Size,
) {
  simd512.enable()
  (n, left) = (i32(tile.size), i32(tile.left))
  (last, middle) = (n - 1, n / 2)
  edit strip = patches[out..out + count]
  match puzzle {
    :poland => each_row(edit strip, tile, row => word_of(row >= middle))
    :france => {
      (white, red) = (from((n + 2) / 3 - left), from((2 * n + 2) / 3 - left))
      word = if plane is :high { red } else { white & ~red }
      each_row(edit strip, tile, _ => word)
    }
    :checkers => each_row(edit strip, tile, row => column_bits[0] ^ word_of(row & 1 != 0))
    :scotland => each_row(edit strip, tile, row => only(row - left) | only(last - row - left))
    :frame => {
      sides = only(-left) | only(last - left)
      each_row(edit strip, tile, row => sides | word_of((row == 0) | (row == last)))
    }
    :czechia => each_row(edit strip, tile, row => {
      beyond_wedge = from(min(row, last - row) + 1 - left)
      if plane is :high { ~beyond_wedge } else { beyond_wedge & word_of(row >= middle) }
    })
    :diamond => each_row(edit strip, tile, row => {
      down = max(row - middle, middle - row)
      between(down - left, 2 * middle - down - left)
    })
    :japan => {
      radius_squared = 9 * n * n / 100
      each_row(edit strip, tile, row => {
        room = radius_squared - (row - middle) * (row - middle)
        across = if room < 0 { -1 } else { i32(F32(room).sqrt().to_int_clamped(0, n)) }
        between(middle - across - left, middle + across - left)
      })
    }
    :tiles => each_row(edit strip, tile, row => if plane is :high {
      word_of(row & 2 != 0)
    } else {
      column_bits[1]
    })
    :sierpinski => each_row(edit strip, tile, row => {
      var shared = word_of(row & left != 0)
      for place in 0..6 {
        shared |= column_bits[place] & word_of((row >> place) & 1 != 0)
      }

      ~shared
    })
    :rings => {
      color = i32(Int(plane) + 1)
      sides = rings_at_sides(tile, depth => third_is(depth, color))
      each_row(edit strip, tile, row => ring_row(tile, row, sides, depth => third_is(depth, color)))
    }
    :spiral => {
      // It's rings of black and white, with each cut or joined next to its top left corner.
      sides = rings_at_sides(tile, depth => depth & 1 == 0)
      each_row(edit strip, tile, row => {
        step = only(row - 1 - left) & word_of(2 * row + (row & 1) <= n)
        ring_row(tile, row, sides, depth => depth & 1 == 0) ^ step
      })
    }
  }
}

// For each bit of a column's number, the columns that have it.
const column_bits: [u64; 6] = [
  0xaaaa_aaaa_aaaa_aaaa, 0xcccc_cccc_cccc_cccc, 0xf0f0_f0f0_f0f0_f0f0, 0xff00_ff00_ff00_ff00,
  0xffff_0000_ffff_0000, 0xffff_ffff_0000_0000,
]

// Both ends are included.
inline fn between(first: i32, last: i32) -> u64 { from(first) & ~from(Int(last) + 1) }

// Whether depth % 3 is this. Multiplying by 171 / 512 divides exactly, as far as a depth can go.
inline fn third_is(depth: i32, remainder: i32) -> Bool {
  depth -% 3 *% ((depth *% 171) >> 9) == remainder
}

// Returns the word for a row that's far from the top and the bottom.
inline fn rings_at_sides(tile: Tile, is_set: fn(i32) -> Bool) -> u64 {
  (left, last) = (i32(tile.left), i32(tile.size) - 1)
  masks.bitmask_x64(k => is_set(min(left + i32(k), last - left - i32(k))))
}

inline fn ring_row(tile: Tile, row: Row, sides: u64, is_set: fn(i32) -> Bool) -> u64 {
  (left, last) = (i32(tile.left), i32(tile.size) - 1)
  depth = min(row, last - row)
  inner = between(depth - left, last - depth - left)
  if is_set(depth) { sides | inner } else { sides & ~inner }
}

inline fn each_row(edit strip: [Patch], tile: Tile, word: fn(Row) -> u64) {
  require strip.size <= 16

  for i, edit patch in strip {
    var words = [u64(0); patch_rows]
    for k in 0..patch_rows { words[k] = word(i32(tile.top + i * patch_rows) + i32(k)) }
    patch = words
  }
}
