// Paints the targets 32 squares at a time, as the bits of their color numbers.
//
// Puzzle.color_at says what each picture is. Like it, this doesn't use a formula.
import cpu/simd512
import ./bits { Area, WordNumber, empty, from, is_set, only, word_of, word_size }
import ./built_in { BuiltIn }
import ./circuit { Varies, by_column, by_row, by_size, by_square }
import ./lines { Block, block_size, only_differ_within }
import ./puzzle { Puzzle }
import ./square { Coordinate, GridSize, Plane }

pub fn varies(puzzle: Puzzle, plane: Plane) -> Varies {
  match puzzle {
    :built_in(built_in) => built_in_varies(built_in, plane)
    :custom(_) => by_square | by_size
  }
}

table built_in_varies(puzzle: BuiltIn, plane: Plane) -> Varies {
  :poland                  | _     => (by_row | by_size)
  :france                  | _     => (by_column | by_size)
  :tiles                   | :low  => by_column
  :tiles                   | :high => by_row
  :checkers or :sierpinski | _     => by_square
  _                        | _     => (by_square | by_size)
}

// The rows of a grid from `top` down.
pub data Tile { size: GridSize, top: u8 }

// One plane of a puzzle's picture, the part of it that's wanted, and where that goes.
pub data Canvas { puzzle: Puzzle, plane: Plane, tile: Tile, area: Area }

// A row, which may be past the grid's edge.
type Row = i32 where 0 <= it < 512

// Whether a square's color number has this bit.
pub spec fn is_lit(
  puzzle: Puzzle,
  plane: Plane,
  row: Coordinate,
  column: Coordinate,
  size: GridSize,
) -> Bool {
  color = puzzle.color_at(row, column, size)
  if plane is :low { color % 2 == 1 } else { color / 2 % 2 == 1 }
}

pub fn has_plane(puzzle: Puzzle, plane: Plane) -> Bool {
  plane is :low or puzzle.palette().size > 2
}

// Whether these are a word's right bits. The ones for squares outside the grid may be anything,
// except along a direction in which the picture doesn't vary.
pub spec fn is_right(
  found: i32,
  puzzle: Puzzle,
  plane: Plane,
  size: GridSize,
  row: Int,
  word: Int,
) -> Bool {
  opaque
  changes = varies(puzzle, plane)
  every j in 0..word_size {
    (r, c) = (
      if changes & by_row == 0 { 0 } else { row },
      if changes & by_column == 0 { 0 } else { word * word_size + j },
    )
    if 0 <= r < size and 0 <= c < size {
      is_set(found, j) == is_lit(puzzle, plane, i32(r), i32(c), size)
    }
  }
}

// Whether every block of the area before this one has its part of the picture.
pub spec fn Canvas.is_painted_before(self, band: Int, word: Int, truths: [Block]) -> Bool {
  every b in 0..@area.bands {
    every w in 0..@area.words {
      if b < band or b == band and w < word {
        @shows(bits.block_at(truths, @area.place(b, w)), b, w)
      }
    }
  }
}

pub spec fn Canvas.shows(self, block: Block, band: Int, word: Int) -> Bool {
  opaque
  every k in 0..block_size {
    is_right(block[k], @puzzle, @plane, @tile.size, @tile.top + band * block_size + k, word)
  }
}

pub simd fn paint(canvas: Canvas, edit truths: [Block]) {
  require Int(canvas.area.out) + bits.room <= truths.size, has_plane(canvas.puzzle, canvas.plane)
  claim only_differ_within(truths, old truths, canvas.area.out, canvas.area.end())
  claim if canvas.area.is_spread() { canvas.is_painted_before(canvas.area.bands, 0, truths) }

  simd512.enable()
  match canvas.puzzle {
    :built_in(puzzle) => paint_built_in(puzzle, canvas, edit truths)
    :custom(puzzle) => {
      bitmap = puzzle.bitmap(canvas.tile.size)
      canvas.fill(edit truths, (row, word) => bitmap.word(canvas.plane, row, word))
    }
  }
}

inline fn paint_built_in(puzzle: BuiltIn, canvas: Canvas, edit truths: [Block]) {
  require Int(canvas.area.out) + bits.room <= truths.size, has_plane(canvas.puzzle, canvas.plane)
  proved require identical(canvas.puzzle, :built_in(puzzle))
  claim only_differ_within(truths, old truths, canvas.area.out, canvas.area.end())
  claim if canvas.area.is_spread() { canvas.is_painted_before(canvas.area.bands, 0, truths) }

  Canvas { plane, tile, .. } = canvas
  n = i32(tile.size)
  (last, middle) = (n - 1, n / 2)
  match puzzle {
    :poland => canvas.fill(edit truths, (row, _) => word_of(row >= middle))
    :france => {
      stripe = by_word(word => france_word(tile.size, plane, word))
      canvas.fill(edit truths, (_, word) => stripe[word])
    }
    :checkers => canvas.fill(edit truths, (row, _) => checkers_word(row))
    :scotland => canvas.fill(edit truths, (row, word) => only(row, word) | only(last - row, word))
    :frame => {
      sides = by_word(word => only(0, word) | only(last, word))
      canvas.fill(edit truths, (row, word) => sides[word] | word_of(depth(row, last) == 0))
    }
    :czechia => {
      (is_blue, first_row) = (word_of(plane is :high), if plane is :high { 0 } else { middle })
      canvas.fill(edit truths, (row, word) => {
        (from(depth(row, last) + 1, word) ^ is_blue) & word_of(row >= first_row)
      })
    }
    :diamond => canvas.fill(edit truths, (row, word) => {
      inset(max(row - middle, middle - row), 2 * middle, word)
    })
    :japan => canvas.fill(edit truths, (row, word) => japan_word(tile.size, row, word))
    :tiles if plane is :high => canvas.fill(edit truths, (row, _) => row_bit(row, 1))
    :tiles => canvas.fill(edit truths, (_, _) => column_bit(1))
    :sierpinski => canvas.fill(edit truths, (row, word) => sierpinski_word(row, word))
    :rings => {
      sides = by_word(word => rings_sides(tile.size, plane, word))
      canvas.fill(edit truths, (row, word) => rings_word(tile.size, plane, row, word, sides[word]))
    }
    :spiral => {
      sides = by_word(word => spiral_sides(tile.size, word))
      canvas.fill(edit truths, (row, word) => spiral_word(tile.size, row, word, sides[word]))
    }
  }
}

inline fn france_word(size: GridSize, plane: Plane, word: WordNumber) -> i32 {
  claim every row in 0..512 { is_right(result, :built_in(:france), plane, size, row, word) }

  n = i32(size)
  (white, red) = ((n + 2) / 3, (2 * n + 2) / 3)

  (start, end) = if plane is :high { (red, n) } else { (white, red) }
  from(start, word) & ~from(end, word)
}

inline fn checkers_word(row: Row) -> i32 {
  claim every j in 0..word_size { is_set(result, j) == ((row + j) % 2 == 1) }

  column_bit(0) ^ row_bit(row, 0)
}

inline fn japan_word(size: GridSize, row: Row, word: WordNumber) -> i32 {
  claim is_right(result, :built_in(:japan), :low, size, row, word)

  (n, middle) = (i32(size), i32(size) / 2)
  room = 9 * n * n / 100 - (row - middle) * (row - middle)
  across = if room < 0 { -1 } else { square_root(room) }
  prove every column in 0..size {
    if row < size {
      is_lit(:built_in(:japan), :low, row, i32(column), size)
        == (-across <= column - middle <= across)
    }
  }

  inset(middle - across, 2 * middle, word)
}

inline fn sierpinski_word(row: Row, word: WordNumber) -> i32 {
  claim every j in 0..word_size {
    is_set(result, j) == (row & i32(word * word_size + j) == 0)
  } by bits

  var shared = word_of((row >> 5) & word != 0)
  for place in 0..5 { shared |= column_bit(place) & row_bit(row, place) }
  ~shared
}

// The rings' upright sides, as the middle row has them.
inline fn rings_sides(size: GridSize, plane: Plane, word: WordNumber) -> i32 {
  claim has_sides(result, size, word, ring => ring % 3 == Int(plane) + 1)

  (n, color) = (i32(size), i32(Int(plane) + 1))
  halves(n / 2, word, every_third(color, word), every_third(n - 1 - color, word))
}

spec fn has_sides(sides: i32, size: GridSize, word: WordNumber, is_on: fn(Int) -> Bool) -> Bool {
  every j in 0..word_size {
    column = word * word_size + j
    if column < size { is_set(sides, j) == is_on(min(column, size - 1 - column)) }
  }
}

inline fn rings_word(size: GridSize, plane: Plane, row: Row, word: WordNumber, sides: i32) -> i32 {
  claim if sides == rings_sides(size, plane, word) {
    is_right(result, :built_in(:rings), plane, size, row, word)
  }

  last = i32(size) - 1
  ring = depth(row, last)
  ring_word(inset(ring, last, word), modulo_3(ring) == i32(Int(plane) + 1), sides)
}

inline fn spiral_sides(size: GridSize, word: WordNumber) -> i32 {
  claim has_sides(result, size, word, ring => ring % 2 == 0)

  n = i32(size)
  halves(n / 2, word, ~column_bit(0), column_bit(0) ^ word_of(n & 1 == 1))
}

// It's rings of black and white, with each cut or joined next to its top left corner.
inline fn spiral_word(size: GridSize, row: Row, word: WordNumber, sides: i32) -> i32 {
  claim if sides == spiral_sides(size, word) {
    is_right(result, :built_in(:spiral), :low, size, row, word)
  }

  n = i32(size)
  (ring, step) = (depth(row, n - 1), if 2 * row + (row & 1) <= n { row - 1 } else { -1 })
  ring_word(inset(ring, n - 1, word), ring & 1 == 0, sides) ^ only(step, word)
}

// The half keeps a perfect square's root from being rounded down past itself.
inline fn square_root(number: i32) -> i32 {
  claim 0 <= result <= 256
  claim if 0 <= number <= 6000 { result * result <= number < (result + 1) * (result + 1) }

  i32((F32(number) + 0.5).sqrt().to_int_clamped(0, 256))
}

// How far a row is from the top or the bottom.
inline fn depth(row: Row, last: i32) -> i32 { min(row, last -% row) }

inline fn row_bit(row: Row, place: Size) -> i32 { word_of((row >> place) & 1 != 0) }

// The columns of a word whose numbers have this bit.
inline fn column_bit(place: Size) -> i32 {
  claim every j in 0..word_size { is_set(result, j) == ((j >> place) & 1 == 1) }

  patterns: [u32; 5] = [0xaaaa_aaaa, 0xcccc_cccc, 0xf0f0_f0f0, 0xff00_ff00, 0xffff_0000]
  i32.wrap(patterns[place])
}

// The columns that are at least this far from both 0 and the last.
inline fn inset(margin: i32, last: i32, word: WordNumber) -> i32 {
  claim if -1000 <= margin <= 1000 and -1000 <= last <= 1000 {
    every j in 0..word_size {
      is_set(result, j) == (margin <= word * word_size + j <= last - margin)
    }
  }

  from(margin, word) & ~from(last -% margin +% 1, word)
}

// Takes the columns before the middle from the left pattern, and the rest from the right one.
inline fn halves(middle: i32, word: WordNumber, left: i32, right: i32) -> i32 {
  claim every j in 0..word_size {
    is_set(result, j) == is_set(if word * word_size + j < middle { left } else { right }, j)
  }

  left & ~from(middle, word) | right & from(middle, word)
}

// The columns of a word that are a multiple of 3 away from this one, which is at least -3.
inline fn every_third(column: i32, word: WordNumber) -> i32 {
  claim if 0 <= column + 3 + word < 512 {
    every j in 0..word_size {
      is_set(result, j) == ((word * word_size + j - column) % 3 == 0)
    }
  }

  // A word's 32 columns are one short of a multiple of 3.
  i32(0x4924_9249) <<% Int(modulo_3(column +% 3 +% word) & 3)
}

// Multiplying by 171 / 512 divides by 3, from 0 to 511.
inline fn modulo_3(number: i32) -> i32 {
  claim if 0 <= number < 512 { result == number % 3 }

  number -% 3 *% ((number *% 171) >> 9)
}

inline fn ring_word(inner: i32, is_on: Bool, sides: i32) -> i32 {
  claim every j in 0..word_size {
    is_set(result, j) == if is_set(inner, j) { is_on } else { is_set(sides, j) }
  }

  inner & word_of(is_on) | ~inner & sides
}

// Works out a row's eight words in one vector.
inline fn by_word(pattern: fn(WordNumber) -> i32) -> Block {
  claim every word in 0..8 { result[word] == pattern(i32(word)) }

  var words = empty
  for k in 0..block_size { words[k] = pattern(i32(k & 7)) }
  words
}

// The loop over words is unrolled, so what only depends on the row is worked out once for them all.
inline fn Canvas.fill(self, edit truths: [Block], pattern: fn(Row, WordNumber) -> i32) {
  spec area = @area
  require Int(@area.out) + bits.room <= truths.size
  proved require every row in 0..512 {
    every word in 0..8 {
      is_right(pattern(i32(row), i32(word)), @puzzle, @plane, @tile.size, row, word)
    }
  }

  claim only_differ_within(truths, old truths, area.out, area.end())
  claim if area.is_spread() { @is_painted_before(area.bands, 0, truths) }

  for band in 0..Int(@area.bands) {
    invariant only_differ_within(truths, old truths, area.out, area.end())
    invariant if area.is_spread() { @is_painted_before(band, 0, truths) }

    first_row = i32(@tile.top + band * block_size)
    for word in 0..8 {
      invariant word <= area.words and only_differ_within(truths, old truths, area.out, area.end())
      invariant if area.is_spread() { @is_painted_before(band, word, truths) }

      if word >= @area.words { break }
      var block = empty
      for k in 0..block_size { block[k] = pattern(first_row + i32(k), i32(word)) }
      prove @shows(block, band, word)
      truths[@area.out + band * @area.stride + word] = block
    }
  }
}
