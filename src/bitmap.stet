// A picture of up to four colors, kept as the two bits of each square's color number.
import ./bits { WordNumber, word_size }
import ./square { Coordinate, GridSize, Plane, has_colors }

// Each plane goes row by row, with the leftmost of a byte's eight squares in its lowest bit.
pub data Bitmap { size: GridSize, low: List<u8>, high: List<u8> }
  where low.size == size * row_bytes(size) and high.size == low.size

// A row is padded to whole words.
inline fn row_bytes(size: GridSize) -> Size { 4 * ((size + word_size - 1) / word_size) }

inline fn Bitmap.bytes(self, plane: Plane) -> [u8] {
  if plane is :low { @low[..] } else { @high[..] }
}

pub fn Bitmap.is_lit(self, plane: Plane, row: Coordinate, column: Coordinate) -> Bool {
  row < @size
    and column < @size
    and has_bit(@bytes(plane)[row * row_bytes(@size) + column / 8], column % 8)
}

inline fn has_bit(byte: u8, place: Int) -> Bool { (byte >> place) & 1 == 1 }

pub fn Bitmap.color_at(self, row: Coordinate, column: Coordinate) -> u8 {
  u8(@is_lit(:low, row, column)) + 2 * u8(@is_lit(:high, row, column))
}

// Returns each square's color number, row by row.
pub fn Bitmap.colors(self) -> List<u8> {
  List.filled_by(@size * @size, at => @color_at(i32(at / @size), i32(at % @size)))
}

// Returns one plane of 32 squares. The row and the word may be past the picture's edge.
pub inline fn Bitmap.word(self, plane: Plane, row: Size, word: WordNumber) -> i32 {
  if row >= @size or word * word_size >= @size { return 0 }
  at = row * row_bytes(@size) + 4 * word
  i32.wrap(@bytes(plane).le32(at) else panic("a row has whole words"))
}

// Whether every square's number is one of a palette that has this many colors.
pub fn Bitmap.fits_palette(self, colors: Size) -> Bool {
  match colors {
    2 => @high.all(byte => byte == 0)
    3 => every at in 0..@low.size { @low[at] & @high[at] == 0 }
    else => colors == 4
  }
}

// It takes each square's color number, row by row.
pub fn pack(colors: [u8], size: GridSize) -> Bitmap {
  require colors.size == size * size
  claim result.size == size and result.has_blank_padding()
  claim has_colors(colors, size, (row, column, color) => result.color_at(row, column) == color % 4)

  Bitmap { size, low: pack_plane(colors, size, :low), high: pack_plane(colors, size, :high) }
}

fn pack_plane(colors: [u8], size: GridSize, plane: Plane) -> List<u8> {
  require colors.size == size * size
  claim is_padded_with_zeros(result, size)
  claim result.size == size * row_bytes(size) and every row in 0..size {
    every column in 0..size {
      has_bit(result[row * row_bytes(size) + column / 8], column % 8)
        == has_bit(colors[row * size + column], Int(plane))
    }
  }

  width = row_bytes(size)
  List.filled_by(size * width, at => pack_byte(colors, size, plane, at / width, at % width * 8))
}

// Packs the eight squares of a row that start at this column, with 0 for any past the edge.
inline fn pack_byte(colors: [u8], size: GridSize, plane: Plane, row: Size, first: Size) -> u8 {
  claim every place in 0..8 {
    has_bit(result, place)
      == (first + place < size and has_bit(colors[row * size + first + place], Int(plane)))
  }

  var byte: u8 = 0
  for place in 0..8 {
    if first + place < size and has_bit(colors[row * size + first + place], Int(plane)) {
      byte |= 1 << place
    }
  }

  byte
}

pub spec fn Bitmap.has_blank_padding(self) -> Bool {
  is_padded_with_zeros(@low, @size) and is_padded_with_zeros(@high, @size)
}

spec fn is_padded_with_zeros(bytes: [u8], size: GridSize) -> Bool {
  every at in 0..bytes.size {
    every place in 0..8 {
      if at % row_bytes(size) * 8 + place >= size { not has_bit(bytes[at], place) }
    }
  }
}

// A picture can only be packed in one way.
pub proof fn colors_decide_bytes(a: Bitmap, b: Bitmap) {
  require a.size == b.size, a.has_blank_padding(), b.has_blank_padding()
  require every row in 0..a.size {
    every column in 0..a.size {
      a.color_at(i32(row), i32(column)) == b.color_at(i32(row), i32(column))
    }
  }

  claim a == b

  width = row_bytes(a.size)
  prove every at in 0..a.low.size { a.low[at] == b.low[at] and a.high[at] == b.high[at] } by {
    prove every place in 0..8 {
      has_bit(a.low[at], place) == has_bit(b.low[at], place)
        and has_bit(a.high[at], place) == has_bit(b.high[at], place)
    } by {
      (row, column) = (at / width, at % width * 8 + place)
      if column < a.size {
        prove a.color_at(i32(row), i32(column)) == b.color_at(i32(row), i32(column))
      }
    }
  }
}
