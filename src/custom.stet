// A puzzle that a teacher made. It has the pictures that their formula painted, and not the
// formula.
import bytes { Bytes }
import ./bitmap { Bitmap }
import ./picture { Palette }
import ./sizes { Sizes }
import ./square { Coordinate, GridSize, max_size }

pub type Description = Text where not it.is_blank() and is_safe_to_print(it)

fn is_safe_to_print(text: Str) -> Bool { not text.chars.any(char => char.is_unsafe_to_print()) }

pub type Colors = Palette
  where it.size >= 2 and every j in 0..it.size {
    every i in 0..j { it[i] != it[j] }
  }

pub type ShownSize = Int where 1 <= it <= 32

// All that the teacher chooses, apart from the formula.
pub data Design { description: Description, palette: Colors, sizes: Sizes, shown_size: ShownSize }
  where sizes.has(shown_size)

pub type Par = Size where it >= 1

// The bitmaps go by size, from 1. A size has one exactly if it's tested.
pub data Custom { design: Design, par: Par, bitmaps: List<Bitmap?> }
  where bitmaps.size == max_size
    and every at in 0..max_size { design.is_suited_by(bitmaps[at], at + 1) }

pub Custom is Bytes { is_saved = true }

fn Design.is_suited_by(self, picture: Bitmap?, size: GridSize) -> Bool {
  found = picture else return not @sizes.has(size)
  @sizes.has(size) and found.size == size and found.fits_palette(@palette.size)
}

pub fn Custom.bitmap(self, size: GridSize) -> read Bitmap {
  @bitmaps[size - 1] else panic("a picture is only needed at a tested size")
}

// It's 0 at a size that isn't tested.
pub spec fn Custom.color_at(self, row: Coordinate, column: Coordinate, size: GridSize) -> Int {
  if @bitmaps[size - 1] is some(found) { found.color_at(row, column) } else { 0 }
}
