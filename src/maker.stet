// Makes a puzzle from a teacher's formula.
import ./bitmap { Bitmap }
import ./custom { Custom, Design }
import ./formula { Formula }
import ./grid
import ./square { GridSize, Square, max_size }

// A square that has an error, or a value that numbers no color.
pub data BadSquare { size: GridSize, row: Size, column: Size, found: Square }

// Fails with the first bad square, row by row, of the smallest tested size that has one.
pub fn make(formula: Formula, design: Design) -> Custom {
  var bitmaps = List<Bitmap?>()
  for size in 1..max_size + 1 {
    if design.sizes.has(size) {
      bitmaps.push(bitmap.pack(colors_at(formula, size, design.palette.size), size))
    } else {
      bitmaps.push(none)
    }
  }

  Custom { design, par: formula.length(), bitmaps }
}

fn colors_at(formula: Formula, size: GridSize, palette_size: Size) -> List<u8> {
  var colors = List<u8>()
  colors.reserve(size * size)
  for at, found in grid.paint(formula, size) {
    match found {
      :value(value) if 0 <= value < palette_size => colors.push(u8(value))
      else => fail BadSquare { size, row: at / size, column: at % size, found }
    }
  }

  colors
}
