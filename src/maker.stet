// Makes a puzzle from a teacher's formula.
import ./bitmap { Bitmap }
import ./custom { Custom, Design }
import ./formula { Formula }
import ./grid
import ./judge { fails_at, judge }
import ./plain
import ./puzzle { Puzzle }
import ./puzzle_file
import ./square { GridSize, Square, has_colors, max_size }

// A square that has an error, or a value that numbers no color.
pub data BadSquare { size: GridSize, row: Size, column: Size, found: Square }

// Fails with the first bad square, row by row, of the smallest tested size that has one.
pub fn make(formula: Formula, design: Design) -> Custom {
  claim succeeds == every size: GridSize {
    if design.sizes.has(size) { gives_only_colors(formula, size, design.palette.size) }
  }

  claim if succeeds { result.design == design and result.par == formula.length() }
  claim if succeeds {
    every size: GridSize {
      if design.sizes.has(size) { is_painted_by(result.bitmaps[size - 1], formula, size) }
    }
  }

  claim if succeeds {
    every size: GridSize { has_no_extras(result.bitmaps[size - 1], design, size) }
  }

  claim if fails bad {
    design.sizes.has(bad.size)
      and is_first_bad(bad, formula, design.palette.size)
      and every size in 1..bad.size {
        if design.sizes.has(size) { gives_only_colors(formula, size, design.palette.size) }
      }
  }

  var bitmaps = List<Bitmap?>()
  for size in 1..max_size + 1 {
    invariant every done in 1..min(size, bitmaps.size + 1) {
      has_no_extras(bitmaps[done - 1], design, done)
    }

    invariant bitmaps.size == size - 1 and every done in 1..size {
      if design.sizes.has(done) {
        is_painted_by(bitmaps[done - 1], formula, done)
          and gives_only_colors(formula, done, design.palette.size)
      }
    }

    if design.sizes.has(size) {
      bitmaps.push(bitmap.pack(colors_at(formula, size, design.palette.size), size))
    } else {
      bitmaps.push(none)
    }
  }

  Custom { design, par: formula.length(), bitmaps }
}

fn colors_at(formula: Formula, size: GridSize, palette_size: Size) -> List<u8> {
  claim if succeeds {
    has_colors(
      result,
      size,
      (row, column, color) => color < palette_size
        and square_at(formula, row, column, size) == :value(i32(color)),
    )
  }

  claim if fails bad {
    bad.size == size and is_first_bad(bad, formula, palette_size)
  }

  var colors = List<u8>()
  colors.reserve(size * size)
  for at, found in grid.paint(formula, size) {
    match found {
      :value(value) if 0 <= value < palette_size => colors.push(u8(value))
      else => fail BadSquare { size, row: at / size, column: at % size, found }
    }
  }

  colors
}

// What the plain evaluator gives.
spec fn square_at(formula: Formula, row: Int, column: Int, size: Int) -> Square {
  plain.meaning(formula, formula.nodes.size - 1, plain.place_at(row, column, size))
}

spec fn is_color(found: Square, palette_size: Int) -> Bool {
  found is :value(value) and 0 <= value < palette_size
}

spec fn gives_only_colors(formula: Formula, size: Int, palette_size: Int) -> Bool {
  every row in 0..size {
    every column in 0..size {
      is_color(square_at(formula, row, column, size), palette_size)
    }
  }
}

spec fn is_first_bad(bad: BadSquare, formula: Formula, palette_size: Int) -> Bool {
  bad.row < bad.size
    and bad.column < bad.size
    and bad.found == square_at(formula, bad.row, bad.column, bad.size)
    and not is_color(bad.found, palette_size)
    and every row in 0..bad.row + 1 {
      every column in 0..bad.size {
        if row < bad.row or column < bad.column {
          is_color(square_at(formula, row, column, bad.size), palette_size)
        }
      }
    }
}

spec fn is_painted_by(picture: Bitmap?, formula: Formula, size: GridSize) -> Bool {
  picture is some(found) and every row in 0..size {
    every column in 0..size {
      square_at(formula, row, column, size) == :value(i32(found.color_at(i32(row), i32(column))))
    }
  }
}

// Whether it has no bit that isn't a tested square's.
spec fn has_no_extras(picture: Bitmap?, design: Design, size: GridSize) -> Bool {
  if picture is some(found) {
    design.sizes.has(size) and found.size == size and found.has_blank_padding()
  } else {
    true
  }
}

spec fn paint_alike(a: Formula, b: Formula, design: Design) -> Bool {
  every size: GridSize {
    every row in 0..size {
      every column in 0..size {
        if design.sizes.has(size) {
          square_at(a, row, column, size) == square_at(b, row, column, size)
        }
      }
    }
  }
}

// An answer is accepted exactly when it paints what the teacher's formula does, at every tested
// size.
pub proof fn accepts_the_same_pictures(formula: Formula, design: Design, answer: Formula) {
  claim if make(formula, design) returns made {
    if judge(answer, :custom(Frozen.of(made))) returns verdict {
      verdict.is_accepted() == paint_alike(answer, formula, design)
    }
  }

  if make(formula, design) returns made {
    puzzle = Puzzle.custom(Frozen.of(made))
    prove every size: GridSize {
      every row in 0..size {
        every column in 0..size {
          if design.sizes.has(size) {
            plain.is_wrong(answer, puzzle, row, column, size)
              == (square_at(answer, row, column, size) != square_at(formula, row, column, size))
          }
        }
      }
    }

    prove paint_alike(answer, formula, design)
      == every size: GridSize { not fails_at(answer, puzzle, size) }
  }
}

pub proof fn own_formula_is_right_on_par(formula: Formula, design: Design) {
  claim if make(formula, design) returns made {
    puzzle = Puzzle.custom(Frozen.of(made))
    puzzle.par() == formula.length()
      and if judge(formula, puzzle) returns verdict { verdict.is_accepted() }
  }

  accepts_the_same_pictures(formula, design, formula)
}

// A puzzle has nothing of its formula but the pictures and the length.
pub proof fn formula_leaves_no_trace(a: Formula, b: Formula, design: Design) {
  require paint_alike(a, b, design), a.length() == b.length()
  claim if make(a, design) returns first and make(b, design) returns second {
    puzzle_file.encode(first) == puzzle_file.encode(second)
  }

  if make(a, design) returns first and make(b, design) returns second {
    prove every at in 0..max_size { first.bitmaps[at] == second.bitmaps[at] } by {
      prove has_no_extras(first.bitmaps[at], design, at + 1)
        and has_no_extras(second.bitmaps[at], design, at + 1)
      if first.bitmaps[at] is some(one) and second.bitmaps[at] is some(other) {
        prove is_painted_by(first.bitmaps[at], a, at + 1)
          and is_painted_by(second.bitmaps[at], b, at + 1)
        bitmap.colors_decide_bytes(one, other)
      }
    }
  }
}
