// Works on truths in vector loops, with a bit for each square of a strip that's 64 columns wide.
import masks
import cpu/simd512
import ./circuit { Test }
import ./lines { Line, Offset, Operand, fetch, line_size }

pub const patch_rows = 16

// Two AVX-512 vectors. It has a word for each row, whose lowest bit is the leftmost column.
pub type Patch = [u64; patch_rows]

pub const all_set: u64 = 0xffff_ffff_ffff_ffff

pub inline fn word_of(truth: Bool) -> u64 {
  if truth { all_set } else { 0 }
}

// The bits from this position up. It may be outside the word, on either side.
pub inline fn from(position: Int) -> u64 {
  start = max(position, 0)
  if start < 64 { all_set <<% start } else { 0 }
}

pub inline fn only(position: Int) -> u64 {
  if 0 <= position < 64 { u64(1) << position } else { 0 }
}

// Sets each row's word, given the position of its patch and its own position in that.
pub inline fn fill(edit patches: [Patch], out: Offset, count: Size, word: fn(Size, Size) -> u64) {
  for i, edit patch in patches[out..out + count] {
    var words = [u64(0); patch_rows]
    for k in 0..patch_rows { words[k] = word(i, k) }
    patch = words
  }
}

// The last operand is flipped if `is_flipped`.
pub data Blend { condition: Offset, then: Offset, otherwise: Offset, is_flipped: Bool }

inline fn Blend.patch(self, patches: [Patch], i: Size) -> Patch {
  (chooser, first, second) = (patches[@condition + i], patches[@then + i], patches[@otherwise + i])
  flip = word_of(@is_flipped)
  var words = [u64(0); patch_rows]
  for k in 0..patch_rows {
    words[k] = chooser[k] & first[k] | ~chooser[k] & (second[k] ^ flip)
  }

  words
}

pub inline fn blend(edit patches: [Patch], out: Offset, count: Size, work: Blend) {
  for i in 0..count { patches[out + i] = work.patch(patches, i) }
}

// Counts the squares where a blend is true, among the first rows and columns.
pub inline fn count_true(patches: [Patch], work: Blend, rows: Size, columns: Size) -> u64 {
  inside = ~from(columns)
  whole = rows / patch_rows
  var sums = [u64(0); 8], total: u64 = 0
  for i in 0..whole {
    words = work.patch(patches, i)
    for k in 0..8 {
      sums[k] +%= u64((words[k] & inside).count_ones()) +% u64((words[k + 8] & inside).count_ones())
    }
  }

  left_over = rows % patch_rows
  if left_over > 0 {
    words = work.patch(patches, whole)
    for k in 0..8 {
      sums[k] +%= u64((if k < left_over { words[k] & inside } else { 0 }).count_ones())
      sums[k] +%= u64((if k + 8 < left_over { words[k + 8] & inside } else { 0 }).count_ones())
    }
  }

  for sum in sums { total +%= sum }
  total
}

pub data Comparison { test: Test, left: Operand, right: Operand }

inline fn compared(test: Test, a: Line, b: Line) -> u64 {
  if test is :less {
    masks.bitmask_x64(k => a[k] < b[k])
  } else {
    masks.bitmask_x64(k => a[k] == b[k])
  }
}

// For operands that don't vary by row.
pub inline fn compare_columns(
  edit patches: [Patch],
  out: Offset,
  count: Size,
  lines: [Line],
  work: Comparison,
) {
  word = compared(work.test, lines[work.left.at], lines[work.right.at])
  fill(edit patches, out, count, (_, _) => word)
}

// For operands that have a line for each row.
pub inline fn compare_squares(
  edit patches: [Patch],
  out: Offset,
  rows: Size,
  lines: [Line],
  work: Comparison,
) {
  for row in 0..rows {
    patches[out + row / patch_rows][row % patch_rows] =
      compared(work.test, fetch(lines, work.left, row), fetch(lines, work.right, row))
  }
}

// Returns the lanes for one patch, from an operand whose lanes are rows.
inline fn rows_of(lines: [Line], operand: Operand, patch: Size) -> [i32; patch_rows] {
  line = lines[operand.at + patch / 4 * Int(operand.walk is :along)]
  var lanes = [i32(0); patch_rows]
  for k in 0..patch_rows { lanes[k] = line[patch % 4 * patch_rows + k] }
  lanes
}

// For operands that don't vary by column.
pub inline fn compare_rows(
  edit patches: [Patch],
  out: Offset,
  count: Size,
  lines: [Line],
  work: Comparison,
) {
  for i, edit patch in patches[out..out + count] {
    (a, b) = (rows_of(lines, work.left, i), rows_of(lines, work.right, i))
    var words = [u64(0); patch_rows]
    if work.test is :less {
      for k in 0..patch_rows { words[k] = word_of(a[k] < b[k]) }
    } else {
      for k in 0..patch_rows { words[k] = word_of(a[k] == b[k]) }
    }

    patch = words
  }
}

// How a column's number has to compare with a row's.
pub type Relation = below | equal | above

pub data Crossing { columns: Offset, relation: Relation, rows: Offset }

// Compares each column's number with each row's.
pub simd fn cross(edit patches: [Patch], out: Offset, count: Size, lines: [Line], work: Crossing) {
  simd512.enable()
  columns = lines[work.columns]
  first = columns[0]
  rises = masks.bitmask_x64(k => columns[k] -% i32(k) == first) == all_set
  falls = masks.bitmask_x64(k => columns[k] +% i32(k) == first) == all_set

  // If the numbers count up or down, each row's word is just a shift.
  if rises and first <= i32.max_value() - line_size {
    by_row(edit patches, out, count, lines, work.rows, work.relation, row => Int(row) - first)
  } else if falls and first >= i32.min_value() + line_size {
    relation: Relation = match work.relation {
      :below => :above
      :equal => :equal
      :above => :below
    }

    by_row(edit patches, out, count, lines, work.rows, relation, row => Int(first) - row)
  } else {
    cross_any(edit patches, out, count, lines, work)
  }
}

// Sets the bits whose positions have this relation to the one that's found for their row.
inline fn by_row(
  edit patches: [Patch],
  out: Offset,
  count: Size,
  lines: [Line],
  rows: Offset,
  relation: Relation,
  position: fn(i32) -> Int,
) {
  for i, edit patch in patches[out..out + count] {
    numbers = rows_of(lines, Operand { at: rows, walk: :along }, i)
    var words = [u64(0); patch_rows]
    match relation {
      :below => for k in 0..patch_rows { words[k] = ~from(position(numbers[k])) }
      :equal => for k in 0..patch_rows { words[k] = only(position(numbers[k])) }
      :above => for k in 0..patch_rows { words[k] = from(position(numbers[k]) + 1) }
    }

    patch = words
  }
}

inline fn cross_any(
  edit patches: [Patch],
  out: Offset,
  count: Size,
  lines: [Line],
  work: Crossing,
) {
  columns = lines[work.columns]
  var low = i32.max_value(), high = i32.min_value()
  for number in columns { (low, high) = (min(low, number), max(high, number)) }

  for i, edit patch in patches[out..out + count] {
    numbers = rows_of(lines, Operand { at: work.rows, walk: :along }, i)

    // Most patches are wholly inside a shape, or wholly outside it.
    if masks.bitmask_x16(k => numbers[k] > high) == 0xffff {
      patch = [word_of(work.relation is :below); patch_rows]
    } else if masks.bitmask_x16(k => numbers[k] < low) == 0xffff {
      patch = [word_of(work.relation is :above); patch_rows]
    } else {
      for row in 0..patch_rows {
        number = lines[work.rows + i / 4][i % 4 * patch_rows + row]
        patch[row] = match work.relation {
          :below => masks.bitmask_x64(k => columns[k] < number)
          :equal => masks.bitmask_x64(k => columns[k] == number)
          :above => masks.bitmask_x64(k => columns[k] > number)
        }
      }
    }
  }
}

pub data Selection { condition: Offset, then: Operand, otherwise: Operand }

// For lines whose lanes are columns. There's one for each row, or only one if the rows are alike.
pub inline fn select(
  edit lines: [Line],
  out: Offset,
  count: Size,
  patches: [Patch],
  work: Selection,
) {
  for row in 0..count {
    word = patches[work.condition + row / patch_rows][row % patch_rows]
    (a, b) = (fetch(lines, work.then, row), fetch(lines, work.otherwise, row))
    var line = [i32(0); line_size]
    for quarter in 0..4 {
      chooser = u16.wrap(word >> (16 * quarter))
      for k in 0..16 {
        at = 16 * quarter + k
        line[at] = if (chooser >> k) & 1 != 0 { a[at] } else { b[at] }
      }
    }

    lines[out + row] = line
  }
}

// For lines whose lanes are rows. The count is of patches.
pub inline fn select_rows(
  edit lines: [Line],
  out: Offset,
  count: Size,
  patches: [Patch],
  work: Selection,
) {
  for i, words in patches[work.condition..work.condition + count] {
    (a, b) = (rows_of(lines, work.then, i), rows_of(lines, work.otherwise, i))
    var lanes = [i32(0); patch_rows]
    for k in 0..patch_rows {
      lanes[k] = if u32.wrap(words[k]) != 0 { a[k] } else { b[k] }
    }

    edit line = lines[out + i / 4]
    for k in 0..patch_rows { line[i % 4 * patch_rows + k] = lanes[k] }
  }
}
