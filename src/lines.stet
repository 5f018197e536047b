// Arithmetic on lines of numbers, in vector loops.
//
// Both sides of a choice are computed in every lane, so nothing here may fail. A division by zero
// or a bad shift leaves a meaningless number in its lane, and lowering.stet keeps track of where.
import ./bounds { Operation }

pub const line_size = 64

// Four AVX-512 vectors, or eight of AVX2's. Its lanes are 64 rows, or 64 columns.
pub type Line = [i32; line_size]

// A position in the one list that has all of a program's lines.
pub type Offset = u32

// How an operand supplies each line of a step's work.
pub type Walk =
  | along    // It has a line for each.
  | repeat   // It has one line for all.
  | uniform  // So does this, and all of its lanes are the same.
  | spread   // It has a lane for each, which is copied across the line.

pub data Operand { at: Offset, walk: Walk }

pub inline fn fetch(lines: [Line], operand: Operand, i: Size) -> Line {
  at = Int(operand.at)
  if operand.walk is :spread { return [lines[at + i / line_size][i % line_size]; line_size] }
  lines[at + i * Int(operand.walk is :along)]
}

// An F32 has the precision to divide a number that's no further than this from 0.
pub const max_small = 1 << 20

// If `is_small`, the left operand is within max_small of 0 wherever its result matters.
pub data Arithmetic { operation: Operation, left: Operand, right: Operand, is_small: Bool }

pub inline fn compute(edit lines: [Line], out: Offset, count: Size, work: Arithmetic) {
  match work.operation {
    :add => zip(edit lines, out, count, work, (a, b) => a +% b)
    :subtract => zip(edit lines, out, count, work, (a, b) => a -% b)
    :multiply => zip(edit lines, out, count, work, (a, b) => a *% b)
    :divide | :remainder => divide(edit lines, out, count, work)
    :shift_left => zip(edit lines, out, count, work, (a, b) => a <<% Int(b & 31))
    :shift_right => zip(edit lines, out, count, work, (a, b) => a >> Int(b & 31))
    :bit_and => zip(edit lines, out, count, work, (a, b) => a & b)
    :bit_or => zip(edit lines, out, count, work, (a, b) => a | b)
    :bit_xor => zip(edit lines, out, count, work, (a, b) => a ^ b)
    :minimum => zip(edit lines, out, count, work, (a, b) => min(a, b))
    :maximum => zip(edit lines, out, count, work, (a, b) => max(a, b))
    :absolute => zip(edit lines, out, count, work, (a, _) => max(a, 0 -% a))
  }
}

// Vectors can't divide integers, but they can divide floats, and that's exact here. A quotient that
// isn't whole is at least 1 / |b| from a whole number, and each way below is off by less.
inline fn divide(edit lines: [Line], out: Offset, count: Size, work: Arithmetic) {
  if not work.is_small {
    divide_by(edit lines, out, count, work, (a, b) => any_quotient(a, b))
  } else if work.right.walk is :uniform {
    // It's a little too large, so that a whole quotient isn't rounded down to the one below.
    reciprocal = F32(1.0 + 1.0 / 4_194_304.0) / F32(lines[work.right.at][0])
    divide_by(edit lines, out, count, work, (a, _) => truncated(F32(a) * reciprocal))
  } else {
    divide_by(edit lines, out, count, work, (a, b) => truncated(F32(a) / F32(b)))
  }
}

inline fn divide_by(
  edit lines: [Line],
  out: Offset,
  count: Size,
  work: Arithmetic,
  quotient: fn(i32, i32) -> i32,
) {
  if work.operation is :divide {
    zip(edit lines, out, count, work, (a, b) => quotient(a, b))
  } else {
    zip(edit lines, out, count, work, (a, b) => a -% quotient(a, b) *% b)
  }
}

// Only a meaningless lane, such as a division by zero, is ever clamped.
inline fn truncated(quotient: F32) -> i32 { i32(quotient.to_int_clamped(-max_small, max_small)) }

inline fn any_quotient(a: i32, b: i32) -> i32 {
  whole = i32((F64(a) / F64(b)).to_int_clamped(i32.min_value(), i32.max_value()))

  // Only the lowest number over -1 is out of range, and it has to wrap where the float would clamp.
  if b == -1 { 0 -% a } else { whole }
}

inline fn zip(
  edit lines: [Line],
  out: Offset,
  count: Size,
  work: Arithmetic,
  apply: fn(i32, i32) -> i32,
) {
  for i in 0..count {
    (a, b) = (fetch(lines, work.left, i), fetch(lines, work.right, i))
    var line = [i32(0); line_size]
    for k in 0..line_size { line[k] = apply(a[k], b[k]) }
    lines[out + i] = line
  }
}

// Fills the lines with first, first + 1 and so on.
pub inline fn count_up(edit lines: [Line], out: Offset, count: Size, first: u8) {
  require count <= 4

  for i in 0..count {
    var line = [i32(0); line_size]
    for k in 0..line_size { line[k] = i32(first + i * line_size + k) }
    lines[out + i] = line
  }
}
