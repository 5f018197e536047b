// Arithmetic on lines of numbers, in vector loops.
//
// Both sides of a choice are computed in every lane, so nothing here may fail. A division by zero
// or a bad shift leaves what Operation.apply says in its lane, and lowering.stet keeps track of
// where.
import ./bounds { Operation, result_of }

pub const block_size = 16

// One AVX-512 vector, or two of AVX2's.
pub type Block = [i32; block_size]

// Its lanes are 64 rows, or 64 columns. If a number varies by square, each block is the same 16
// rows of one column, and so a line has four columns.
pub type Line = [Block; 4]

pub const line_size = 64

// How many lines it takes to hold a tile's rows, or its columns.
pub type LineCount = u8 where 1 <= it <= 4

// A position in the one list that has all of a program's lines, or all of its truths.
pub type Offset = u32

// How an operand supplies each line of a step's work.
pub type Walk =
  | along    // It has a line for each.
  | uniform  // It has one line for all, whose lanes are all the same.
  | rows     // It has one block for all.
  | columns  // It has a lane for each block.

// The stride is how many blocks further on it is for each 16 rows.
pub data Operand { at: Offset, walk: Walk, stride: u16 = 0 }

// Returns one line of an operand, for a step that doesn't vary by square.
pub inline fn Operand.line(self, lines: [Line], i: Size) -> Line {
  lines[@at + i * Int(@walk is :along)]
}

// An operand, for one run of lines. `at` counts blocks.
pub data Source { at: Size, walk: Walk }

// A band is 16 rows.
pub inline fn Operand.for_band(self, band: u8) -> Source {
  Source { at: 4 * Int(@at) + Int(band) * @stride, walk: @walk }
}

pub inline fn Source.fetch(self, lines: [Line], i: u8) -> Line {
  claim every part in 0..4 {
    every k in 0..block_size {
      result[part][k] == match @walk {
        :along => line_at(lines, @at / 4 + i)[part][k]
        :columns => line_at(lines, @at / 4 + i / 16)[i / 4 % 4][i % 4 * 4 + part]
        :uniform | :rows => line_at(lines, @at / 4)[@at % 4][k]
      }
    }
  }

  first = @at / 4
  if @walk is :along { return lines[first + i] }
  if @walk is not :columns { return [lines[first][@at % 4]; 4] }
  var line = blank
  for part in 0..4 {
    line[part] = [lines[first + i / 16][i / 4 % 4][i % 4 * 4 + part]; block_size]
  }

  line
}

pub spec fn Operand.number_for(self, lines: [Line], row: Int, column: Int) -> i32 {
  if row < 0 or column < 0 { return 0 }
  first = 4 * @at + row / block_size * @stride
  if @walk is :columns {
    return line_at(lines, (first + column / block_size) / 4)[(first + column / block_size)
      % 4][column % block_size]
  }

  block = if @walk is :along { first + column } else { first }
  line_at(lines, block / 4)[block % 4][row % block_size]
}

// Reads one square, given its row in the tile. The operand has to be for a step on squares.
pub fn Operand.at_square(self, lines: [Line], row: Size, column: Size) -> i32 {
  claim result == @number_for(lines, row, column)

  first = @for_band(u8(row / block_size)).at
  (block, lane) = match @walk {
    :along => (first + column, row % block_size)
    :uniform | :rows => (first, row % block_size)
    :columns => (first + column / block_size, column % block_size)
  }

  lines[block / 4][block % 4][lane]
}

// Proofs read a list of lines by this, which has a value at any position.
pub spec fn line_at(lines: [Line], at: Int) -> Line { lines.get(at) else blank }

// One row's number, or one column's, from the lines that start here.
pub spec fn lane_at(lines: [Line], start: Int, lane: Int) -> i32 {
  if lane < 0 {
    0
  } else {
    line_at(lines, start + lane / line_size)[lane / block_size % 4][lane % block_size]
  }
}

// Whether all that a step changed is from `start` to just before `end`.
pub spec fn only_differ_within<T: Exact>(now: [T], before: [T], start: Int, end: Int) -> Bool {
  now.size == before.size
    and every at in 0..now.size { start <= at < end or identical(now[at], before[at]) }
}

pub const blank: Line = [[0; block_size]; 4]

pub inline fn splat(value: i32) -> Block {
  claim every k in 0..block_size { result[k] == value }

  var block = [i32(0); block_size]
  for k in 0..block_size { block[k] = value }
  block
}

pub inline fn filled(value: i32) -> Line { [splat(value); 4] }

// The lines that a step writes in one run.
pub data Run { out: Size, count: u8, band: u8 = 0, is_by_square: Bool = true }

// The position of the line that an operand is read from, for one of a run's lines.
pub spec fn Operand.source(self, run: Run, i: Int) -> Int {
  first = if run.is_by_square { @at + run.band * @stride / 4 } else { Int(@at) }
  if @walk is :along {
    first + i
  } else if @walk is :columns and run.is_by_square {
    first + i / 16
  } else {
    first
  }
}

// What an operand supplies to one lane of a run.
pub spec fn Operand.lane(self, lines: [Line], run: Run, i: Int, part: Int, k: Int) -> i32 {
  require 0 <= i, 0 <= part < 4, 0 <= k < block_size

  line = line_at(lines, @source(run, i))
  if @walk is :along or not run.is_by_square { return line[part][k] }
  if @walk is :columns {
    line[i / 4 % 4][i % 4 * 4 + part]
  } else {
    line[run.band * @stride % 4][k]
  }
}

// A run may overwrite an operand, but never a line of it that's still to be read.
pub spec fn Operand.survives(self, run: Run) -> Bool {
  every i in 0..run.count { @source(run, i) < run.out or @source(run, i) >= run.out + i }
}

// An F32 has the precision to divide a number that's no further than this from 0.
pub const max_small = 1 << 20

// If `is_small`, the left operand is within max_small of 0 at every square of the grid.
pub data Arithmetic { operation: Operation, left: Operand, right: Operand, is_small: Bool }

pub spec fn Arithmetic.survives(self, run: Run) -> Bool {
  @left.survives(run) and @right.survives(run)
}

// Whether a run did this work in every lane whose operands are as the work says.
pub spec fn Arithmetic.is_done(self, run: Run, now: [Line], before: [Line]) -> Bool {
  only_differ_within(now, before, run.out, run.out + run.count) and every i in 0..run.count {
    every part in 0..4 {
      every k in 0..block_size {
        (a, b) = (@left.lane(before, run, i, part, k), @right.lane(before, run, i, part, k))
        if (not @is_small or -max_small <= a <= max_small)
            and (@right.walk is not :uniform or b == line_at(before, @right.at)[0][0]) {
          line_at(now, run.out + i)[part][k] == result_of(@operation, a, b)
        }
      }
    }
  }
}

pub inline fn compute(edit lines: [Line], run: Run, work: Arithmetic) {
  claim if work.survives(run) { work.is_done(run, lines, old lines) }

  match work.operation {
    :add => zip(edit lines, run, work, (a, b) => a +% b)
    :subtract => zip(edit lines, run, work, (a, b) => a -% b)
    :multiply => zip(edit lines, run, work, (a, b) => a *% b)
    :divide | :remainder => divide(edit lines, run, work)
    :shift_left => zip(edit lines, run, work, (a, b) => a <<% Int(b & 31))
    :shift_right => zip(edit lines, run, work, (a, b) => a >> Int(b & 31))
    :bit_and => zip(edit lines, run, work, (a, b) => a & b)
    :bit_or => zip(edit lines, run, work, (a, b) => a | b)
    :bit_xor => zip(edit lines, run, work, (a, b) => a ^ b)
    :minimum => zip(edit lines, run, work, (a, b) => min(a, b))
    :maximum => zip(edit lines, run, work, (a, b) => max(a, b))
    :absolute => zip(edit lines, run, work, (a, _) => max(a, 0 -% a))
  }
}

inline fn divide(edit lines: [Line], run: Run, work: Arithmetic) {
  proved require work.operation is :divide | :remainder
  claim if work.survives(run) { work.is_done(run, lines, old lines) }

  // A divisor that's the same in every lane only has its reciprocal worked out once.
  divisor = lines[work.right.at][0][0]
  match (work.is_small, work.right.walk is :uniform) {
    (true, true) => divide_by(edit lines, run, work, (a, _) => small_quotient(a, divisor))
    (true, false) => divide_by(edit lines, run, work, (a, b) => small_quotient(a, b))
    (false, true) => divide_by(edit lines, run, work, (a, _) => large_quotient(a, divisor))
    (false, false) => divide_by(edit lines, run, work, (a, b) => large_quotient(a, b))
  }
}

inline fn divide_by(edit lines: [Line], run: Run, work: Arithmetic, quotient: fn(i32, i32) -> i32) {
  if work.operation is :divide {
    zip(edit lines, run, work, (a, b) => unless_zero(b, quotient(a, b)))
  } else {
    zip(edit lines, run, work, (a, b) => unless_zero(b, a -% quotient(a, b) *% b))
  }
}

inline fn unless_zero(divisor: i32, answer: i32) -> i32 {
  if divisor == 0 { 0 } else { answer }
}

// Vectors can't divide integers, but they can divide floats, and that's exact here. A quotient that
// isn't whole is at least 1 / |b| from a whole number, and each way below is off by less. The
// reciprocal is made a little too large, so that a whole quotient isn't rounded down past itself.
inline fn small_quotient(a: i32, b: i32) -> i32 {
  claim if b != 0 and -max_small <= a <= max_small { result == Int(a) / Int(b) }

  reciprocal = F32(1.0 + 1.0 / F64(1 << 21)) / F32(b)
  whole = i32((F32(a) * reciprocal).to_int_clamped(-max_small, max_small))
  proof if b != 0 and -max_small <= a <= max_small {
    prove if a >= 0 and b > 0 { whole * b <= a < (whole + 1) * b }
    prove if a < 0 and b > 0 { whole * b >= a > (whole - 1) * b }
    prove if a >= 0 and b < 0 { whole * b <= a < (whole - 1) * b }
    prove if a < 0 and b < 0 { whole * b >= a }
    prove if a < 0 and b < 0 { a > (whole + 1) * b }
    quotient_is_unique(a, b, whole)
  }

  whole
}

inline fn large_quotient(a: i32, b: i32) -> i32 {
  claim if b != 0 { result == i32.wrap(Int(a) / Int(b)) }

  reciprocal = (1.0 + 1.0 / F64(1 << 40)) / F64(b)
  quotient = F64(a) * reciprocal
  whole = i32(quotient.to_int_clamped(i32.min_value(), i32.max_value()))
  proof if b != 0 and b != -1 {
    prove quotient.abs() <= F64(a).abs() * 1.000000000001
    prove if a >= 0 { F64(a) <= quotient * F64(b) <= F64(a) + 0.01 }
    prove if a < 0 { F64(a) >= quotient * F64(b) >= F64(a) - 0.01 }
    prove if a >= 0 and b > 0 { whole * b <= a }
    prove if a >= 0 and b > 0 { a < (whole + 1) * b }
    prove if a < 0 and b > 0 { whole * b >= a }
    prove if a < 0 and b > 0 { a > (whole - 1) * b }
    prove if a >= 0 and b < 0 { whole * b <= a }
    prove if a >= 0 and b < 0 { a < (whole - 1) * b }
    prove if a < 0 and b < 0 { whole * b >= a }
    prove if a < 0 and b < 0 { a > (whole + 1) * b }
    quotient_is_unique(a, b, whole)
  }

  // Only the lowest number over -1 is out of range, and it has to wrap where the float would clamp.
  if b == -1 { 0 -% a } else { whole }
}

proof fn quotient_is_unique(a: Int, b: Int, whole: Int) {
  require b != 0, if a >= 0 { 0 <= a - whole * b < b.abs() } else { -b.abs() < a - whole * b <= 0 }
  claim whole == a / b
}

spec fn is_zipped(
  now: [Line],
  before: [Line],
  run: Run,
  count: Int,
  work: Arithmetic,
  apply: fn(i32, i32) -> i32,
) -> Bool {
  only_differ_within(now, before, run.out, run.out + count) and every i in 0..count {
    every part in 0..4 {
      every k in 0..block_size {
        line_at(now, run.out + i)[part][k] == apply(
          work.left.lane(before, run, i, part, k),
          work.right.lane(before, run, i, part, k),
        )
      }
    }
  }
}

inline fn zip(edit lines: [Line], run: Run, work: Arithmetic, apply: fn(i32, i32) -> i32) {
  claim if work.survives(run) { is_zipped(lines, old lines, run, run.count, work, apply) }

  // Most steps have only rows or only columns, and are too short to repay setting up sources.
  if not run.is_by_square {
    for i in 0..run.count {
      invariant if work.survives(run) { is_zipped(lines, old lines, run, i, work, apply) }

      (a, b) = (work.left.line(lines, i), work.right.line(lines, i))
      zip_line(edit lines[run.out + i], a, b, apply)
    }

    return
  }

  (left, right) = (work.left.for_band(run.band), work.right.for_band(run.band))
  for i in 0..run.count {
    invariant if work.survives(run) { is_zipped(lines, old lines, run, i, work, apply) }

    (a, b) = (left.fetch(lines, u8(i)), right.fetch(lines, u8(i)))
    zip_line(edit lines[run.out + i], a, b, apply)
  }
}

inline fn zip_line(edit out: Line, a: Line, b: Line, apply: fn(i32, i32) -> i32) {
  claim every part in 0..4 {
    every k in 0..block_size { out[part][k] == apply(a[part][k], b[part][k]) }
  }

  for part in 0..4 {
    var block = [i32(0); block_size]
    for k in 0..block_size { block[k] = apply(a[part][k], b[part][k]) }
    out[part] = block
  }
}

// Fills the lines with first, first + 1 and so on.
pub inline fn count_up(edit lines: [Line], out: Offset, count: LineCount, first: u8) {
  claim only_differ_within(lines, old lines, out, out + count)
  claim every i in 0..count {
    every part in 0..4 {
      every k in 0..block_size {
        line_at(lines, out + i)[part][k] == first + i * line_size + part * block_size + k
      }
    }
  }

  for i in 0..count {
    for part in 0..4 {
      var block = [i32(0); block_size]
      for k in 0..block_size {
        block[k] = i32(first + Int(i) * line_size + part * block_size) + i32(k)
      }

      lines[out + i][part] = block
    }
  }
}
