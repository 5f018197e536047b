// Compares two numbers, to give a truth.
part of bits

pub data Comparison { test: Test, left: Operand, right: Operand }

inline fn holds(test: Test, a: i32, b: i32) -> Bool {
  if test is :less { a < b } else { a == b }
}

pub spec fn Comparison.holds_in(
  self,
  numbers: [Line],
  run: Run,
  i: Int,
  part: Int,
  k: Int,
) -> Bool {
  require 0 <= i, 0 <= part < 4, 0 <= k < block_size

  holds(@test, @left.lane(numbers, run, i, part, k), @right.lane(numbers, run, i, part, k))
}

// Calls visit with a literal, so that each test gets a loop with no branches.
inline fn with_test(test: Test, visit: fn(Test)) {
  if test is :less { visit(:less) } else { visit(:equal) }
}

pub spec fn Comparison.has_rows(
  self,
  run: Run,
  count: Int,
  now: [Block],
  before: [Block],
  numbers: [Line],
) -> Bool {
  only_differ_within(now, before, run.out, run.out + count) and every at in 0..count {
    every k in 0..block_size {
      block_at(now, run.out + at)[k] == word_of(@holds_in(numbers, run, at / 4, at % 4, k))
    }
  }
}

// For operands that don't vary by column. Each of their lines gives four bands.
pub inline fn compare_rows(
  edit truths: [Block],
  out: Offset,
  count: LineCount,
  numbers: [Line],
  work: Comparison,
) {
  require Int(out) + room <= truths.size
  spec run = short_run(out, count)
  claim work.has_rows(run, 4 * count, truths, old truths, numbers)

  with_test(work.test, test => {
    for i in 0..Int(count) {
      (a, b) = (work.left.line(numbers, i), work.right.line(numbers, i))
      for part in 0..4 {
        invariant work.has_rows(run, 4 * i + part, truths, old truths, numbers)

        var block = empty
        for k in 0..block_size { block[k] = word_of(holds(test, a[part][k], b[part][k])) }
        truths[out + 4 * i + part] = block
      }
    }
  })
}

pub spec fn Comparison.has_columns(
  self,
  run: Run,
  count: Int,
  now: [Block],
  before: [Block],
  numbers: [Line],
) -> Bool {
  only_differ_within(now, before, run.out, run.out + count) and every at in 0..count {
    every k in 0..block_size {
      every j in 0..word_size {
        is_set(block_at(now, run.out + at)[k], j)
          == @holds_in(numbers, run, at / 2, at % 2 * 2 + j / block_size, j % block_size)
      }
    }
  }
}

// For operands that don't vary by row. Each of their lines gives two words.
pub inline fn compare_columns(
  edit truths: [Block],
  out: Offset,
  count: LineCount,
  numbers: [Line],
  work: Comparison,
) {
  require Int(out) + room <= truths.size
  spec run = short_run(out, count)
  claim work.has_columns(run, 2 * count, truths, old truths, numbers)

  with_test(work.test, test => {
    for i in 0..Int(count) {
      invariant work.has_columns(run, 2 * i, truths, old truths, numbers)

      (a, b) = (work.left.line(numbers, i), work.right.line(numbers, i))
      for word in 0..2 {
        low = masks.bitmask_x16(k => holds(test, a[2 * word][k], b[2 * word][k]))
        high = masks.bitmask_x16(k => holds(test, a[2 * word + 1][k], b[2 * word + 1][k]))
        truths[out + 2 * i + word] = lines.splat(joined(low, high))
      }
    }
  })
}

inline fn joined(low: u16, high: u16) -> i32 {
  claim every j in 0..word_size {
    is_set(result, j)
      == ((u64(if j < block_size { low } else { high }) >> (j % block_size)) & 1 == 1)
  }

  i32.wrap(u32(high) << block_size | u32(low))
}

pub spec fn Comparison.has_squares(
  self,
  run: Run,
  count: Int,
  now: [Block],
  before: [Block],
  numbers: [Line],
) -> Bool {
  only_differ_within(now, before, run.out, run.out + (count + 7) / 8)
    and every column in 0..4 * count {
      every k in 0..block_size {
        is_set(block_at(now, run.out + column / word_size)[k], column % word_size)
          == @holds_in(numbers, run, column / 4, column % 4, k)
      }
    }
}

// For one band of operands that vary by square. The run counts their lines.
pub inline fn compare_squares(edit truths: [Block], run: Run, numbers: [Line], work: Comparison) {
  claim if run.is_by_square {
    work.has_squares(run, run.count, truths, old truths, numbers)
  }

  (left, right) = (work.left.for_band(run.band), work.right.for_band(run.band))
  with_test(work.test, test => {
    var block = empty
    for i in 0..run.count {
      invariant if run.is_by_square { work.has_squares(run, i, truths, old truths, numbers) }
      invariant if i % 8 != 0 {
        block == block_at(truths, run.out + i / 8) and is_clear_from(block, i % 8 * 4)
      }

      (a, b) = (left.fetch(numbers, u8(i)), right.fetch(numbers, u8(i)))
      if i % 8 == 0 { block = empty }
      block = with_columns(block, Int(i % 8 * 4), test, a, b)
      truths[run.out + i / 8] = block
    }
  })
}

spec fn is_clear_from(block: Block, first: Int) -> Bool {
  every k in 0..block_size {
    every j in first..word_size { not is_set(block[k], j) }
  }
}

// Sets the bits for four columns, wherever the test holds.
inline fn with_columns(earlier: Block, first: Size, test: Test, a: Line, b: Line) -> Block {
  require first <= word_size - 4
  claim has_columns_set(result, earlier, first, 4, test, a, b)

  var block = earlier
  first_bit = i32(1) <<% first
  for part in 0..4 {
    invariant has_columns_set(block, earlier, first, part, test, a, b)

    bit = first_bit <<% part
    for k in 0..block_size {
      block[k] = if holds(test, a[part][k], b[part][k]) { block[k] | bit } else { block[k] }
    }
  }

  block
}

spec fn has_columns_set(
  block: Block,
  earlier: Block,
  first: Int,
  count: Int,
  test: Test,
  a: Line,
  b: Line,
) -> Bool {
  require count <= 4

  every k in 0..block_size {
    every j in 0..word_size {
      is_set(block[k], j)
        == (is_set(earlier[k], j)
          or first <= j < first + count and holds(test, a[j - first][k], b[j - first][k]))
    }
  }
}
