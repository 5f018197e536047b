// Chooses between two numbers by a truth.
part of bits

pub data Selection { condition: Input, then: Operand, otherwise: Operand }

pub spec fn Selection.survives(self, run: Run) -> Bool {
  @then.survives(run) and @otherwise.survives(run)
}

// Whether a run's first lines have the chosen operand, in each lane for which there's a choice.
pub spec fn Selection.is_done(
  self,
  run: Run,
  count: Int,
  now: [Line],
  before: [Line],
  choice: fn(Int, Int, Int) -> Bool?,
) -> Bool {
  if @survives(run) {
    only_differ_within(now, before, run.out, run.out + count) and every i in 0..count {
      every part in 0..4 {
        every k in 0..block_size {
          if choice(i, part, k) is some(is_then) {
            line_at(now, run.out + i)[part][k]
              == (if is_then { @then } else { @otherwise }).lane(before, run, i, part, k)
          }
        }
      }
    }
  }
}

// For a result that doesn't vary by column.
pub inline fn select_rows(
  edit numbers: [Line],
  out: Offset,
  count: LineCount,
  truths: [Block],
  work: Selection,
) {
  spec run = short_run(out, count)
  claim work.is_done(
    run,
    count,
    numbers,
    old numbers,
    (i, part, k) => work.row_choice(truths, i, part, k),
  )

  condition = Input { ..work.condition, is_wide: false }
  for i in 0..Int(count) {
    invariant work.is_done(
      run,
      i,
      numbers,
      old numbers,
      (at, part, k) => work.row_choice(truths, at, part, k),
    )

    (a, b) = (work.then.line(numbers, i), work.otherwise.line(numbers, i))
    edit line = numbers[out + i]
    for part in 0..4 {
      line[part] = chosen_by_words(condition.block(truths, 4 * i + part, 0), a[part], b[part])
    }
  }
}

inline fn chosen_by_words(chooser: Block, a: Block, b: Block) -> Block {
  claim every k in 0..block_size {
    if chooser[k] is 0 | -1 {
      result[k] == if chooser[k] == -1 { a[k] } else { b[k] }
    }
  }

  blended(chooser, a, b, 0)
}

pub spec fn Selection.row_choice(self, truths: [Block], i: Int, part: Int, k: Int) -> Bool? {
  word = block_at(truths, @condition.place(4 * i + part, 0)).get(k) else return none
  if word is 0 | -1 { word == -1 } else { none }
}

// For a result that doesn't vary by row.
pub inline fn select_columns(
  edit numbers: [Line],
  out: Offset,
  count: LineCount,
  truths: [Block],
  work: Selection,
) {
  spec run = short_run(out, count)
  claim work.is_done(
    run,
    count,
    numbers,
    old numbers,
    (i, part, k) => work.column_choice(truths, i, part, k),
  )

  for i in 0..Int(count) {
    invariant work.is_done(
      run,
      i,
      numbers,
      old numbers,
      (at, part, k) => work.column_choice(truths, at, part, k),
    )

    (a, b) = (work.then.line(numbers, i), work.otherwise.line(numbers, i))
    edit line = numbers[out + i]
    for part in 0..4 {
      word = work.condition.block(truths, 0, 2 * i + part / 2)[0]
      line[part] = chosen_by_half(word, part % 2, a[part], b[part])
    }
  }
}

pub spec fn Selection.column_choice(self, truths: [Block], i: Int, part: Int, k: Int) -> Bool? {
  is_set(block_at(truths, @condition.place(0, 2 * i + part / 2))[0], part % 2 * block_size + k)
}

inline fn chosen_by_half(word: i32, half: Size, a: Block, b: Block) -> Block {
  require half < 2
  claim every k in 0..block_size {
    result[k] == if is_set(word, half * block_size + k) { a[k] } else { b[k] }
  }

  chooser = u16.wrap(word >> (half * block_size))
  prove every k in 0..block_size {
    ((chooser >> k) & 1 != 0) == is_set(word, half * block_size + k)
  }

  var block = empty
  for k in 0..block_size {
    block[k] = if (chooser >> k) & 1 != 0 { a[k] } else { b[k] }
  }

  block
}

// For one band of a result that varies by square.
pub inline fn select_squares(edit numbers: [Line], run: Run, truths: [Block], work: Selection) {
  claim if run.is_by_square {
    work.is_done(
      run,
      run.count,
      numbers,
      old numbers,
      (i, part, k) => work.square_choice(truths, run.band, i, part, k),
    )
  }

  (then, otherwise) = (work.then.for_band(run.band), work.otherwise.for_band(run.band))
  for i in 0..run.count {
    invariant if run.is_by_square {
      work.is_done(
        run,
        i,
        numbers,
        old numbers,
        (at, part, k) => work.square_choice(truths, run.band, at, part, k),
      )
    }

    chooser = work.condition.block(truths, run.band, i / 8)
    (a, b) = (then.fetch(numbers, u8(i)), otherwise.fetch(numbers, u8(i)))
    choose_columns(edit numbers[run.out + i], chooser, Int(i % 8 * 4), a, b)
  }
}

pub spec fn Selection.square_choice(
  self,
  truths: [Block],
  band: Int,
  i: Int,
  part: Int,
  k: Int,
) -> Bool? {
  is_set(try block_at(truths, @condition.place(band, i / 8)).get(k), i % 8 * 4 + part)
}

inline fn choose_columns(edit line: Line, chooser: Block, first: Size, a: Line, b: Line) {
  require first <= word_size - 4
  claim every part in 0..4 {
    every k in 0..block_size {
      line[part][k] == if is_set(chooser[k], first + part) { a[part][k] } else { b[part][k] }
    }
  }

  first_bit = i32(1) <<% first
  for part in 0..4 {
    bit = first_bit <<% part
    var block = empty
    for k in 0..block_size {
      block[k] = if chooser[k] & bit != 0 { a[part][k] } else { b[part][k] }
    }

    line[part] = block
  }
}
