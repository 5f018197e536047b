// Compares each column's number with each row's, which is how most pictures get their edges.
import masks
import cpu/simd512
import ./bits { Area, WordNumber, empty, word_of, word_size }
import ./lines { Block, Line, Offset, block_size }

// How a column's number has to compare with a row's.
pub type Relation = below | equal | above

pub data Crossing { columns: Offset, relation: Relation, rows: Offset }

pub simd fn cross(edit truths: [Block], area: Area, numbers: [Line], work: Crossing) {
  require Int(area.out) + bits.room <= truths.size

  simd512.enable()
  first = numbers[work.columns][0][0]
  step = numbers[work.columns][0][1] -% first
  if is_run(numbers, work.columns, 0, 2 * area.words, first, step) {
    return work.relation.fixed(relation => {
      cross_run(
        edit truths,
        area,
        0,
        area.words,
        numbers,
        Crossing { ..work, relation },
        first,
        step,
      )
    })
  }

  for word in 0..area.words {
    start = block_at(numbers, work.columns, 2 * word)
    rise = start[1] -% start[0]
    if is_run(numbers, work.columns, 2 * word, 2, start[0], rise) {
      cross_run(edit truths, area, u8(word), 1, numbers, work, start[0], rise)
    } else {
      work.relation.fixed(relation => cross_word(edit truths, area, word, numbers, Crossing {
        ..work,
        relation,
      }))
    }
  }
}

// Calls visit with a literal, so that each relation gets a loop with no branches.
inline fn Relation.fixed(self, visit: fn(Relation)) {
  match self {
    :below => visit(:below)
    :equal => visit(:equal)
    :above => visit(:above)
  }
}

inline fn block_at(numbers: [Line], start: Offset, i: Size) -> Block {
  numbers[start + i / 4][i % 4]
}

// A run that starts within this of 0 is nowhere near wrapping.
const max_first = 1 << 30

// Whether these blocks count up or down by ones.
inline fn is_run(
  numbers: [Line],
  columns: Offset,
  from: u8,
  blocks: u8,
  first: i32,
  step: i32,
) -> Bool {
  if step is not 1 | -1 or first.abs() > max_first { return false }
  var expected = empty, strays = empty
  for k in 0..block_size { expected[k] = first +% step *% i32(k) }
  for i in 0..Int(blocks) {
    block = block_at(numbers, columns, from + i)
    for k in 0..block_size {
      strays[k] |= block[k] ^ expected[k]
      expected[k] +%= step *% block_size
    }
  }

  masks.bitmask_x16(k => strays[k] != 0) == 0
}

// In a run, a row's number says which column is the edge, and so its words are just shifts.
inline fn cross_run(
  edit truths: [Block],
  area: Area,
  first_word: u8,
  words: u8,
  numbers: [Line],
  work: Crossing,
  first: i32,
  step: i32,
) {
  require Int(area.out) + bits.room <= truths.size, first_word + Int(words) <= 8

  // Either the columns from the edge on are wanted, or the ones before it.
  wants_later = (work.relation is :above) == (step > 0)
  (past, flip) = (i32(wants_later), word_of(not wants_later))
  sign = word_of(step < 0)
  for band in 0..Int(area.bands) {
    rows = block_at(numbers, work.rows, band)

    // Any number beyond the run's ends gives the same words as one that's just beyond.
    var edges = empty
    for k in 0..block_size {
      distance = min(max(rows[k], first -% 300), first +% 300) -% first
      edges[k] = (distance ^ sign) -% sign
    }

    start = area.out + band * area.stride + first_word
    for word in 0..8 {
      if word >= words { break }
      var found = empty
      for k in 0..block_size {
        found[k] = if work.relation is :equal {
          bits.only(edges[k], i32(word))
        } else {
          bits.from(edges[k] +% past, i32(word)) ^ flip
        }
      }

      truths[start + word] = found
    }
  }
}

inline fn cross_word(edit truths: [Block], area: Area, word: u8, numbers: [Line], work: Crossing) {
  halves = [
    block_at(numbers, work.columns, 2 * Int(word)),
    block_at(numbers, work.columns, 2 * Int(word) + 1),
  ]
  var low = i32.max_value(), high = i32.min_value()
  for k in 0..block_size { low = min(low, min(halves[0][k], halves[1][k])) }
  for k in 0..block_size { high = max(high, max(halves[0][k], halves[1][k])) }

  for band in 0..Int(area.bands) {
    rows = block_at(numbers, work.rows, band)
    var found = empty

    // Most blocks are wholly inside a shape, or wholly outside it.
    if masks.bitmask_x16(k => (low <= rows[k]) & (rows[k] <= high)) == 0 {
      for k in 0..block_size { found[k] = word_of(work.relation.holds(low, rows[k])) }
    } else {
      for half in 0..2 {
        columns = numbers[work.columns + word / 2][word % 2 * 2 + half]
        for place in 0..block_size {
          (column, bit) = (columns[place], i32(1) <<% (half * block_size + place))
          for k in 0..block_size {
            found[k] = if work.relation.holds(column, rows[k]) { found[k] | bit } else { found[k] }
          }
        }
      }
    }

    truths[area.out + band * area.stride + word] = found
  }
}

inline fn Relation.holds(self, column: i32, row: i32) -> Bool {
  match self {
    :below => column < row
    :equal => column == row
    :above => column > row
  }
}
