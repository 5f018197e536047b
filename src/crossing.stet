// Compares each column's number with each row's, which is how most pictures get their edges.
import masks
import cpu/simd512
import ./bits { Area, WordNumber, empty, is_set, word_of, word_size }
import ./lines { Block, Line, Offset, block_size, lane_at, only_differ_within }

// How a column's number has to compare with a row's.
pub type Relation = below | equal | above

pub data Crossing { columns: Offset, relation: Relation, rows: Offset }

// Whether a block says how one word's columns compare with one band's rows.
pub spec fn Crossing.gives(self, block: Block, numbers: [Line], band: Int, word: Int) -> Bool {
  opaque
  every k in 0..block_size {
    every j in 0..word_size {
      is_set(block[k], j) == @relation.holds(
        lane_at(numbers, @columns, word * word_size + j),
        lane_at(numbers, @rows, band * block_size + k),
      )
    }
  }
}

// Whether the area is filled in wherever `is_due` says, given a band and a word.
pub spec fn Crossing.fills(
  self,
  truths: [Block],
  area: Area,
  numbers: [Line],
  is_due: fn(Int, Int) -> Bool,
) -> Bool {
  every band in 0..area.bands {
    every word in 0..area.words {
      if is_due(band, word) {
        @gives(bits.block_at(truths, area.place(band, word)), numbers, band, word)
      }
    }
  }
}

pub spec fn Crossing.is_done_before(
  self,
  word: Int,
  truths: [Block],
  area: Area,
  numbers: [Line],
) -> Bool {
  @fills(truths, area, numbers, (_, w) => w < word)
}

pub simd fn cross(edit truths: [Block], area: Area, numbers: [Line], work: Crossing) {
  require Int(area.out) + bits.room <= truths.size
  claim only_differ_within(truths, old truths, area.out, area.end())
  claim if area.is_spread() { work.is_done_before(area.words, truths, area, numbers) }

  simd512.enable()
  first = numbers[work.columns][0][0]
  slope = numbers[work.columns][0][1] -% first
  if is_run(numbers, work.columns, 0, 2 * area.words, first, slope) {
    return work.relation.fixed(relation => {
      cross_run(
        edit truths,
        area,
        0,
        area.words,
        numbers,
        Crossing { ..work, relation },
        first,
        slope,
      )
    })
  }

  for word in 0..area.words {
    start = block_of_numbers(numbers, work.columns, 2 * word)
    rise = start[1] -% start[0]
    if is_run(numbers, work.columns, 2 * word, 2, start[0], rise) {
      cross_run(edit truths, area, u8(word), 1, numbers, work, start[0], rise)
    } else {
      work.relation.fixed(relation => cross_word(edit truths, area, word, numbers, Crossing {
        ..work,
        relation,
      }))
    }
  }
}

// Calls visit with a literal, so that each relation gets a loop with no branches.
inline fn Relation.fixed(self, visit: fn(Relation)) {
  match self {
    :below => visit(:below)
    :equal => visit(:equal)
    :above => visit(:above)
  }
}

inline fn block_of_numbers(numbers: [Line], start: Offset, i: Size) -> Block {
  claim every k in 0..block_size { result[k] == lane_at(numbers, start, i * block_size + k) }

  numbers[start + i / 4][i % 4]
}

// A run that starts within this of 0 is nowhere near wrapping.
const max_first = 1 << 30

spec fn runs_by_ones(
  numbers: [Line],
  columns: Offset,
  start: Int,
  end: Int,
  first: i32,
  slope: i32,
) -> Bool {
  slope is 1 | -1 and -max_first <= first <= max_first and every column in start..end {
    lane_at(numbers, columns, column)
      == if slope == 1 { first + (column - start) } else { first - (column - start) }
  }
}

// Whether these blocks count up or down by ones.
inline fn is_run(
  numbers: [Line],
  columns: Offset,
  from: u8,
  blocks: u8,
  first: i32,
  slope: i32,
) -> Bool {
  claim if result {
    runs_by_ones(numbers, columns, from * block_size, (from + blocks) * block_size, first, slope)
  }

  if slope is not 1 | -1 or first.abs() > max_first { return false }
  var expected = empty, strays = empty
  for k in 0..block_size { expected[k] = first +% slope *% i32(k) }
  for i in 0..Int(blocks) {
    invariant every k in 0..block_size { expected[k] == first + slope * (i * block_size + k) }
    invariant if every k in 0..block_size { strays[k] == 0 } {
      runs_by_ones(numbers, columns, from * block_size, (from + i) * block_size, first, slope)
    }

    block = block_of_numbers(numbers, columns, from + i)
    spec (had, due) = (strays, expected)
    for k in 0..block_size {
      strays[k] |= block[k] ^ expected[k]
      expected[k] +%= slope *% block_size
    }

    prove every k in 0..block_size {
      if strays[k] == 0 { had[k] == 0 and block[k] == due[k] }
    }

    prove every column in (from + i) * block_size..(from + i + 1) * block_size {
      lane_at(numbers, columns, column) == block[column % block_size]
    }
  }

  masks.bitmask_x16(k => strays[k] != 0) == 0
}

// In a run, a row's number says which column is the edge, and so its words are just shifts.
inline fn cross_run(
  edit truths: [Block],
  area: Area,
  first_word: u8,
  words: u8,
  numbers: [Line],
  work: Crossing,
  first: i32,
  slope: i32,
) {
  require Int(area.out) + bits.room <= truths.size, first_word + Int(words) <= 8
  spec end = first_word + words
  spec is_ready = area.is_spread() and work.is_done_before(first_word, old truths, area, numbers)
  proved require end <= area.words
  proved require runs_by_ones(
    numbers,
    work.columns,
    first_word * word_size,
    end * word_size,
    first,
    slope,
  )
  claim only_differ_within(truths, old truths, area.out, area.end())
  claim if is_ready { work.is_done_before(end, truths, area, numbers) }

  for band in 0..Int(area.bands) {
    invariant if is_ready {
      work.fills(truths, area, numbers, (b, w) => w < first_word or b < band and w < end)
    }

    edges = edges_for(block_of_numbers(numbers, work.rows, band), first, slope)
    start = area.out + band * area.stride + first_word
    for word in 0..8 {
      invariant if is_ready {
        work.fills(
          truths,
          area,
          numbers,
          (b, w) => w < first_word or b < band and w < end or b == band and w < first_word + word,
        )
      }

      if word >= words { break }
      found = word_by_edges(edges, i32(word), work.relation, slope)
      truths[start + word] = found
    }
  }
}

// Returns how far along the run each row's number is.
inline fn edges_for(rows: Block, first: i32, slope: i32) -> Block {
  proved require -max_first <= first <= max_first
  claim every k in 0..block_size {
    result[k] == max(-300, min(300, if slope < 0 { first - rows[k] } else { rows[k] - first }))
  }

  // Any number beyond the run's ends gives the same words as one that's just beyond.
  sign = word_of(slope < 0)
  var edges = empty
  for k in 0..block_size {
    distance = min(max(rows[k], first -% 300), first +% 300) -% first
    edges[k] = (distance ^ sign) -% sign
  }

  edges
}

inline fn word_by_edges(edges: Block, word: WordNumber, relation: Relation, slope: i32) -> Block {
  proved require every k in 0..block_size { edges[k] <= 300 }
  claim every k in 0..block_size {
    every j in 0..word_size {
      column = i32(word * word_size + j)
      is_set(result[k], j)
        == if slope > 0 {
          relation.holds(column, edges[k])
        } else {
          relation.holds(edges[k], column)
        }
    }
  }

  // Either the columns from the edge on are wanted, or the ones before it.
  wants_later = (relation is :above) == (slope > 0)
  (past, flip) = (i32(wants_later), word_of(not wants_later))
  var found = empty
  for k in 0..block_size {
    found[k] = if relation is :equal {
      bits.only(edges[k], word)
    } else {
      bits.from(edges[k] +% past, word) ^ flip
    }
  }

  found
}

inline fn cross_word(edit truths: [Block], area: Area, word: u8, numbers: [Line], work: Crossing) {
  spec is_ready = area.is_spread() and work.is_done_before(word, old truths, area, numbers)
  proved require word < area.words
  claim only_differ_within(truths, old truths, area.out, area.end())
  claim if is_ready { work.is_done_before(word + 1, truths, area, numbers) }

  (low, high) = ends_of_word(numbers, work.columns, word)
  for band in 0..Int(area.bands) {
    invariant if is_ready {
      work.fills(truths, area, numbers, (b, w) => w < word or w == word and b < band)
    }

    rows = block_of_numbers(numbers, work.rows, band)
    var found = empty

    // Most blocks are wholly inside a shape, or wholly outside it.
    if masks.bitmask_x16(k => (low <= rows[k]) & (rows[k] <= high)) == 0 {
      for k in 0..block_size { found[k] = word_of(work.relation.holds(low, rows[k])) }
    } else {
      found = word_by_columns(rows, word, numbers, work)
    }

    prove work.gives(found, numbers, band, word)
    truths[area.out + band * area.stride + word] = found
  }
}

inline fn ends_of_word(numbers: [Line], columns: Offset, word: u8) -> (i32, i32) {
  claim every j in 0..word_size {
    result.0 <= lane_at(numbers, columns, word * word_size + j) <= result.1
  }

  halves = [
    block_of_numbers(numbers, columns, 2 * Int(word)),
    block_of_numbers(numbers, columns, 2 * Int(word) + 1),
  ]
  var low = i32.max_value(), high = i32.min_value()
  for k in 0..block_size { low = min(low, min(halves[0][k], halves[1][k])) }
  for k in 0..block_size { high = max(high, max(halves[0][k], halves[1][k])) }
  (low, high)
}

inline fn word_by_columns(rows: Block, word: u8, numbers: [Line], work: Crossing) -> Block {
  claim work.has_first(word_size, result, rows, word, numbers)

  var found = empty
  for half in 0..2 {
    columns = numbers[work.columns + word / 2][word % 2 * 2 + half]
    for place in 0..block_size {
      invariant work.has_first(half * block_size + place, found, rows, word, numbers)

      (column, bit) = (columns[place], i32(1) <<% (half * block_size + place))
      for k in 0..block_size {
        found[k] = if work.relation.holds(column, rows[k]) { found[k] | bit } else { found[k] }
      }
    }
  }

  found
}

spec fn Crossing.has_first(
  self,
  count: Int,
  found: Block,
  rows: Block,
  word: Int,
  numbers: [Line],
) -> Bool {
  every k in 0..block_size {
    every j in 0..word_size {
      is_set(found[k], j)
        == (j < count
          and @relation.holds(lane_at(numbers, @columns, word * word_size + j), rows[k]))
    }
  }
}

pub inline fn Relation.holds(self, column: i32, row: i32) -> Bool {
  match self {
    :below => column < row
    :equal => column == row
    :above => column > row
  }
}
