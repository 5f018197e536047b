// Counts the squares at which a blend is true, for every size of grid at once.
part of bits

// Shell k is the squares whose row or column, whichever is larger, is k. So a grid of size n is the
// shells before n, and one pass over the largest grid can count for every size.
pub type Shells = [Block; 16]

pub const no_shells: Shells = [empty; 16]

pub spec fn shell_at(shells: Shells, shell: Int) -> Int {
  if 0 <= shell < 256 { shells[shell / block_size][shell % block_size] } else { 0 }
}

pub spec fn within_shells(shells: Shells, size: Int) -> Int {
  decreases size

  if size <= 0 { 0 } else { within_shells(shells, size - 1) + shell_at(shells, size - 1) }
}

// Returns how many squares are within each of these rising sizes.
pub fn counts_by_size(shells: Shells, sizes: [GridSize]) -> List<Size> {
  proved require sizes.is_sorted()
  claim result.size == sizes.size
    and every at in 0..sizes.size { result[at] == within_shells(shells, sizes[at]) }

  var counts = List.filled(sizes.size, Size(0)), within = 0, start = 0
  for at, size in sizes {
    invariant start == (if at == 0 { 0 } else { sizes[at - 1] })
      and within == within_shells(shells, start)

    for shell in start..size {
      invariant within == within_shells(shells, shell)

      within += shells[shell / block_size][shell % block_size]
    }

    (counts[at], start) = (within, size)
  }

  counts
}

// A block adds at most 48 to a shell, so they're nowhere near wrapping.
pub spec fn has_only_blocks(shells: Shells, blocks: Int) -> Bool {
  every shell in 0..256 { 0 <= shell_at(shells, shell) <= 48 * blocks }
}

// Adds up where a blend is true by shell, for a tile that starts at this band of the largest grid.
pub simd fn add_to_shells(
  edit shells: Shells,
  truths: [Block],
  work: Blend,
  first_band: u8,
  area: Area,
) {
  require first_band + Int(area.bands) <= 16
  spec has_room = has_only_blocks(old shells, 8 * first_band)
  claim if has_room { has_only_blocks(shells, 8 * (first_band + area.bands)) }
  claim every size in 0..area.words * word_size + 1 {
    if has_room {
      within_shells(shells, size)
        == within_shells(old shells, size) + work.count_in(
          truths,
          min(size - first_band * block_size, area.bands * block_size),
          size,
        )
    }
  }

  simd512.enable()
  for band in 0..Int(area.bands) {
    invariant if has_room { has_only_blocks(shells, 8 * (first_band + band)) }
    invariant every size in 0..area.words * word_size + 1 {
      if has_room {
        within_shells(shells, size)
          == within_shells(old shells, size)
            + work.count_in(truths, min(size - first_band * block_size, band * block_size), size)
      }
    }

    add_band_to_shells(edit shells, truths, work, first_band, band, area.words)
  }
}

inline fn add_band_to_shells(
  edit shells: Shells,
  truths: [Block],
  work: Blend,
  first_band: u8,
  band: Size,
  words: Words,
) {
  require first_band + band < 16
  spec has_room = has_only_blocks(old shells, 8 * (first_band + band))
  claim if has_room { has_only_blocks(shells, 8 * (first_band + band + 1)) }
  claim every size in 0..words * word_size + 1 {
    if has_room {
      within_shells(shells, size)
        == within_shells(old shells, size)
          + count_in_band(work, truths, band, rows_inside(first_band + band, size), size)
    }
  }

  for word in 0..Int(words) {
    invariant if has_room { has_only_blocks(shells, 8 * (first_band + band) + word) }
    invariant every size in 0..words * word_size + 1 {
      if has_room {
        within_shells(shells, size)
          == within_shells(old shells, size) + count_in_band(
            work,
            truths,
            band,
            rows_inside(first_band + band, size),
            min(size, word * word_size),
          )
      }
    }

    spec before = shells
    block = work.block(truths, band, word)
    add_block_to_shells(edit shells, block, first_band + band, word)
    prove every size in 0..words * word_size + 1 {
      if has_room {
        rows = rows_inside(first_band + band, size)
        within_shells(shells, size) - within_shells(before, size)
          == count_in_band(work, truths, band, rows, min(size, (word + 1) * word_size))
            - count_in_band(work, truths, band, rows, min(size, word * word_size))
      }
    } by {
      shells_add_up(shells, before, block, first_band + band, word, size)
      block_extends_band(work, truths, band, word, rows_inside(first_band + band, size), size)
    }
  }
}

// A square on the diagonal or left of it goes by its row, and the rest go by their columns.
inline fn add_block_to_shells(edit shells: Shells, block: Block, band: Size, word: Size) {
  require band < 16, word < 8
  claim if has_only_blocks(old shells, 128) {
    every shell in 0..256 {
      shell_at(shells, shell) == shell_at(old shells, shell) + share_of(block, band, word, shell)
    }
  }

  right = add_by_row(edit shells[band], block, band, word)
  spec after_rows = shells
  prove every j in 0..word_size {
    ones_in_column(right, block_size, j)
      == ones_in_column(block, rows_inside(band, word * word_size + j), j)
  } by {
    right_of_diagonal(block, right, rows_inside(band, word * word_size + j), block_size, j)
  }

  if masks.bitmask_x16(k => right[k] != 0) == 0 {
    prove every j in 0..word_size { ones_in_column(right, block_size, j) == 0 }

    return
  }

  for half in 0..2 { add_by_column(edit shells[2 * word + half], right, half) }
}

// Returns the squares that are right of the diagonal, which it leaves out.
inline fn add_by_row(edit shells: Block, block: Block, band: Size, word: Size) -> Block {
  require band < 16, word < 8
  claim every k in 0..block_size {
    shells[k] == i32.wrap(
      (old shells)[k] + ones_before(block[k], band * block_size + k + 1 - word * word_size)
    )
  }

  claim every k in 0..block_size {
    every j in 0..word_size {
      is_set(result[k], j) == (is_set(block[k], j) and word * word_size + j > band * block_size + k)
    }
  }

  first_row = i32(band * block_size)
  var right = empty, by_row = shells
  for k in 0..block_size {
    right[k] = block[k] & from(first_row + i32(k) + 1, i32(word))
    proof masked_ones(block[k], block[k] ^ right[k], first_row + k + 1 - word * word_size)
    by_row[k] +%= i32(u32.wrap(block[k] ^ right[k]).count_ones())
  }

  shells = by_row
  right
}

inline fn add_by_column(edit shells: Block, block: Block, half: Size) {
  require half < 2
  claim every k in 0..block_size {
    shells[k]
      == i32.wrap((old shells)[k] + ones_in_column(block, block_size, half * block_size + k))
  }

  var by_column = shells
  for done, row in block {
    invariant every k in 0..block_size {
      by_column[k] == i32.wrap(shells[k] + ones_in_column(block, done, half * block_size + k))
    }

    prove every j in 0..word_size { (row >> j) & 1 == i32(is_set(row, j)) }
    for k in 0..block_size { by_column[k] +%= (row >> (half * block_size + k)) & 1 }
  }

  shells = by_column
}
