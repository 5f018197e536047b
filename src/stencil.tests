import ./square { max_size }

fn expect_same_as_target(puzzle: Puzzle, plane: Plane, size: GridSize) {
  target = puzzle.target(size)
  var truths = [empty; bits.room]

  // What a target is said not to vary by is held fixed, as the machine would hold it.
  changes = varies(puzzle, plane)
  painted_size = if changes & by_size != 0 { size } else { max_size }
  (is_tall, is_wide) = (changes & by_row != 0, changes & by_column != 0)
  for top in 0..size by 96 {
    tile = Tile { size: painted_size, top: if is_tall { u8(top) } else { 0 } }
    area = Area { out: 0, bands: 6, words: 8, stride: 8 }
    paint(Canvas { puzzle, plane, tile, area }, edit truths)
    for row in top..min(top + 96, size) {
      within = if is_tall { row - top } else { 0 }
      for word in 0..size.ceil_div(word_size) {
        colors = target[row * size..(row + 1) * size][word * word_size..].first_items(word_size)
        var expected = 0
        for k, color in colors { expected |= Int((color >> Int(plane)) & 1) << k }
        found = truths[within / block_size * 8 + word * Int(is_wide)][within % block_size]
        expect Int(found) & ((1 << colors.size) - 1) == expected
      }
    }
  }
}

test "every target is the same as the plain one, at every size" {
  set_time_limit(120s)
  puzzle = Puzzle.built_in(each(BuiltIn.all))
  for size in 1..=max_size {
    expect_same_as_target(puzzle, :low, size)
    if puzzle.palette().size > 2 { expect_same_as_target(puzzle, :high, size) }
  }
}
