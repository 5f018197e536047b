import ./square { max_size }

fn expect_same_as_target(puzzle: Puzzle, plane: Plane, size: GridSize) {
  target = puzzle.target(size)
  var patches = [[u64(0); patch_rows]; 6]
  for top in 0..size by 96 {
    for left in 0..size by 64 {
      // A target that doesn't change with the size is only painted once, at the largest.
      painted_size = if changes_with_size(puzzle) { size } else { max_size }
      paint(
        puzzle,
        plane,
        Tile { size: painted_size, top: u8(top), left: u8(left) },
        edit patches,
        0,
        6,
      )
      for row in top..min(top + 96, size) {
        colors = target[row * size + left..row * size + min(left + 64, size)]
        var expected: u64 = 0
        for k, color in colors { expected |= u64((color >> Int(plane)) & 1) << k }
        word = patches[(row - top) / patch_rows][row % patch_rows]
        expect word & ~from(colors.size) == expected
      }
    }
  }
}

test "every target is the same as the plain one, at every size" {
  set_time_limit(120s)
  puzzle = each(Puzzle.all)
  for size in 1..=max_size {
    expect_same_as_target(puzzle, :low, size)
    if puzzle.palette().size > 2 { expect_same_as_target(puzzle, :high, size) }
  }
}
