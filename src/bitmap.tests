test "a small picture, packed by hand" {
  expect pack([0, 1, 2, 3, 0, 0, 0, 0, 1], 3) == Bitmap {
    size: 3,
    low: [0b010, 0, 0, 0, 0b001, 0, 0, 0, 0b100, 0, 0, 0],
    high: [0b100, 0, 0, 0, 0b001, 0, 0, 0, 0b000, 0, 0, 0],
  }
}

test "a picture comes back by squares and by words, around the edges of bytes and words" {
  size = each(GridSize(1), 7, 8, 9, 31, 32, 33, 65)
  colors = List.filled_by(size * size, at => u8((at * at / 7 + at / 3) % 4))
  bitmap = pack(colors, size)
  expect bitmap.colors() == colors
  for at, color in colors {
    (row, word, place) = (at / size, i32(at % size / word_size), at % size % word_size)
    expect (bitmap.word(:low, row, word) >> place) & 1 == color % 2
    expect (bitmap.word(:high, row, word) >> place) & 1 == color / 2
  }
}

test "one square is enough to need a larger palette" {
  (color, at, palette_size) = (each(u8(0), 1, 2, 3), each(0, 40, 80), each(2, 3, 4))
  var colors = List.filled(81, u8(1))
  colors[at] = color
  expect pack(colors, 9).fits_palette(palette_size) == (color < palette_size)
}
