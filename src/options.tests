test "colors are numbered in the order given" {
  expect read_design("green,white,red,black", " Hi. ", "even", 2) == Design {
    description: " Hi. ",
    palette: [:green, :white, :red, :black],
    sizes: :even,
    shown_size: 2,
  }
}

test "a list has two to four different colors, and nothing else" {
  colors = each(
    "",
    "red",
    "red,red",
    "red,blue,red",
    "red,blue,",
    ",red,blue",
    "red, blue",
    "Red,blue",
    "red,pink",
    "white,black,red,blue,yellow",
  )
  expect read_design(colors, "Hi.", "all", none) fails :colors
}

test "a description isn't blank, and has no control character" {
  says = each("", "  ", "\u{a0}", "Hi.\n", "a\tb", "a\rb", "\u{1b}[8m", "a\u{7f}", "a\u{85}")
  expect read_design("red,blue", says, "all", none) fails :description
}

test "a description may be in any script" {
  says = each("Bandera española", "日の丸", "דגל", "👩\u{200d}🏫")
  expect read_design("red,blue", says, "all", none).description == says
}

test "the sizes are worded, and the smallest from 8 up is shown" {
  (which, words, shown) = each(
    ("all", "every size", 8),
    ("odd", "every odd size", 9),
    ("even", "every even size", 8),
    ("3", "every multiple of 3", 9),
    ("4", "every multiple of 4", 8),
    ("7", "every multiple of 7", 14),
    ("32", "every multiple of 32", 32),
  )
  design = read_design("red,blue", "Hi.", which, none)
  expect design.sizes.description() == words and design.shown_size == shown
}

test "no other sizes are allowed" {
  which = each("", "0", "1", "2", "33", "-3", "3.0", "3,6", "any", "99999999999999999999")
  expect read_design("red,blue", "Hi.", which, none) fails :sizes
}

test "the size that's shown has to be tested" {
  (which, size) = each(("odd", ShownSize(8)), ("even", 1), ("5", 12))
  expect read_design("red,blue", "Hi.", which, size) fails :untested_size
}
