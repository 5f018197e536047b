fn style(has_color: Bool) -> Style { Style { palette: [:white, :red], has_color } }

test "a value that's outside the palette isn't a color" {
  expect style(false).cell_for(:value(1)) == :color(1)
  expect style(false).cell_for(:value(each(-1, 2, 257))) == :not_a_color
}

test "panels are drawn side by side, through a window" {
  ones = Panel { title: "a", cells: List.filled(144, Cell.color(1)) }
  hits = Panel {
    title: "b",
    cells: List.filled_by(144, at => if at == 130 { :wrong } else { :right }),
  }

  var text = ""
  style(false).draw(edit text, [ones, hits], 12, Window { top: 10, left: 9, side: 2 })
  expect text == """
        a     b
        9 0   9 0
     10 ████  · ><
     11 ████  · ·

        ·  0 white   ██ 1 red   >< wrong

    """
}

test "a colored square resets the terminal after it" {
  var text = ""
  style(true).add_glyph(edit text, :color(1))
  expect text == "\u{1b}[48;5;160m  \u{1b}[0m"
}

expect numbers([:value(-10), :fault(:bad_shift), :value(0), :value(7)], 2) == "-10   !\n  0   7\n"
