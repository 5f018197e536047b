test "any whitespace that's allowed is quoted as a space" {
  var text = ""
  add_on_one_line(edit text, "r\t<\r\nc\u{c}é")
  expect text == "r <  c é"
}

fn expect_fair_quote(source: Str) {
  _ = formula.parse(source) catch error {
    [_, quote, _] = syntax_error(source, error).lines() else panic("an error has three lines")
    expect not quote.chars.any(char => char.is_unsafe_to_print())

    expect formula.parse(quote) fails _
    return
  }
}

test "a refused formula's quote is safe to print, and is still refused" (text: Text) {
  expect_fair_quote("r {text}")
}

test "that's so for every control character, space and direction mark" {
  for code in u32(0)..0x3100 {
    char = Char.of(code) else continue
    expect_fair_quote("r{char}+c")
  }
}
