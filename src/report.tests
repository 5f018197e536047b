test "any whitespace is quoted as a space" {
  var text = ""
  add_on_one_line(edit text, "r\t<\r\nc\u{c}é")
  expect text == "r <  c é"
}
