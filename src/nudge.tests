import ./formula { parse }
import ./plain
import ./samples

fn nudged(text: Str) -> List<Text> {
  answer = parse(text)
  all(answer).map(nudge => nudge.applied_to(answer))
}

test "each comparison moves both ways" {
  expect nudged("r < c") == ["r <= c", "r < c - 1"]
  expect nudged("r <= c") == ["r < c", "r <= c + 1"]
  expect nudged("r>c") == ["r>=c", "r>c+1"]
  expect nudged("r>=c") == ["r>c", "r>=c-1"]
  expect nudged("r == c") == ["r == c - 1", "r == c + 1"]
  expect nudged("r != c") == ["r != c - 1", "r != c + 1"]
  expect nudged("min(r << 1, c) && n").is_empty()
}

test "only one comparison changes at a time" {
  expect nudged("(r<2) | (c>3)")
    == ["(r<=2) | (c>3)", "(r<1) | (c>3)", "(r<2) | (c>=3)", "(r<2) | (c>4)"]
}

test "a number that's already there is adjusted" {
  expect nudged("r == n - 1") == ["r == n - 2", "r == n"]
  expect nudged("r == n/2+1") == ["r == n/2", "r == n/2+2"]
  expect nudged("r == 0") == ["r == 0 - 1", "r == 1"]
  expect nudged("r == 2147483647") == ["r == 2147483646", "r == 2147483647 + 1"]
}

test "parentheses are added only where they're needed" {
  expect nudged("r > n >> 1")[1] == "r > (n >> 1) + 1"
  expect nudged("r > (n >> 1)")[1] == "r > (n >> 1) + 1"
  expect nudged("r > (n) & 1")[1] == "r > ((n) & 1) + 1"
  expect nudged("r > max(c, 1)")[1] == "r > max(c, 1) + 1"
  expect nudged("r > n * 2")[1] == "r > n * 2 + 1"
}

test "the new right side is the old one, give or take 1" (depth: u8) {
  right = "{samples.any_formula(depth % 3)} {each("+", "-", "*", "&", "<<")} {each("0", "1", "c")}"
  for at, text in nudged("r == {right}").last_items(2) {
    expected = parse("({right}) + {2 * at - 1}")
    expect plain.paint(parse(text.trim_prefix("r ==")), 3) == plain.paint(expected, 3)
  }
}
