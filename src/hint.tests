import sim
import ./answers { answer_to }
import ./samples

fn hint_for(text: Str, puzzle: Puzzle) -> Hint? {
  answer = parse(text)
  find(answer, puzzle, (try judge(answer, puzzle).pictured_miss(puzzle)).size)
}

test "the comparison that's off by one is found, and not its neighbor" {
  hint = hint_for("r == c || r + c == n", :scotland) else panic("there's no hint")
  expect hint.improved.text == "r == c || r + c == n - 1"
  expect hint.span == Span { start: 16, end: 20 }
  expect hint.before.in_picture == 16 and hint.after == Score { in_picture: 0, in_total: 0 }
}

test "two mistakes take two hints" {
  first = hint_for("c < r && r + c <= n ? 2 : r >= n / 2", :czechia) else panic("there's no hint")
  second = hint_for(first.improved.text, :czechia) else panic("there's no second hint")
  expect second.before == first.after
  expect second.improved.text == answer_to(:czechia)
}

test "there's no hint if no nudge helps" {
  expect hint_for(each("0", "r / 4", "(r >= n / 2) + 2"), :poland) is none
}

test "a change that mends the picture and breaks other sizes isn't hinted" {
  text = "r >= n / 2 + (n == 8)"
  expect nudges.all(parse(text)).any(nudge => nudge.applied_to(text) == "r >= n / 2 + (n == 8) - 1")
  expect hint_for(text, :poland)?.improved.text == "r >= n / 2 + (n == 7)"
  expect hint_for("r >= n / 2 + !(n - 8)", :poland) is none
}

test "a change that helps the total and spoils the picture isn't hinted" {
  expect find(parse("r > n / 2 - !(n - 8)"), :poland, 8) is none
}

test "the best nudge is found among more than the shortlist holds" {
  // Each of these mends one square if it's moved down a row.
  decoys = List.filled_by(24, i => "r == 2 && c == {i % 8} && n == 8 ? 0 : ").join("")
  text = "{decoys}r >= n / 2 - 1"
  expect shortlist(parse(text), :poland, 8).size == shortlist_size
  hint = hint_for(text, :poland) else panic("there's no hint")
  expect hint.after.in_total == 0
}

test "a hint's counts are the plain evaluator's" (size: u8) {
  pictured = GridSize(2 + 2 * (size % 6))
  answer = parse("r {sim.one_of([">", ">=", "==", "<"])} n / 2 + ({samples.any_formula(1)} & 1)")
  hint = find(answer, :poland, pictured) else return
  retyped = parse(hint.improved.text)
  expect hint.before.in_picture == samples.plain_wrong(answer, :poland, pictured)
  expect hint.after.in_picture == samples.plain_wrong(retyped, :poland, pictured)
  expect hint.after.in_picture < hint.before.in_picture
}
