import sim
import ./answers { answer_to }
import ./built_in { BuiltIn }
import ./designs { made }
import ./grid { counts_of }
import ./samples

fn typed_score(text: Str, puzzle: Puzzle, size: GridSize) -> Score {
  typed = parse(text)
  Score {
    in_picture: counts_of(typed, puzzle, [size])[0],
    in_total: judge(typed, puzzle).total_wrong(),
  }
}

// The plain search makes each edit in the text, and then parses and judges that.
fn plain_nudge(answer: Formula, puzzle: Puzzle, size: GridSize, before: Score) -> Hint? {
  tried = nudges.all(answer)
    .map(nudge => (nudge, counts_of(parse(nudge.applied_to(answer)), puzzle, [size])[0]))
  helpful = tried.filter(((_, wrong)) => wrong < before.in_picture).sorted_by(((_, wrong)) => wrong)
  var best: Hint? = none
  for (nudge, _) in helpful.first_items(16) {
    improved = nudge.applied_to(answer)
    after = typed_score(improved, puzzle, size)
    if after.in_total < (best?.after.in_total else before.in_total) {
      best = Hint { mistake: :off_by_one(nudge.span(answer)), improved, before, after }
    }
  }

  best
}

fn plain_is_swapped(answer: Formula, puzzle: Puzzle, size: GridSize) -> Bool {
  target = puzzle.target(size)
  for at, square in plain.paint(answer, size) {
    if square != :value(if target[at] == 0 { 1 } else { 0 }) { return false }
  }

  puzzle.palette().size == 2
}

fn plain_find(answer: Formula, puzzle: Puzzle, size: GridSize, before: Score) -> Hint? {
  nudged = plain_nudge(answer, puzzle, size, before)
  if size != puzzle.shown_size() or not plain_is_swapped(answer, puzzle, size) { return nudged }
  if nudged is some(hint) and hint.after.in_total == 0 { return nudged }
  improved = "!(" + answer.text + ")"
  after = typed_score(improved, puzzle, size)
  expect after.in_picture == 0
  if after.in_total >= before.in_total { return nudged }
  Hint { mistake: :swapped, improved, before, after }
}

fn found(text: Str, puzzle: Puzzle) -> Hint? {
  answer = parse(text)
  find(trial_of(answer, puzzle), judge(answer, puzzle))
}

fn pictured_size(text: Str, puzzle: Puzzle) -> GridSize? {
  judge(parse(text), puzzle).pictured_miss(puzzle)?.size
}

// This and nudge_at also check that the plain search agrees.
fn hint_for(text: Str, puzzle: Puzzle) -> Hint? {
  size = try pictured_size(text, puzzle)
  hint = found(text, puzzle)
  expect hint == plain_find(parse(text), puzzle, size, typed_score(text, puzzle, size))
  hint
}

fn search_at(answer: Formula, puzzle: Puzzle, size: GridSize) -> Search {
  Search { answer, puzzle, size, before: typed_score(answer.text, puzzle, size) }
}

fn nudge_at(text: Str, puzzle: Puzzle, size: GridSize) -> Hint? {
  answer = parse(text)
  search = search_at(answer, puzzle, size)
  hint = search.best_nudge(effort.plenty)
  expect hint == plain_nudge(answer, puzzle, size, search.before)
  hint
}

test "the comparison that's off by one is found, and not its neighbor" {
  hint = hint_for("r == c || r + c == n", :built_in(:scotland)) else panic("there's no hint")
  expect hint.improved == "r == c || r + c == n - 1"
  expect hint.mistake == :off_by_one(Span { start: 16, end: 20 })
  expect hint.after == Score { in_picture: 0, in_total: 0 }
}

test "two mistakes take two hints" {
  first = hint_for("c < r && r + c <= n ? 2 : r >= n / 2", :built_in(:czechia))
    else panic("there's no hint")
  second = hint_for(first.improved, :built_in(:czechia)) else panic("there's no second hint")
  expect typed_score(first.improved, :built_in(:czechia), 12) == first.after
  expect second.improved == answer_to(:czechia)
}

test "the text that's judged is the one that's printed, on one line" {
  expect found("r\t>\nn / 2", :built_in(:poland))?.improved == "r >= n / 2"
}

test "there's no hint if no nudge helps" {
  expect hint_for(each("0", "r / 4", "(r >= n / 2) + 2"), :built_in(:poland)) is none
}

test "a change that mends the picture and breaks other sizes isn't hinted" {
  text = "r >= n / 2 + (n == 8)"
  answer = parse(text)
  expect nudges.all(answer).any(nudge => nudge.applied_to(answer) == "r >= n / 2 + (n == 8) - 1")
  expect hint_for(text, :built_in(:poland))?.improved == "r >= n / 2 + (n == 7)"
  expect hint_for("r >= n / 2 + !(n - 8)", :built_in(:poland)) is none
}

test "a change that helps the total and spoils the picture isn't hinted" {
  expect nudge_at("r > n / 2 - !(n - 8)", :built_in(:poland), 8) is none
}

test "the best nudge is found among more than the shortlist holds" {
  // Each of these mends one square if it's moved down a row.
  decoys = List.filled_by(24, i => "r == 2 && c == {i % 8} && n == 8 ? 0 : ").join("")
  text = "{decoys}r >= n / 2 - 1"
  var budget = effort.plenty
  expect search_at(parse(text), :built_in(:poland), 8).shortlist(edit budget).size == shortlist_size
  hint = hint_for(text, :built_in(:poland)) else panic("there's no hint")
  expect hint.after.in_total == 0
}

fn expect_plain_counts(hint: Hint, text: Str, puzzle: Puzzle, size: GridSize) {
  expect hint.after.in_picture == plain.count_wrong(parse(hint.improved), puzzle, size)
  expect hint.after.in_picture < plain.count_wrong(parse(text), puzzle, size)
}

test "a hint's counts are the plain evaluator's" (size: u8) {
  (poland, any_size) = (Puzzle.built_in(:poland), GridSize(2 + 2 * (size % 6)))
  text = "r {sim.one_of([">", ">=", "==", "<"])} n / 2 + ({samples.any_formula(1)} & 1)"
  if nudge_at(text, poland, any_size) is some(hint) {
    expect_plain_counts(hint, text, poland, any_size)
  }

  if (hint_for(text, poland), pictured_size(text, poland)) is (some(hint), some(pictured)) {
    expect_plain_counts(hint, text, poland, pictured)
  }
}

test "generated formulas get the plain search's hint" (built_in: BuiltIn) {
  puzzle = Puzzle.built_in(built_in)
  text = "({samples.any_likely_formula(2)}) {sim.one_of(["==", "<", ">="])} {samples.any_likely_formula(1)}"
  trace(text)
  _ = hint_for(text, puzzle)
}

test "a swapped answer is told so, whether or not a nudge helps it" {
  text = each("r < n / 2", "1 - r * 2 / n", " (r < 4) ")
  hint = hint_for(text, :built_in(:poland)) else panic("there's no hint")
  expect hint.mistake == :swapped and hint.improved == "!({text})"
}

test "a swap is on one line" {
  expect found("r\t<\r\nn / 2\n", :built_in(:poland))?.improved == "!(r <  n / 2 )"
}

test "a nudge only wins over a swap if it mends every size" {
  checkers = Puzzle.built_in(:checkers)
  expect hint_for("(r + c) % 2 == 0", checkers)?.improved == "(r + c) % 2 == 1"
  expect hint_for("(r + c) % 2 == n / 256 * 2", checkers)?.mistake == :swapped
}

test "one square with an error, no color or the right color means that it isn't swapped" {
  // With a 2 or a -1 there, !(…) would mend the picture all the same.
  text = "r + c == 0 ? {each("1 / 0", "1 << 32", "2", "-1", "257", "0")} : r < n / 2"
  expect hint_for(text, :built_in(:poland))?.mistake != :swapped
}

test "it's the size that was shown that has to be swapped" {
  poland = Puzzle.built_in(:poland)
  expect hint_for("1 - r * 2 / n ^ !(n - 2)", poland)?.mistake == :swapped
  expect hint_for("1 - r * 2 / n ^ !(n - 8)", poland) is none
  expect hint_for("1 - r * 2 / n ^ !(n - 8 | r | c)", poland) is none
}

test "a swap that wouldn't lower the total isn't hinted, and a nudge still is" {
  poland = Puzzle.built_in(:poland)
  expect hint_for("r * 2 / n ^ !(n - 8)", poland) is none
  expect hint_for("n - 8 ? r * 2 / n : r < 4", poland)?.improved == "n - 8 ? r * 2 / n : r <= 4"
}

test "a swap that ties isn't hinted, and one that mends a square more is" {
  // Just half of all the squares are wrong: every one at size 32, and 512 fewer than half at 64.
  tie = "n - 32 ? c & 1 & !!(n - 64 | r >> 4) : 1"
  blank = made("0", 2, :multiples(32))
  expect typed_score(tie, blank, 32).in_total == typed_score("!({tie})", blank, 32).in_total
  expect hint_for(tie, blank) is none
  expect hint_for("({tie}) | !(n - 64 | r | c)", blank)?.mistake == :swapped
}

test "a puzzle with more colors never gets a swap, even if it uses only two" {
  colors = each(2, 3, 4)
  hint = hint_for("1 - r % 2", made("r % 2", colors, :multiples(32)))
  expect hint?.mistake == if colors == 2 { some(Mistake.swapped) } else { none }
}

test "answers that are swapped in places get the plain search's hint" (built_in: BuiltIn) {
  set_time_limit(120s)
  text = "({answer_to(built_in)}) {sim.one_of(["^", "!=", "-"])} ({sim.one_of(["n < 13", "n > 12", "r < 12"])} || {samples.any_likely_formula(1)})"
  trace(text)
  _ = hint_for(text, :built_in(built_in))
}

// Mending the first slip does more for the picture, and mending the second does more for the total.
fn with_slips(first: Str, second: Str) -> Text {
  "r * 2 / n ^ (n - 8 ? 0 : r < {first}) ^ (2 * n - r - c < {second})"
}

fn improved_within(to_choose: Nanoseconds, in_all: Nanoseconds) -> Text? {
  answer = parse(with_slips("1", "3"))
  budget = Budget { left: to_choose, reserve: in_all - to_choose }
  search_at(answer, :built_in(:poland), 8).best_nudge(budget)?.improved
}

test "as the budget shrinks, a hint gets poorer and then goes" {
  plenty = 1 << 30
  var hints = List<Text?>()
  for bits in reverse 0..30 by 2 { hints.push(improved_within(1 << bits, plenty)) }
  hints.dedup()
  expect hints == [some(with_slips("1", "2")), some(with_slips("0", "3")), none]
  expect improved_within(plenty, 0) is none
}

test "a budget allows a nudge's whole verdict or none of it" {
  named = List.filled_by(each(0, 20), i => "n == {i} && r == 0 ? 0 : ").join("")
  (answer, poland) = (parse("{named}r > n / 2"), Puzzle.built_in(:poland))
  search = search_at(answer, poland, 8)
  nudge = nudges.all(answer).last_items(2)[0]
  cost = effort.to_judge(trial_of(parse(nudge.applied_to(answer)), poland))
  var enough = Budget { left: cost }, short = Budget { left: cost - 1 }
  expect search.tried_nudge(nudge, edit enough)?.after == Score { in_picture: 0, in_total: 0 }
  expect search.tried_nudge(nudge, edit short) is none
}
