import ./answers { answer_to }
import ./built_in { BuiltIn }
import ./formula { parse }
import ./grid { counts_of }
import ./samples

test "every puzzle's answer is accepted" {
  puzzle = each(BuiltIn.all)
  expect judge(parse(answer_to(puzzle)), :built_in(puzzle)).is_accepted()
}

test "an answer that memorized the squares fails at other sizes" {
  verdict = judge(parse("r >= 4"), :built_in(:poland))
  expect verdict.misses.size == 127 and verdict.misses.all(miss => miss.size != 8)
  expect verdict.smallest_miss() == Miss { size: 2, wrong_squares: 2 }
  expect verdict.pictured_miss(:built_in(:poland)) == verdict.smallest_miss()
}

test "the size that was shown is the one that's drawn, if it fails" {
  expect judge(parse("0"), :built_in(:france)).pictured_miss(:built_in(:france))
    == Miss { size: 9, wrong_squares: 54 }
}

test "the total is over all sizes" {
  expect judge(parse("(r + c) % 2 + (r == 0)"), :built_in(:checkers)).total_wrong() == 256 * 257 / 2
}

test "one wrong square is enough, even the very last" {
  expect judge(parse("(r + c) % 2 ^ (r + c == 510)"), :built_in(:checkers)).misses
    == [Miss { size: 256, wrong_squares: 1 }]
}

test "a size that doesn't suit the puzzle isn't tested" {
  expect judge(parse("n % 3 ? 9 : c * 3 / n"), :built_in(:france)).is_accepted()
}

test "an error only counts in a branch that's chosen" {
  expect judge(parse("c < n ? c * 3 / n : 1 / 0"), :built_in(:france)).is_accepted()
  expect judge(parse("c * 3 / n + 0 / (n - 30)"), :built_in(:france)).misses
    == [Miss { size: 30, wrong_squares: 900 }]
}

type SmallSize = Int where 1 <= it <= 35

test "wrong squares are counted as the plain evaluator would" (built_in: BuiltIn, size: SmallSize) {
  puzzle = Puzzle.built_in(built_in)
  formula = parse(samples.any_formula(3) + " & 1")
  expect counts_of(formula, puzzle, [size]) == [plain.count_wrong(formula, puzzle, size)]
}
