import sim
import ./answers { answer_to }
import ./designs { design, made }
import ./feedback
import ./formula { parse }
import ./hint
import ./judge { Miss, judge, trial_of }
import ./plain
import ./puzzle { Puzzle }
import ./samples

test "par is the formula's length, without its spaces" {
  expect made("r  >= n / 2", 2, :multiples(32)).par() == 6
}

test "the first bad square of the smallest bad size is refused" {
  expect make(parse("1 / (n - 1) & 1"), design(2, :every_size)) fails BadSquare {
    size: 1,
    row: 0,
    column: 0,
    found: :fault(:division_by_zero),
  }

  expect make(parse("r + c > 4 ? -1 : 0"), design(4, :odd)) fails BadSquare {
    size: 5,
    row: 1,
    column: 4,
    found: :value(-1),
  }

  expect make(parse("r + c == 510 ? 1 << 32 : 0"), design(4, :multiples(32))) fails BadSquare {
    size: 256,
    row: 255,
    column: 255,
    found: :fault(:bad_shift),
  }
}

test "a value is refused if it's just past the palette, or only its low bits are a color's" {
  colors = each(2, 3, 4)
  value = each(i32(colors), 256)
  expect make(parse("{value}"), design(colors, :even)) fails BadSquare {
    size: 2,
    row: 0,
    column: 0,
    found: :value(value),
  }
}

test "untested sizes and unchosen branches don't count" {
  text = each("n % 32 ? 1 / 0 : 1", "n % 32 * 7 + 1", "n > 0 || 1 << 40")
  expect judge(parse("1"), made(text, 2, :multiples(32))).is_accepted()
}

test "one wrong square is enough, even the very last" {
  expect judge(parse("r * c % 3 ^ (r + c == 510)"), made("r * c % 3", 3, :multiples(32))).misses
    == [Miss { size: 256, wrong_squares: 1 }]
}

test "a copy of one of the twelve gives the same verdict, hint and colored reply" {
  set_time_limit(120s)
  original = Puzzle.built_in(:france)
  french = Design { ..design(3, :multiples(3)), palette: [:blue, :white, :red], shown_size: 9 }
  copied = Puzzle.custom(Frozen.of(make(parse(answer_to(:france)), french)))
  for text in ["c * 3 / n", "(c > n / 3) + (c >= n - n / 3)", "r * c % 5", "c / 3"] {
    (answer, verdict) = (parse(text), judge(parse(text), original))
    expect judge(answer, copied).misses == verdict.misses
    (on_copy, on_original) = (trial_of(answer, copied), trial_of(answer, original))
    expect hint.find(on_copy, verdict) == hint.find(on_original, verdict)
    expect feedback.for_verdict(verdict, on_copy, true)
      == feedback.for_verdict(verdict, on_original, true)
  }
}

type LargeSpacing = Int where 24 <= it <= 32

test "a generated answer is wrong just where the plain evaluator tells it from the formula" (
  spacing: LargeSpacing,
  depth: u8,
) {
  set_time_limit(120s)
  colors = 2 + Int(depth % 3)
  text = "({samples.any_likely_formula(1 + depth / 3 % 3)} & 255) % {colors}"
  answer = parse("{samples.any_likely_formula(2)} {sim.one_of(["", "& 1", "% 3", "& 3"])}")
  trace(text)
  puzzle = made(text, colors, :multiples(spacing)) catch BadSquare(bad) {
    place = (i32(bad.row), i32(bad.column), i32(bad.size))
    expect bad.found is :fault(_)
    expect bad.found == plain.square_at(parse(text), place.0, place.1, place.2)
    return
  }

  expect judge(parse(text), puzzle).is_accepted()
  verdict = judge(answer, puzzle)
  for size in [GridSize(spacing), 2 * spacing] {
    (target, painted) = (plain.paint(parse(text), size), plain.paint(answer, size))
    expect puzzle.target(size).map(color => Square.value(i32(color))) == target
    expect verdict.wrong_at(size)
      == List.filled_by(target.size, at => Int(target[at] != painted[at])).sum()
  }
}
