// Verdicts, and the pictures and numbers that come with them.
import sim
import server/scenarios { run_command }
import /src/answers { answer_to }
import /src/built_in { BuiltIn }
import /src/formula
import /src/judge
import /src/main { expect_reply, with_tool }
import /src/plain
import /src/puzzle { Puzzle }
import /src/samples

test "a right answer is accepted and scored" with scenarios {
  with_tool(() => {
    for (answer, score) in [
      ("r * 2 / n", "5 characters, 1 under par!"),
      ("r >= n / 2", "6 characters, right on par."),
      ("(r >= n / 2)", "8 characters, 2 over par."),
    ] {
      reply = run_command("judge poland '{answer}'")
      expect reply.exit_code == 0
      expect reply.stdout.starts_with("Accepted! It matches at all 128 sizes.\n")
      expect reply.stdout.ends_with("\nLength: {score}\n")
    }
  })
}

test "an error in an unchosen branch doesn't fail an answer that's under par" with scenarios {
  with_tool(() => {
    expect_reply("judge frame 'n < 2 || !(r % (n-1) && c % (n-1))'", 0, """
      Accepted! It matches at all 256 sizes.

          0 1 2 3 4 5 6 7
        0 ████████████████
        1 ██· · · · · · ██
        2 ██· · · · · · ██
        3 ██· · · · · · ██
        4 ██· · · · · · ██
        5 ██· · · · · · ██
        6 ██· · · · · · ██
        7 ████████████████

          ·  0 white   ██ 1 green

      Length: 24 characters, 2 under par!

      """)
  })
}

test "a chain of comparisons is refused as an answer" with scenarios {
  with_tool(() => {
    expect_reply("judge frame '0 < r < n - 1'", 2, stderr: """
      paint: comparisons don't chain: join them with && or add parentheses
          0 < r < n - 1
                ^

      """)
  })
}

test "a memorized answer is drawn at the smallest size that fails" with scenarios {
  with_tool(() => {
    expect_reply("judge poland r/4", 1, """
      Not yet. The smallest failing size is 2.
      It matches the picture at size 8, but fails at 127 of the 128 sizes.

      At size 2, it gets 2 of 4 squares wrong:

          target  yours  difference
          0 1     0 1    0 1
        0 · ·     · ·    · ·
        1 ████    · ·    ><><

          ·  0 white   ██ 1 red   >< wrong

      The first is at r = 1, c = 0. It should be 1, but your formula gives 0.

      Length: 3 characters. Par is 6.

      """)
  })
}

test "an error that first comes at a hidden size is drawn there" with scenarios {
  with_tool(() => {
    expect_reply("judge checkers '(r + c) % 2 + 0 / (r + c - 40)'", 1, """
      Not yet. The smallest failing size is 21.
      It matches the picture at size 8, but fails at 236 of the 256 sizes.

      At size 21, it gets 1 of 441 squares wrong.
      Here are rows 9 to 20 and columns 9 to 20:

          target                    yours                     difference
          9 0 1 2 3 4 5 6 7 8 9 0   9 0 1 2 3 4 5 6 7 8 9 0   9 0 1 2 3 4 5 6 7 8 9 0
        9 · ██· ██· ██· ██· ██· ██  · ██· ██· ██· ██· ██· ██  · · · · · · · · · · · ·
       10 ██· ██· ██· ██· ██· ██·   ██· ██· ██· ██· ██· ██·   · · · · · · · · · · · ·
       11 · ██· ██· ██· ██· ██· ██  · ██· ██· ██· ██· ██· ██  · · · · · · · · · · · ·
       12 ██· ██· ██· ██· ██· ██·   ██· ██· ██· ██· ██· ██·   · · · · · · · · · · · ·
       13 · ██· ██· ██· ██· ██· ██  · ██· ██· ██· ██· ██· ██  · · · · · · · · · · · ·
       14 ██· ██· ██· ██· ██· ██·   ██· ██· ██· ██· ██· ██·   · · · · · · · · · · · ·
       15 · ██· ██· ██· ██· ██· ██  · ██· ██· ██· ██· ██· ██  · · · · · · · · · · · ·
       16 ██· ██· ██· ██· ██· ██·   ██· ██· ██· ██· ██· ██·   · · · · · · · · · · · ·
       17 · ██· ██· ██· ██· ██· ██  · ██· ██· ██· ██· ██· ██  · · · · · · · · · · · ·
       18 ██· ██· ██· ██· ██· ██·   ██· ██· ██· ██· ██· ██·   · · · · · · · · · · · ·
       19 · ██· ██· ██· ██· ██· ██  · ██· ██· ██· ██· ██· ██  · · · · · · · · · · · ·
       20 ██· ██· ██· ██· ██· ██·   ██· ██· ██· ██· ██· ██!!  · · · · · · · · · · · !!

          ·  0 white   ██ 1 black   !! error

      The first is at r = 20, c = 20. It should be 0, but your formula divides by zero.

      Length: 18 characters. Par is 7.

      """)
  })
}

test "a large picture is cropped around its first wrong square" with scenarios {
  with_tool(() => {
    reply = run_command("judge checkers '(r + c) % 2 + 0 / (r + c - 510)'")
    expect reply.exit_code == 1
    expect reply.stdout.contains(
      "it gets 1 of 65,536 squares wrong.\nHere are rows 244 to 255 and columns 244 to 255:\n"
    )
    expect reply.stdout.contains("██· ██!!  · · · · · · · · · · · !!\n")
    expect reply.stdout.contains(
      "r = 255, c = 255. It should be 0, but your formula divides by zero."
    )
  })
}

// Returns the numbers in the line of a reply that starts with these words.
fn numbers_in(reply: Str, start: Str) -> List<Int> {
  line = reply.lines().first_where(line => line.starts_with(start)) else return []
  line.replace(",", "").replace(".", "").replace(":", "").words().filter_map(word => word.to_int())
}

fn total_for(text: Str, puzzle: Puzzle) -> Int {
  judge.judge(formula.parse(text), puzzle).total_wrong()
}

fn expect_plain_picture(reply: Str, answer: formula.Formula, puzzle: Puzzle) {
  [size, wrong, all] = numbers_in(reply, "At size") else panic("a rejection has a caption")
  (squares, target) = (plain.paint(answer, size), puzzle.target(size))
  expect wrong == plain.count_wrong(answer, puzzle, size) and all == size * size

  first = List.filled_by(all, at => squares[at] == :value(i32(target[at]))).find(false)
    else panic("no square is wrong")
  told = numbers_in(reply, "The first is at")
  expect told[..3] == [first / size, first % size, Int(target[first])]
  match squares[first] {
    :value(value) => expect told[3] == value
    :fault(fault) => expect reply.contains("but your formula {fault.description}.")
  }
}

fn expect_hint_as_told(reply: Str, text: Str, puzzle: Puzzle) {
  lines = reply.lines()
  improved = lines[1 + (lines.find("Try:") else return)].trim()
  [before, after, size] = numbers_in(reply, "Wrong squares would") else panic("a hint has counts")
  expect size == numbers_in(reply, "At size")[0] and after < before
  expect before == plain.count_wrong(formula.parse(text), puzzle, size)
  expect after == plain.count_wrong(formula.parse(improved), puzzle, size)
  expect numbers_in(reply, "and from") == [total_for(text, puzzle), total_for(improved, puzzle)]
}

test "the numbers that a near miss is told are the plain evaluator's" (built_in: BuiltIn)
    with scenarios {
  set_time_limit(120s)
  puzzle = Puzzle.built_in(built_in)
  slip = "{sim.one_of(["r", "c", "r + c"])} {sim.one_of(["<", "==", "<="])} {samples.any_likely_formula(0)}"
  text = "({slip}) ? {sim.one_of(["0", "1", "5", "1 / 0"])} : {answer_to(built_in)}"
  trace(text)
  with_tool(() => {
    reply = run_command("judge {built_in.name} '{text}'")
    misses = judge.judge(formula.parse(text), puzzle).misses
    expect reply.exit_code == Int(misses.size > 0)
    if misses.is_empty() { return }
    expect numbers_in(reply.stdout, "Not yet") == [misses[0].size]
    expect numbers_in(reply.stdout, "It ").last_items(2)
      == [misses.size, puzzle.tested_sizes().size]
    expect_plain_picture(reply.stdout, formula.parse(text), puzzle)
    expect_hint_as_told(reply.stdout, text, puzzle)
  })
}
