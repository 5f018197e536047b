// These tests run the real main on a simulated machine.
import sim
import server/scenarios {
  CommandResult, read_file, read_file_bytes, run_command, start_command, write_file,
}
import ./answers { answer_to }
import ./designs { design }
import ./plain
import ./samples

fn with_tool(scene: fn()) { scenarios.run(main, autostart: false, scene) }

fn expect_reply(arguments: Str, exit_code: Int, stdout: Str = "", stderr: Str = "") {
  expect run_command(arguments) == CommandResult { exit_code, stdout, stderr }
}

test "list names every puzzle" with scenarios {
  with_tool(() => {
    lines = run_command("list").stdout.lines().map(line => Text(line))
    expect lines[1] == "poland        6  one comparison"
    expect BuiltIn.all.all(puzzle => lines.any(line => line.starts_with("{puzzle.name} ")))
  })
}

test "show draws the target, and says which sizes are hidden" with scenarios {
  with_tool(() => {
    expect_reply("show poland", 0, """
      The top half is white, and the bottom half is red.

          0 1 2 3 4 5 6 7
        0 · · · · · · · ·
        1 · · · · · · · ·
        2 · · · · · · · ·
        3 · · · · · · · ·
        4 ████████████████
        5 ████████████████
        6 ████████████████
        7 ████████████████

          ·  0 white   ██ 1 red

      Here n is 8, but your formula has to work at every even size up to 256.
      Par is 6 characters.

      """)
  })
}

test "an unknown puzzle is refused, with the names of the others" with scenarios {
  with_tool(() => {
    reply = run_command("show peru")
    expect reply.exit_code == 2 and reply.stderr.contains("poland")
  })
}

test "language mentions every operator" with scenarios {
  with_tool(() => {
    text = run_command("language").stdout
    expect formula.Binary.all.all(operator => text.contains(" {operator.symbol}"))
  })
}

test "a right answer is accepted and scored" with scenarios {
  with_tool(() => {
    for (answer, score) in [
      ("r * 2 / n", "5 characters, 1 under par!"),
      ("r >= n / 2", "6 characters, right on par."),
      ("(r >= n / 2)", "8 characters, 2 over par."),
    ] {
      reply = run_command("judge poland '{answer}'")
      expect reply.exit_code == 0
      expect reply.stdout.starts_with("Accepted! It matches at all 128 sizes.\n")
      expect reply.stdout.ends_with("\nLength: {score}\n")
    }
  })
}

test "the usual command line means what it would to cli" with scenarios {
  with_tool(() => {
    arguments = each("poland r/4", "poland ''", "poland '+r'", "poland help", "peru r", "poland -r")
    expect run_command("judge {arguments}") == run_command("judge -- {arguments}")
  })
}

test "-h and --help are refused as answers" with scenarios {
  with_tool(() => {
    expect run_command(make_dot).exit_code == 0
    (puzzle, answer) = (each("poland", "dot.puzzle"), each("-h", "--help"))
    reply = run_command("judge {puzzle} {answer}")
    expect reply.exit_code == 2 and reply.stdout == "" and reply.stderr.contains("names")
    expect reply == run_command("judge {puzzle} -- {answer}")
  })
}

test "-h and --help are refused after an answer" with scenarios {
  with_tool(() => {
    expect_reply(
      "judge poland '{each("r<4", "r>=n/2")}' {each("-h", "--help")}",
      2,
      stderr: "paint: too many arguments for PUZZLE FORMULA: expected 2 (see --help)\n",
    )
  })
}

test "whatever follows the puzzle, only a right answer by itself exits with 0" with scenarios {
  set_time_limit(120s)
  right = "-r*-2/n"
  choices = [right, "r", "--", "-h", "--help", "help", "-hh", "--help=1", "--version", "''"]
  var words = List<Str>()
  for _ in 0..each(0..=3) { words.push(choices[each(0..choices.size)]) }
  with_tool(() => {
    reply = run_command("judge poland {words.join(" ")}")
    expect (reply.exit_code == 0)
      == (words == [right] or words == ["--", right] or words == [right, "--"])
    expect (reply.exit_code == 2) == reply.stdout.is_empty()
  })
}

test "before the puzzle, and in the other commands, they ask for help" with scenarios {
  with_tool(() => {
    (command, before, after) = each(
      ("judge", "", ""),
      ("judge", "", "poland r"),
      ("show", "poland", ""),
      ("draw", "", ""),
      ("draw", "r", ""),
      ("make", "a.puzzle", ""),
    )
    reply = run_command("{command} {before} {each("-h", "--help")} {after}")
    expect reply.exit_code == 0 and reply.stdout.starts_with("usage: paint {command} ")
  })
}

test "an answer may start with a minus sign" with scenarios {
  with_tool(() => {
    expect_reply("judge poland -r*-2/n", 0, """
      Accepted! It matches at all 128 sizes.

          0 1 2 3 4 5 6 7
        0 · · · · · · · ·
        1 · · · · · · · ·
        2 · · · · · · · ·
        3 · · · · · · · ·
        4 ████████████████
        5 ████████████████
        6 ████████████████
        7 ████████████████

          ·  0 white   ██ 1 red

      Length: 7 characters, 1 over par.

      """)
  })
}

test "a memorized answer is drawn at the smallest size that fails" with scenarios {
  with_tool(() => {
    expect_reply("judge poland r/4", 1, """
      Not yet. The smallest failing size is 2.
      It matches the picture at size 8, but fails at 127 of the 128 sizes.

      At size 2, it gets 2 of 4 squares wrong:

          target  yours  difference
          0 1     0 1    0 1
        0 · ·     · ·    · ·
        1 ████    · ·    ><><

          ·  0 white   ██ 1 red   >< wrong

      The first is at r = 1, c = 0. It should be 1, but your formula gives 0.

      Length: 3 characters. Par is 6.

      """)
  })
}

test "a hint points at a comparison, and typing it in works" with scenarios {
  with_tool(() => {
    reply = run_command("judge poland 'r > n / 2'")
    expect reply.exit_code == 1
    expect reply.stdout.ends_with("""
      Hint: this comparison may be off by one.
          r > n / 2
            ^^^^^^^
      Try:
          r >= n / 2
      Wrong squares would drop from 8 to 0 at size 8,
      and from 16,512 to 0 over all sizes.

      Length: 5 characters. Par is 6.

      """)
    expect run_command("judge poland 'r >= n / 2'").exit_code == 0
  })
}

// Returns the numbers in the line of a reply that starts with these words.
fn numbers_in(reply: Str, start: Str) -> List<Int> {
  line = reply.lines().first_where(line => line.starts_with(start)) else return []
  line.replace(",", "").replace(".", "").replace(":", "").words().filter_map(word => word.to_int())
}

fn total_for(text: Str, puzzle: Puzzle) -> Int {
  judge.judge(formula.parse(text), puzzle).total_wrong()
}

fn expect_plain_picture(reply: Str, answer: formula.Formula, puzzle: Puzzle) {
  [size, wrong, all] = numbers_in(reply, "At size") else panic("a rejection has a caption")
  (squares, target) = (plain.paint(answer, size), puzzle.target(size))
  expect wrong == plain.count_wrong(answer, puzzle, size) and all == size * size

  first = List.filled_by(all, at => squares[at] == :value(i32(target[at]))).find(false)
    else panic("no square is wrong")
  told = numbers_in(reply, "The first is at")
  expect told[..3] == [first / size, first % size, Int(target[first])]
  match squares[first] {
    :value(value) => expect told[3] == value
    :fault(fault) => expect reply.contains("but your formula {fault.description}.")
  }
}

fn expect_hint_as_told(reply: Str, text: Str, puzzle: Puzzle) {
  lines = reply.lines()
  improved = lines[1 + (lines.find("Try:") else return)].trim()
  [before, after, size] = numbers_in(reply, "Wrong squares would") else panic("a hint has counts")
  expect size == numbers_in(reply, "At size")[0] and after < before
  expect before == plain.count_wrong(formula.parse(text), puzzle, size)
  expect after == plain.count_wrong(formula.parse(improved), puzzle, size)
  expect numbers_in(reply, "and from") == [total_for(text, puzzle), total_for(improved, puzzle)]
}

test "the numbers that a near miss is told are the plain evaluator's" (built_in: BuiltIn)
    with scenarios {
  set_time_limit(120s)
  puzzle = Puzzle.built_in(built_in)
  slip = "{sim.one_of(["r", "c", "r + c"])} {sim.one_of(["<", "==", "<="])} {samples.any_likely_formula(0)}"
  text = "({slip}) ? {sim.one_of(["0", "1", "5", "1 / 0"])} : {answer_to(built_in)}"
  trace(text)
  with_tool(() => {
    reply = run_command("judge {built_in.name} '{text}'")
    misses = judge.judge(formula.parse(text), puzzle).misses
    expect reply.exit_code == Int(misses.size > 0)
    if misses.is_empty() { return }
    expect numbers_in(reply.stdout, "Not yet") == [misses[0].size]
    expect numbers_in(reply.stdout, "It ").last_items(2)
      == [misses.size, puzzle.tested_sizes().size]
    expect_plain_picture(reply.stdout, formula.parse(text), puzzle)
    expect_hint_as_told(reply.stdout, text, puzzle)
  })
}

test "a large picture is cropped around its first wrong square" with scenarios {
  with_tool(() => {
    reply = run_command("judge checkers '(r + c) % 2 + 0 / (r + c - 510)'")
    expect reply.exit_code == 1
    expect reply.stdout.contains(
      "it gets 1 of 65,536 squares wrong.\nHere are rows 244 to 255 and columns 244 to 255:\n"
    )
    expect reply.stdout.contains("██· ██!!  · · · · · · · · · · · !!\n")
    expect reply.stdout.contains(
      "r = 255, c = 255. It should be 0, but your formula divides by zero."
    )
  })
}

test "draw shows colors, other values and errors" with scenarios {
  with_tool(() => {
    expect_reply("draw '4 / r - c' --size 3", 0, """
          0 1 2
        0 !!!!!!
        1 ??░░▒▒
        2 ▒▒██·

          ·  0 white   ██ 1 blue   ▒▒ 2 red   ░░ 3 yellow   ?? not a color   !! error

      """)
  })
}

test "a formula may start with a dash" with scenarios {
  with_tool(() => {
    expect_reply("draw -n*r --size 2 --numbers", 0, " 0  0\n-2 -2\n")
  })
}

test "a syntax error is pointed at" with scenarios {
  with_tool(() => {
    expect_reply("draw 'r\n= é'", 2, stderr: "paint: compare with ==\n    r = é\n      ^\n")
    expect_reply("draw (r", 2, stderr: "paint: expected a )\n    (r\n      ^\n")
  })
}

test "a color code in a formula doesn't reach the terminal" with scenarios {
  with_tool(() => {
    expect_reply(
      "draw 'r\u{1b}[8m'",
      2,
      stderr: "paint: expected an operator\n    r\u{fffd}[8m\n     ^\n",
    )
  })
}

test "a space that's refused isn't quoted as one that's allowed" with scenarios {
  with_tool(() => {
    expect_reply(
      "draw 'r\u{a0}+ c'",
      2,
      stderr: "paint: expected an operator\n    r\u{fffd}+ c\n     ^\n",
    )
  })
}

test "only the part of a long formula that's near the error is quoted" with scenarios {
  with_tool(() => {
    expect_reply("draw {"1+".repeat(40)}x{"+2".repeat(40)}", 2, stderr: """
      paint: the only names are r, c, n, abs, min and max
          ...1+1+1+1+1+1+1+1+1+1+1+1+1+1+1+x+2+2+2+2+2+2+2+2+2+2+2+2+2+2+2...
                                           ^

      """)
  })
}

test "a size has to be from 1 to 256" with scenarios {
  with_tool(() => {
    expect run_command("draw r --size {each(0, 257)}").exit_code == 2
  })
}

test "a reader that goes away ends the tool with 141" with scenarios {
  with_tool(() => {
    process = start_command("draw r")
    process.close_output()
    expect process.wait_for_exit(1m) == 141
  })
}

fn stripes_file() -> List<u8> {
  puzzle_file.encode(maker.make(formula.parse("c % 3"), design(3, :multiples(32))))
}

test "a file is shown and judged under any name that ends in .puzzle" with scenarios {
  with_tool(() => {
    name = each("stripes.puzzle", "poland.puzzle", ".puzzle", "é é.puzzle")
    write_file(name, stripes_file())
    expect run_command("show '{name}'").stdout
      .ends_with("multiple of 32 up to 256.\nPar is 3 characters.\n")
    expect run_command("judge '{name}' 'c - c / 3 * 3'").exit_code == 0
    expect run_command("judge '{name}' 'c % 3 + (r > 99)'").stdout
      .starts_with("Not yet. The smallest failing size is 128.\n")
  })
}

test "any other name isn't read as a file" with scenarios {
  with_tool(() => {
    for name in ["poland", "stripes"] { write_file(name, stripes_file()) }
    expect run_command("show poland").stdout.starts_with("The top half is white")
    expect run_command("show stripes").exit_code == 2
  })
}

test "a file that isn't a whole puzzle is refused by name" with scenarios {
  with_tool(() => {
    whole = stripes_file()
    for contents in [copy "r>=n/2\n".bytes, [], copy whole[..whole.size - 1], whole + ['\n']] {
      write_file("junk.puzzle", contents)
      for command in ["show junk.puzzle", "judge junk.puzzle 'r>=n/2'"] {
        expect run_command(command) == CommandResult {
          exit_code: 2,
          stderr: "paint: junk.puzzle: this isn't a puzzle, or it has been damaged\n",
        }
      }
    }
  })
}

test "a missing file is refused by name" with scenarios {
  with_tool(() => {
    expect_reply(
      each("show a.puzzle", "judge a.puzzle r"),
      2,
      stderr: "paint: a.puzzle: no such file or folder\n",
    )
  })
}

test "a color code in a file's name doesn't reach the terminal" with scenarios {
  with_tool(() => {
    if each(true, false) { write_file("\u{1b}[8m.puzzle", "junk") }
    reply = run_command("show '\u{1b}[8m.puzzle'")
    expect reply.exit_code == 2 and reply.stderr.contains("[8m.puzzle")
    expect not reply.stderr.contains("\u{1b}")
  })
}

test "a made puzzle is shown, hinted and accepted like the twelve" with scenarios {
  with_tool(() => {
    expect_reply(
      "make sweden.puzzle 'r == n/2 || c == n/3' --colors blue,yellow --says 'A yellow cross on blue: the middle row, and column n / 3.' --sizes odd",
      0,
      """
        A yellow cross on blue: the middle row, and column n / 3.

            0 1 2 3 4 5 6 7 8
          0 · · · ██· · · · ·
          1 · · · ██· · · · ·
          2 · · · ██· · · · ·
          3 · · · ██· · · · ·
          4 ██████████████████
          5 · · · ██· · · · ·
          6 · · · ██· · · · ·
          7 · · · ██· · · · ·
          8 · · · ██· · · · ·

            ·  0 blue   ██ 1 yellow

        Here n is 9, but your formula has to work at every odd size up to 256.
        Par is 14 characters.

        """,
    )

    expect_reply("judge sweden.puzzle 'r == n/2 || c == n/3 + 1'", 1, """
      Not yet. The smallest failing size is 3.
      It fails at 127 of the 128 sizes.

      At size 9, it gets 16 of 81 squares wrong:

          target              yours               difference
          0 1 2 3 4 5 6 7 8   0 1 2 3 4 5 6 7 8   0 1 2 3 4 5 6 7 8
        0 · · · ██· · · · ·   · · · · ██· · · ·   · · · ><><· · · ·
        1 · · · ██· · · · ·   · · · · ██· · · ·   · · · ><><· · · ·
        2 · · · ██· · · · ·   · · · · ██· · · ·   · · · ><><· · · ·
        3 · · · ██· · · · ·   · · · · ██· · · ·   · · · ><><· · · ·
        4 ██████████████████  ██████████████████  · · · · · · · · ·
        5 · · · ██· · · · ·   · · · · ██· · · ·   · · · ><><· · · ·
        6 · · · ██· · · · ·   · · · · ██· · · ·   · · · ><><· · · ·
        7 · · · ██· · · · ·   · · · · ██· · · ·   · · · ><><· · · ·
        8 · · · ██· · · · ·   · · · · ██· · · ·   · · · ><><· · · ·

          ·  0 blue   ██ 1 yellow   >< wrong

      The first is at r = 0, c = 3. It should be 1, but your formula gives 0.

      Hint: this comparison may be off by one.
          r == n/2 || c == n/3 + 1
                        ^^^^^^^^^^
      Try:
          r == n/2 || c == n/3
      Wrong squares would drop from 16 to 0 at size 9,
      and from 32,512 to 0 over all sizes.

      Length: 16 characters. Par is 14.

      """)

    expect run_command("make sweden.puzzle r%2 --colors white,black --says Stripes.")
      == CommandResult { exit_code: 2, stderr: "paint: sweden.puzzle: it already exists\n" }

    expect_reply("judge sweden.puzzle 'n%2 ? r*2+1==n || c==n/3 : 1/0'", 0, """
      Accepted! It matches at all 128 sizes.

          0 1 2 3 4 5 6 7 8
        0 · · · ██· · · · ·
        1 · · · ██· · · · ·
        2 · · · ██· · · · ·
        3 · · · ██· · · · ·
        4 ██████████████████
        5 · · · ██· · · · ·
        6 · · · ██· · · · ·
        7 · · · ██· · · · ·
        8 · · · ██· · · · ·

          ·  0 blue   ██ 1 yellow

      Length: 24 characters, 10 over par.

      """)
  })
}

test "a made puzzle is tested at its multiples, and its difference is cropped" with scenarios {
  with_tool(() => {
    expect_reply(
      "make stripes.puzzle 'c/(n/5)%3' --colors green,white,red --says 'Five upright stripes of equal width go green, white, red, green, white.' --sizes 5 --size 15",
      0,
      """
        Five upright stripes of equal width go green, white, red, green, white.

            0 1 2 3 4 5 6 7 8 9 0 1 2 3 4
          0 · · · ██████▒▒▒▒▒▒· · · ██████
          1 · · · ██████▒▒▒▒▒▒· · · ██████
          2 · · · ██████▒▒▒▒▒▒· · · ██████
          3 · · · ██████▒▒▒▒▒▒· · · ██████
          4 · · · ██████▒▒▒▒▒▒· · · ██████
          5 · · · ██████▒▒▒▒▒▒· · · ██████
          6 · · · ██████▒▒▒▒▒▒· · · ██████
          7 · · · ██████▒▒▒▒▒▒· · · ██████
          8 · · · ██████▒▒▒▒▒▒· · · ██████
          9 · · · ██████▒▒▒▒▒▒· · · ██████
         10 · · · ██████▒▒▒▒▒▒· · · ██████
         11 · · · ██████▒▒▒▒▒▒· · · ██████
         12 · · · ██████▒▒▒▒▒▒· · · ██████
         13 · · · ██████▒▒▒▒▒▒· · · ██████
         14 · · · ██████▒▒▒▒▒▒· · · ██████

            ·  0 green   ██ 1 white   ▒▒ 2 red

        Here n is 15, but your formula has to work at every multiple of 5 up to 256.
        Par is 9 characters.

        """,
    )

    expect_reply("judge stripes.puzzle '(c*5/n+r/250)%3'", 1, """
      Not yet. The smallest failing size is 255.
      It matches the picture at size 15, but fails at 1 of the 51 sizes.

      At size 255, it gets 1,275 of 65,025 squares wrong.
      Here are rows 243 to 254 and columns 0 to 11:

          target                    yours                     difference
          0 1 2 3 4 5 6 7 8 9 0 1   0 1 2 3 4 5 6 7 8 9 0 1   0 1 2 3 4 5 6 7 8 9 0 1
      243 · · · · · · · · · · · ·   · · · · · · · · · · · ·   · · · · · · · · · · · ·
      244 · · · · · · · · · · · ·   · · · · · · · · · · · ·   · · · · · · · · · · · ·
      245 · · · · · · · · · · · ·   · · · · · · · · · · · ·   · · · · · · · · · · · ·
      246 · · · · · · · · · · · ·   · · · · · · · · · · · ·   · · · · · · · · · · · ·
      247 · · · · · · · · · · · ·   · · · · · · · · · · · ·   · · · · · · · · · · · ·
      248 · · · · · · · · · · · ·   · · · · · · · · · · · ·   · · · · · · · · · · · ·
      249 · · · · · · · · · · · ·   · · · · · · · · · · · ·   · · · · · · · · · · · ·
      250 · · · · · · · · · · · ·   ████████████████████████  ><><><><><><><><><><><><
      251 · · · · · · · · · · · ·   ████████████████████████  ><><><><><><><><><><><><
      252 · · · · · · · · · · · ·   ████████████████████████  ><><><><><><><><><><><><
      253 · · · · · · · · · · · ·   ████████████████████████  ><><><><><><><><><><><><
      254 · · · · · · · · · · · ·   ████████████████████████  ><><><><><><><><><><><><

          ·  0 green   ██ 1 white   ▒▒ 2 red   >< wrong

      The first is at r = 250, c = 0. It should be 0, but your formula gives 1.

      Length: 15 characters. Par is 9.

      """)
  })
}

test "make prints what show does, and its own formula is right on par" with scenarios {
  with_tool(() => {
    (text, par) = each(("1", "1 character"), ("-r & 1", "4 characters"))
    has_terminal = each(false, true)
    reply = run_command(
      "make a.puzzle '{text}' --colors red,blue --says -x --sizes 16",
      has_terminal: has_terminal,
    )
    expect reply.exit_code == 0
      and reply == run_command("show a.puzzle", has_terminal: has_terminal)
    expect reply.stdout.starts_with("-x") and reply.stdout.contains("Par is {par}.")
    expect run_command("judge a.puzzle '{text}'").stdout.ends_with("{par}, right on par.\n")
  })
}

test "a bad square is named, and no file is made" with scenarios {
  (text, problem) = each(
    ("r/200+(c>=n/2)", "at size 201, r = 200, c = 100, the formula gives 2, which is not a color"),
    ("c/(n/2)", "at size 1, r = 0, c = 0, the formula divides by zero"),
    ("0<<c", "at size 33, r = 0, c = 32, the formula shifts by a count that isn't from 0 to 31"),
    ("-r", "at size 2, r = 1, c = 0, the formula gives -1, which is not a color"),
  )
  with_tool(() => {
    expect run_command(
      "make late.puzzle '{text}' --colors white,red --says 'The right half is red.'"
    ) == CommandResult { exit_code: 2, stderr: "paint: {problem}\n" }
    expect read_file_bytes("late.puzzle") is none
  })
}

test "a bad or missing argument is refused, and no file is made" with scenarios {
  arguments = each(
    "a.txt 0 --colors red,blue --says Hi",
    "a.puzzle '(0' --colors red,blue --says Hi",
    "a.puzzle --colors red,blue --says Hi",
    "a.puzzle 0 --says Hi",
    "a.puzzle 0 --colors red --says Hi",
    "a.puzzle 0 --colors red,blue",
    "a.puzzle 0 --colors red,blue --says ' '",
    "a.puzzle 0 --colors red,blue --says Hi --sizes 2",
    "a.puzzle 0 --colors red,blue --says Hi --size 0",
    "a.puzzle 0 --colors red,blue --says Hi --size 33",
    "a.puzzle 0 --colors red,blue --says Hi --size 8 --sizes odd",
    "a.puzzle 0 --colors red,blue --sizes 32 --says {"a".repeat(puzzle_file.max_bytes)}",
  )
  with_tool(() => {
    reply = run_command("make {arguments}")
    expect reply.exit_code == 2 and reply.stdout == "" and reply.stderr.starts_with("paint: ")
    expect read_file_bytes("a.puzzle") is none and read_file_bytes("a.txt") is none
  })
}

const make_stripes = "make a.puzzle c%2 --colors red,blue --says Stripes. --sizes 32"

test "a file that exists is left untouched, even on a full disk" with scenarios {
  with_tool(() => {
    write_file("a.puzzle", "mine")
    if each(false, true) { scenarios.set_disk_fault(:full, optional: true) }
    expect run_command(make_stripes).exit_code == 2 and read_file("a.puzzle") == "mine"
  })
}

test "if any change to the disk fails, make exits with 3 and leaves nothing or the whole puzzle"
    with scenarios {
  with_tool(() => {
    failing = each(0..10)
    scenarios.main_host().edit_disk((edit disk) => { disk.failing_changes = [failing] })
    reply = run_command(make_stripes)
    names = scenarios.main_host().edit_disk((edit disk) => disk.files.keys())
    if reply.exit_code == 0 {
      expect failing > 0 and run_command("show a.puzzle") == reply
    } else {
      expect reply.exit_code == 3 and reply.stdout == "" and reply.stderr.contains("a.puzzle")
      left = names.filter(name => name.contains("puzzle"))
      if left.is_empty() { return }
      expect left == ["a.puzzle"]
      expect run_command(make_stripes.replace("a.puzzle", "whole.puzzle")).exit_code == 0
      expect read_file_bytes("a.puzzle") == read_file_bytes("whole.puzzle")
    }
  })
}

test "a kill or a power cut leaves the whole file or none" with scenarios {
  with_tool(() => scenarios.check_all_or_nothing(make_stripes, reads: ["show a.puzzle"]))
}

test "of two makes of one file at once, only one succeeds" with scenarios {
  with_tool(
    () => scenarios.check_concurrent(
      make_stripes,
      "make a.puzzle r%2 --colors red,blue --says Rows. --sizes 32",
      reads: ["show a.puzzle"],
    )
  )
}

test "a puzzle that's saved at any moment of a failing make stays" with scenarios {
  set_time_limit(120s)
  with_tool(() => {
    operation = each(1..=16)
    scenarios.set_disk_fault(:full, optional: true)
    (_, meanwhile) = sim.pause_at_file_operation(
      operation,
      1m,
      () => run_command(make_stripes),
      _ => {
        scenarios.set_disk_fault(:ok)
        run_command(make_stripes)
      },
    )

    if operation == 16 { expect meanwhile is none }  // So no operation was left out.
    if meanwhile is some(reply) and reply.exit_code == 0 {
      expect run_command("show a.puzzle").stdout == reply.stdout
    }
  })
}

test "the help tells of make" with scenarios {
  with_tool(() => {
    expect run_command("--help").stdout.contains("make FILE FORMULA")
    expect run_command("make --help").stdout.contains("--sizes WHICH")
  })
}

test "a swapped answer is told so, in place of a nudge that leads nowhere" with scenarios {
  with_tool(() => {
    expect_reply("judge poland 'r<n/2'", 1, """
      Not yet. The smallest failing size is 2.
      It fails at 128 of the 128 sizes.

      At size 8, it gets 64 of 64 squares wrong:

          target            yours             difference
          0 1 2 3 4 5 6 7   0 1 2 3 4 5 6 7   0 1 2 3 4 5 6 7
        0 · · · · · · · ·   ████████████████  ><><><><><><><><
        1 · · · · · · · ·   ████████████████  ><><><><><><><><
        2 · · · · · · · ·   ████████████████  ><><><><><><><><
        3 · · · · · · · ·   ████████████████  ><><><><><><><><
        4 ████████████████  · · · · · · · ·   ><><><><><><><><
        5 ████████████████  · · · · · · · ·   ><><><><><><><><
        6 ████████████████  · · · · · · · ·   ><><><><><><><><
        7 ████████████████  · · · · · · · ·   ><><><><><><><><

          ·  0 white   ██ 1 red   >< wrong

      The first is at r = 0, c = 0. It should be 0, but your formula gives 1.

      Hint: your two colors may be swapped.
      Try:
          !(r<n/2)
      Wrong squares would drop from 64 to 0 at size 8,
      and from 2,829,056 to 0 over all sizes.

      Length: 5 characters. Par is 6.

      """)
  })
}

test "a swap that mends only some sizes says how many squares are left" with scenarios {
  with_tool(() => {
    expect_reply("judge poland 'r < 4 ? 1 : 0'", 1, """
      Not yet. The smallest failing size is 2.
      It fails at 128 of the 128 sizes.

      At size 8, it gets 64 of 64 squares wrong:

          target            yours             difference
          0 1 2 3 4 5 6 7   0 1 2 3 4 5 6 7   0 1 2 3 4 5 6 7
        0 · · · · · · · ·   ████████████████  ><><><><><><><><
        1 · · · · · · · ·   ████████████████  ><><><><><><><><
        2 · · · · · · · ·   ████████████████  ><><><><><><><><
        3 · · · · · · · ·   ████████████████  ><><><><><><><><
        4 ████████████████  · · · · · · · ·   ><><><><><><><><
        5 ████████████████  · · · · · · · ·   ><><><><><><><><
        6 ████████████████  · · · · · · · ·   ><><><><><><><><
        7 ████████████████  · · · · · · · ·   ><><><><><><><><

          ·  0 white   ██ 1 red   >< wrong

      The first is at r = 0, c = 0. It should be 0, but your formula gives 1.

      Hint: your two colors may be swapped.
      Try:
          !(r < 4 ? 1 : 0)
      Wrong squares would drop from 64 to 0 at size 8,
      and from 1,480,540 to 1,348,516 over all sizes.

      Length: 7 characters. Par is 6.

      """)
  })
}

test "a value that isn't a color isn't the other color" with scenarios {
  with_tool(() => {
    expect_reply("judge poland 'r<n/2?1:2'", 1, """
      Not yet. The smallest failing size is 2.
      It fails at 128 of the 128 sizes.

      At size 8, it gets 64 of 64 squares wrong:

          target            yours             difference
          0 1 2 3 4 5 6 7   0 1 2 3 4 5 6 7   0 1 2 3 4 5 6 7
        0 · · · · · · · ·   ████████████████  ><><><><><><><><
        1 · · · · · · · ·   ████████████████  ><><><><><><><><
        2 · · · · · · · ·   ████████████████  ><><><><><><><><
        3 · · · · · · · ·   ████████████████  ><><><><><><><><
        4 ████████████████  ????????????????  ><><><><><><><><
        5 ████████████████  ????????????????  ><><><><><><><><
        6 ████████████████  ????????????????  ><><><><><><><><
        7 ████████████████  ????????????????  ><><><><><><><><

          ·  0 white   ██ 1 red   >< wrong   ?? not a color

      The first is at r = 0, c = 0. It should be 0, but your formula gives 1.

      Hint: this comparison may be off by one.
          r<n/2?1:2
           ^^^^
      Try:
          r<=n/2?1:2
      Wrong squares would drop from 64 to 56 at size 8,
      and from 2,829,056 to 2,812,544 over all sizes.

      Length: 9 characters. Par is 6.

      """)
  })
}

test "a nudge that mends every size is kept for a swapped answer" with scenarios {
  with_tool(() => {
    expect_reply("judge checkers '(r+c)%2==0'", 1, """
      Not yet. The smallest failing size is 1.
      It fails at 256 of the 256 sizes.

      At size 8, it gets 64 of 64 squares wrong:

          target            yours             difference
          0 1 2 3 4 5 6 7   0 1 2 3 4 5 6 7   0 1 2 3 4 5 6 7
        0 · ██· ██· ██· ██  ██· ██· ██· ██·   ><><><><><><><><
        1 ██· ██· ██· ██·   · ██· ██· ██· ██  ><><><><><><><><
        2 · ██· ██· ██· ██  ██· ██· ██· ██·   ><><><><><><><><
        3 ██· ██· ██· ██·   · ██· ██· ██· ██  ><><><><><><><><
        4 · ██· ██· ██· ██  ██· ██· ██· ██·   ><><><><><><><><
        5 ██· ██· ██· ██·   · ██· ██· ██· ██  ><><><><><><><><
        6 · ██· ██· ██· ██  ██· ██· ██· ██·   ><><><><><><><><
        7 ██· ██· ██· ██·   · ██· ██· ██· ██  ><><><><><><><><

          ·  0 white   ██ 1 black   >< wrong

      The first is at r = 0, c = 0. It should be 0, but your formula gives 1.

      Hint: this comparison may be off by one.
          (r+c)%2==0
                 ^^^
      Try:
          (r+c)%2==1
      Wrong squares would drop from 64 to 0 at size 8,
      and from 5,625,216 to 0 over all sizes.

      Length: 10 characters. Par is 7.

      """)
  })
}

test "a puzzle with three colors isn't told of a swap" with scenarios {
  with_tool(() => {
    expect_reply("judge france 'c<n/3'", 1, """
      Not yet. The smallest failing size is 3.
      It fails at 85 of the 85 sizes.

      At size 9, it gets 81 of 81 squares wrong:

          target              yours               difference
          0 1 2 3 4 5 6 7 8   0 1 2 3 4 5 6 7 8   0 1 2 3 4 5 6 7 8
        0 · · · ██████▒▒▒▒▒▒  ██████· · · · · ·   ><><><><><><><><><
        1 · · · ██████▒▒▒▒▒▒  ██████· · · · · ·   ><><><><><><><><><
        2 · · · ██████▒▒▒▒▒▒  ██████· · · · · ·   ><><><><><><><><><
        3 · · · ██████▒▒▒▒▒▒  ██████· · · · · ·   ><><><><><><><><><
        4 · · · ██████▒▒▒▒▒▒  ██████· · · · · ·   ><><><><><><><><><
        5 · · · ██████▒▒▒▒▒▒  ██████· · · · · ·   ><><><><><><><><><
        6 · · · ██████▒▒▒▒▒▒  ██████· · · · · ·   ><><><><><><><><><
        7 · · · ██████▒▒▒▒▒▒  ██████· · · · · ·   ><><><><><><><><><
        8 · · · ██████▒▒▒▒▒▒  ██████· · · · · ·   ><><><><><><><><><

          ·  0 blue   ██ 1 white   ▒▒ 2 red   >< wrong

      The first is at r = 0, c = 0. It should be 0, but your formula gives 1.

      Hint: this comparison may be off by one.
          c<n/3
           ^^^^
      Try:
          c<=n/3
      Wrong squares would drop from 81 to 72 at size 9,
      and from 1,875,015 to 1,864,050 over all sizes.

      Length: 5 characters. Par is 5.

      """)
  })
}

test "a made puzzle is told of a swap, and the squares that are cropped count" with scenarios {
  with_tool(() => {
    expect_reply(
      "make lawn.puzzle r/2%2 --colors green,white --says 'Stripes two rows high, starting with green.' --size 16",
      0,
      """
        Stripes two rows high, starting with green.

            0 1 2 3 4 5 6 7 8 9 0 1 2 3 4 5
          0 · · · · · · · · · · · · · · · ·
          1 · · · · · · · · · · · · · · · ·
          2 ████████████████████████████████
          3 ████████████████████████████████
          4 · · · · · · · · · · · · · · · ·
          5 · · · · · · · · · · · · · · · ·
          6 ████████████████████████████████
          7 ████████████████████████████████
          8 · · · · · · · · · · · · · · · ·
          9 · · · · · · · · · · · · · · · ·
         10 ████████████████████████████████
         11 ████████████████████████████████
         12 · · · · · · · · · · · · · · · ·
         13 · · · · · · · · · · · · · · · ·
         14 ████████████████████████████████
         15 ████████████████████████████████

            ·  0 green   ██ 1 white

        Here n is 16, but your formula has to work at every size up to 256.
        Par is 5 characters.

        """,
    )

    expect_reply("judge lawn.puzzle 1-r/2%2", 1, """
      Not yet. The smallest failing size is 1.
      It fails at 256 of the 256 sizes.

      At size 16, it gets 256 of 256 squares wrong.
      Here are rows 0 to 11 and columns 0 to 11:

          target                    yours                     difference
          0 1 2 3 4 5 6 7 8 9 0 1   0 1 2 3 4 5 6 7 8 9 0 1   0 1 2 3 4 5 6 7 8 9 0 1
        0 · · · · · · · · · · · ·   ████████████████████████  ><><><><><><><><><><><><
        1 · · · · · · · · · · · ·   ████████████████████████  ><><><><><><><><><><><><
        2 ████████████████████████  · · · · · · · · · · · ·   ><><><><><><><><><><><><
        3 ████████████████████████  · · · · · · · · · · · ·   ><><><><><><><><><><><><
        4 · · · · · · · · · · · ·   ████████████████████████  ><><><><><><><><><><><><
        5 · · · · · · · · · · · ·   ████████████████████████  ><><><><><><><><><><><><
        6 ████████████████████████  · · · · · · · · · · · ·   ><><><><><><><><><><><><
        7 ████████████████████████  · · · · · · · · · · · ·   ><><><><><><><><><><><><
        8 · · · · · · · · · · · ·   ████████████████████████  ><><><><><><><><><><><><
        9 · · · · · · · · · · · ·   ████████████████████████  ><><><><><><><><><><><><
       10 ████████████████████████  · · · · · · · · · · · ·   ><><><><><><><><><><><><
       11 ████████████████████████  · · · · · · · · · · · ·   ><><><><><><><><><><><><

          ·  0 green   ██ 1 white   >< wrong

      The first is at r = 0, c = 0. It should be 0, but your formula gives 1.

      Hint: your two colors may be swapped.
      Try:
          !(1-r/2%2)
      Wrong squares would drop from 256 to 0 at size 16,
      and from 5,625,216 to 0 over all sizes.

      Length: 7 characters. Par is 5.

      """)

    expect_reply("judge lawn.puzzle '(r/2+1+r/15)%2'", 1, """
      Not yet. The smallest failing size is 1.
      It fails at 256 of the 256 sizes.

      At size 16, it gets 240 of 256 squares wrong.
      Here are rows 0 to 11 and columns 0 to 11:

          target                    yours                     difference
          0 1 2 3 4 5 6 7 8 9 0 1   0 1 2 3 4 5 6 7 8 9 0 1   0 1 2 3 4 5 6 7 8 9 0 1
        0 · · · · · · · · · · · ·   ████████████████████████  ><><><><><><><><><><><><
        1 · · · · · · · · · · · ·   ████████████████████████  ><><><><><><><><><><><><
        2 ████████████████████████  · · · · · · · · · · · ·   ><><><><><><><><><><><><
        3 ████████████████████████  · · · · · · · · · · · ·   ><><><><><><><><><><><><
        4 · · · · · · · · · · · ·   ████████████████████████  ><><><><><><><><><><><><
        5 · · · · · · · · · · · ·   ████████████████████████  ><><><><><><><><><><><><
        6 ████████████████████████  · · · · · · · · · · · ·   ><><><><><><><><><><><><
        7 ████████████████████████  · · · · · · · · · · · ·   ><><><><><><><><><><><><
        8 · · · · · · · · · · · ·   ████████████████████████  ><><><><><><><><><><><><
        9 · · · · · · · · · · · ·   ████████████████████████  ><><><><><><><><><><><><
       10 ████████████████████████  · · · · · · · · · · · ·   ><><><><><><><><><><><><
       11 ████████████████████████  · · · · · · · · · · · ·   ><><><><><><><><><><><><

          ·  0 green   ██ 1 white   >< wrong

      The first is at r = 0, c = 0. It should be 0, but your formula gives 1.

      Length: 14 characters. Par is 5.

      """)
  })
}

test "a swap that would leave more wrong squares in total isn't offered" with scenarios {
  with_tool(() => {
    reply = run_command("judge poland 'n-8 ? r*2/n : 1-r/4'")
    expect reply.exit_code == 1 and reply.stdout.contains("it gets 64 of 64 squares wrong")
    expect reply.stdout.ends_with("your formula gives 1.\n\nLength: 15 characters. Par is 6.\n")
  })
}

test "an answer that paints the shown picture isn't told to swap" with scenarios {
  with_tool(() => {
    expect_reply("judge diamond 'abs(r-5)+abs(c-5)<=5'", 1, """
      Not yet. The smallest failing size is 1.
      It matches the picture at size 11, but fails at 127 of the 128 sizes.

      At size 1, it gets 1 of 1 square wrong:

          target  yours  difference
          0       0      0
        0 ██      ·      ><

          ·  0 green   ██ 1 yellow   >< wrong

      The first is at r = 0, c = 0. It should be 1, but your formula gives 0.

      Length: 20 characters. Par is 26.

      """)
  })
}

test "it gets its off-by-one hint instead" with scenarios {
  with_tool(() => {
    expect_reply("judge checkers '(r+c+(n>8))%2'", 1, """
      Not yet. The smallest failing size is 9.
      It matches the picture at size 8, but fails at 248 of the 256 sizes.

      At size 9, it gets 81 of 81 squares wrong:

          target              yours               difference
          0 1 2 3 4 5 6 7 8   0 1 2 3 4 5 6 7 8   0 1 2 3 4 5 6 7 8
        0 · ██· ██· ██· ██·   ██· ██· ██· ██· ██  ><><><><><><><><><
        1 ██· ██· ██· ██· ██  · ██· ██· ██· ██·   ><><><><><><><><><
        2 · ██· ██· ██· ██·   ██· ██· ██· ██· ██  ><><><><><><><><><
        3 ██· ██· ██· ██· ██  · ██· ██· ██· ██·   ><><><><><><><><><
        4 · ██· ██· ██· ██·   ██· ██· ██· ██· ██  ><><><><><><><><><
        5 ██· ██· ██· ██· ██  · ██· ██· ██· ██·   ><><><><><><><><><
        6 · ██· ██· ██· ██·   ██· ██· ██· ██· ██  ><><><><><><><><><
        7 ██· ██· ██· ██· ██  · ██· ██· ██· ██·   ><><><><><><><><><
        8 · ██· ██· ██· ██·   ██· ██· ██· ██· ██  ><><><><><><><><><

          ·  0 white   ██ 1 black   >< wrong

      The first is at r = 0, c = 0. It should be 0, but your formula gives 1.

      Hint: this comparison may be off by one.
          (r+c+(n>8))%2
                 ^^
      Try:
          (r+c+(n>9))%2
      Wrong squares would drop from 81 to 0 at size 9,
      and from 5,625,012 to 5,624,931 over all sizes.

      Length: 13 characters. Par is 7.

      """)
  })
}

const make_dot = "make dot.puzzle 'r==n/2&&c==n/2' --colors white,red --says 'A red dot in the middle.' --sizes odd --size 5"

test "nor is it told to swap in a made puzzle" with scenarios {
  with_tool(() => {
    expect_reply(make_dot, 0, """
      A red dot in the middle.

          0 1 2 3 4
        0 · · · · ·
        1 · · · · ·
        2 · · ██· ·
        3 · · · · ·
        4 · · · · ·

          ·  0 white   ██ 1 red

      Here n is 5, but your formula has to work at every odd size up to 256.
      Par is 14 characters.

      """)

    expect_reply("judge dot.puzzle '!(r-n/2|c-n/2)^!!(n-5)'", 1, """
      Not yet. The smallest failing size is 1.
      It matches the picture at size 5, but fails at 127 of the 128 sizes.

      At size 1, it gets 1 of 1 square wrong:

          target  yours  difference
          0       0      0
        0 ██      ·      ><

          ·  0 white   ██ 1 red   >< wrong

      The first is at r = 0, c = 0. It should be 1, but your formula gives 0.

      Length: 22 characters. Par is 14.

      """)
  })
}

test "list gives each puzzle's par and what it practices" with scenarios {
  with_tool(() => {
    expect_reply("list", 0, """
      puzzle      par  practice
      poland        6  one comparison
      france        5  division
      checkers      7  remainders
      scotland     14  either of two conditions
      frame        26  the edges of the grid
      czechia      20  choosing with ? and :
      diamond      26  abs
      japan        42  squared distances
      tiles        10  masks and shifts
      sierpinski    6  a bit trick
      rings        28  min and max
      spiral       45  all of the above

      Start with: paint show poland

      """)
  })
}

test "show draws four colors, under a description of two lines" with scenarios {
  with_tool(() => {
    expect_reply("show tiles", 0, """
      Tiles of 2 by 2, from the top left. One row of tiles alternates white and blue,
      and the next red and yellow.

          0 1 2 3 4 5 6 7
        0 · · ████· · ████
        1 · · ████· · ████
        2 ▒▒▒▒░░░░▒▒▒▒░░░░
        3 ▒▒▒▒░░░░▒▒▒▒░░░░
        4 · · ████· · ████
        5 · · ████· · ████
        6 ▒▒▒▒░░░░▒▒▒▒░░░░
        7 ▒▒▒▒░░░░▒▒▒▒░░░░

          ·  0 white   ██ 1 blue   ▒▒ 2 red   ░░ 3 yellow

      Here n is 8, but your formula has to work at every size up to 256.
      Par is 10 characters.

      """)
  })
}

test "draw marks the values that aren't colors, and the errors" with scenarios {
  with_tool(() => {
    expect_reply("draw '(r ^ c) % 5 + 0 / (r + c - 8)' --size 5", 0, """
          0 1 2 3 4
        0 · ██▒▒░░??
        1 ██· ░░▒▒·
        2 ▒▒░░· ████
        3 ░░▒▒██· ▒▒
        4 ??· ██▒▒!!

          ·  0 white   ██ 1 blue   ▒▒ 2 red   ░░ 3 yellow   ?? not a color   !! error

      """)
  })
}

test "draw lines up numbers that wrap, are negative or have an error" with scenarios {
  with_tool(() => {
    expect_reply("draw 'r ? 2147483646 + c : -7 / (c - 1) % 4' --size 4 --numbers", 0, """
                3           !          -3          -3
       2147483646  2147483647 -2147483648 -2147483647
       2147483646  2147483647 -2147483648 -2147483647
       2147483646  2147483647 -2147483648 -2147483647

      """)
  })
}

test "a chain of comparisons is refused as an answer" with scenarios {
  with_tool(() => {
    expect_reply("judge frame '0 < r < n - 1'", 2, stderr: """
      paint: comparisons don't chain: join them with && or add parentheses
          0 < r < n - 1
                ^

      """)
  })
}

test "an error in an unchosen branch doesn't fail an answer that's under par" with scenarios {
  with_tool(() => {
    expect_reply("judge frame 'n < 2 || !(r % (n-1) && c % (n-1))'", 0, """
      Accepted! It matches at all 256 sizes.

          0 1 2 3 4 5 6 7
        0 ████████████████
        1 ██· · · · · · ██
        2 ██· · · · · · ██
        3 ██· · · · · · ██
        4 ██· · · · · · ██
        5 ██· · · · · · ██
        6 ██· · · · · · ██
        7 ████████████████

          ·  0 white   ██ 1 green

      Length: 24 characters, 2 under par!

      """)
  })
}

test "an error that first comes at a hidden size is drawn there" with scenarios {
  with_tool(() => {
    expect_reply("judge checkers '(r + c) % 2 + 0 / (r + c - 40)'", 1, """
      Not yet. The smallest failing size is 21.
      It matches the picture at size 8, but fails at 236 of the 256 sizes.

      At size 21, it gets 1 of 441 squares wrong.
      Here are rows 9 to 20 and columns 9 to 20:

          target                    yours                     difference
          9 0 1 2 3 4 5 6 7 8 9 0   9 0 1 2 3 4 5 6 7 8 9 0   9 0 1 2 3 4 5 6 7 8 9 0
        9 · ██· ██· ██· ██· ██· ██  · ██· ██· ██· ██· ██· ██  · · · · · · · · · · · ·
       10 ██· ██· ██· ██· ██· ██·   ██· ██· ██· ██· ██· ██·   · · · · · · · · · · · ·
       11 · ██· ██· ██· ██· ██· ██  · ██· ██· ██· ██· ██· ██  · · · · · · · · · · · ·
       12 ██· ██· ██· ██· ██· ██·   ██· ██· ██· ██· ██· ██·   · · · · · · · · · · · ·
       13 · ██· ██· ██· ██· ██· ██  · ██· ██· ██· ██· ██· ██  · · · · · · · · · · · ·
       14 ██· ██· ██· ██· ██· ██·   ██· ██· ██· ██· ██· ██·   · · · · · · · · · · · ·
       15 · ██· ██· ██· ██· ██· ██  · ██· ██· ██· ██· ██· ██  · · · · · · · · · · · ·
       16 ██· ██· ██· ██· ██· ██·   ██· ██· ██· ██· ██· ██·   · · · · · · · · · · · ·
       17 · ██· ██· ██· ██· ██· ██  · ██· ██· ██· ██· ██· ██  · · · · · · · · · · · ·
       18 ██· ██· ██· ██· ██· ██·   ██· ██· ██· ██· ██· ██·   · · · · · · · · · · · ·
       19 · ██· ██· ██· ██· ██· ██  · ██· ██· ██· ██· ██· ██  · · · · · · · · · · · ·
       20 ██· ██· ██· ██· ██· ██·   ██· ██· ██· ██· ██· ██!!  · · · · · · · · · · · !!

          ·  0 white   ██ 1 black   !! error

      The first is at r = 20, c = 20. It should be 0, but your formula divides by zero.

      Length: 18 characters. Par is 7.

      """)
  })
}

test "a swapped answer gets its off-by-one hint if a swap would raise the total" with scenarios {
  with_tool(() => {
    expect_reply("judge poland 'n-8 ? r>=n/2 : r<4'", 1, """
      Not yet. The smallest failing size is 8.
      It fails at 1 of the 128 sizes.

      At size 8, it gets 64 of 64 squares wrong:

          target            yours             difference
          0 1 2 3 4 5 6 7   0 1 2 3 4 5 6 7   0 1 2 3 4 5 6 7
        0 · · · · · · · ·   ████████████████  ><><><><><><><><
        1 · · · · · · · ·   ████████████████  ><><><><><><><><
        2 · · · · · · · ·   ████████████████  ><><><><><><><><
        3 · · · · · · · ·   ████████████████  ><><><><><><><><
        4 ████████████████  · · · · · · · ·   ><><><><><><><><
        5 ████████████████  · · · · · · · ·   ><><><><><><><><
        6 ████████████████  · · · · · · · ·   ><><><><><><><><
        7 ████████████████  · · · · · · · ·   ><><><><><><><><

          ·  0 white   ██ 1 red   >< wrong

      The first is at r = 0, c = 0. It should be 0, but your formula gives 1.

      Hint: this comparison may be off by one.
          n-8 ? r>=n/2 : r<4
                          ^^
      Try:
          n-8 ? r>=n/2 : r<=4
      Wrong squares would drop from 64 to 56 at size 8,
      and from 64 to 56 over all sizes.

      Length: 14 characters. Par is 6.

      """)
  })
}
