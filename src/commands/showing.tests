// `list`, `language` and `show`, and naming a puzzle or its file.
import server/scenarios { CommandResult, run_command, write_file }
import /src/built_in { BuiltIn }
import /src/designs { design }
import /src/formula
import /src/main { expect_reply, with_tool }
import /src/maker
import /src/puzzle_file

test "list names every puzzle" with scenarios {
  with_tool(() => {
    lines = run_command("list").stdout.lines().map(line => Text(line))
    expect lines[1] == "poland        6  one comparison"
    expect BuiltIn.all.all(puzzle => lines.any(line => line.starts_with("{puzzle.name} ")))
  })
}

test "list gives each puzzle's par and what it practices" with scenarios {
  with_tool(() => {
    expect_reply("list", 0, """
      puzzle      par  practice
      poland        6  one comparison
      france        5  division
      checkers      7  remainders
      scotland     14  either of two conditions
      frame        26  the edges of the grid
      czechia      20  choosing with ? and :
      diamond      26  abs
      japan        42  squared distances
      tiles        10  masks and shifts
      sierpinski    6  a bit trick
      rings        28  min and max
      spiral       45  all of the above

      Start with: paint show poland

      """)
  })
}

test "language mentions every operator" with scenarios {
  with_tool(() => {
    text = run_command("language").stdout
    expect formula.Binary.all.all(operator => text.contains(" {operator.symbol}"))
  })
}

test "show draws the target, and says which sizes are hidden" with scenarios {
  with_tool(() => {
    expect_reply("show poland", 0, """
      The top half is white, and the bottom half is red.

          0 1 2 3 4 5 6 7
        0 · · · · · · · ·
        1 · · · · · · · ·
        2 · · · · · · · ·
        3 · · · · · · · ·
        4 ████████████████
        5 ████████████████
        6 ████████████████
        7 ████████████████

          ·  0 white   ██ 1 red

      Here n is 8, but your formula has to work at every even size up to 256.
      Par is 6 characters.

      """)
  })
}

test "show draws four colors, under a description of two lines" with scenarios {
  with_tool(() => {
    expect_reply("show tiles", 0, """
      Tiles of 2 by 2, from the top left. One row of tiles alternates white and blue,
      and the next red and yellow.

          0 1 2 3 4 5 6 7
        0 · · ████· · ████
        1 · · ████· · ████
        2 ▒▒▒▒░░░░▒▒▒▒░░░░
        3 ▒▒▒▒░░░░▒▒▒▒░░░░
        4 · · ████· · ████
        5 · · ████· · ████
        6 ▒▒▒▒░░░░▒▒▒▒░░░░
        7 ▒▒▒▒░░░░▒▒▒▒░░░░

          ·  0 white   ██ 1 blue   ▒▒ 2 red   ░░ 3 yellow

      Here n is 8, but your formula has to work at every size up to 256.
      Par is 10 characters.

      """)
  })
}

test "an unknown puzzle is refused, with the names of the others" with scenarios {
  with_tool(() => {
    reply = run_command("show peru")
    expect reply.exit_code == 2 and reply.stderr.contains("poland")
  })
}

fn stripes_file() -> List<u8> {
  puzzle_file.encode(maker.make(formula.parse("c % 3"), design(3, :multiples(32))))
}

test "a file is shown and judged under any name that ends in .puzzle" with scenarios {
  with_tool(() => {
    name = each("stripes.puzzle", "poland.puzzle", ".puzzle", "é é.puzzle")
    write_file(name, stripes_file())
    expect run_command("show '{name}'").stdout
      .ends_with("multiple of 32 up to 256.\nPar is 3 characters.\n")
    expect run_command("judge '{name}' 'c - c / 3 * 3'").exit_code == 0
    expect run_command("judge '{name}' 'c % 3 + (r > 99)'").stdout
      .starts_with("Not yet. The smallest failing size is 128.\n")
  })
}

test "a name that doesn't end in .puzzle isn't read as a file" with scenarios {
  with_tool(() => {
    for name in ["poland", "stripes"] { write_file(name, stripes_file()) }
    expect run_command("show poland").stdout.starts_with("The top half is white")
    expect run_command("show stripes").exit_code == 2
  })
}

test "a file that isn't a whole puzzle is refused by name" with scenarios {
  with_tool(() => {
    whole = stripes_file()
    for contents in [copy "r>=n/2\n".bytes, [], copy whole[..whole.size - 1], whole + ['\n']] {
      write_file("junk.puzzle", contents)
      for command in ["show junk.puzzle", "judge junk.puzzle 'r>=n/2'"] {
        expect run_command(command) == CommandResult {
          exit_code: 2,
          stderr: "paint: junk.puzzle: this isn't a puzzle, or it has been damaged\n",
        }
      }
    }
  })
}

test "a missing file is refused by name" with scenarios {
  with_tool(() => {
    expect_reply(
      each("show a.puzzle", "judge a.puzzle r"),
      2,
      stderr: "paint: a.puzzle: no such file or folder\n",
    )
  })
}

test "a color code in a file's name doesn't reach the terminal" with scenarios {
  with_tool(() => {
    if each(true, false) { write_file("\u{1b}[8m.puzzle", "junk") }
    reply = run_command("show '\u{1b}[8m.puzzle'")
    expect reply.exit_code == 2 and reply.stderr.contains("[8m.puzzle")
    expect not reply.stderr.contains("\u{1b}")
  })
}
