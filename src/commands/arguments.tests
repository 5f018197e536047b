// Help, and how `judge` reads its arguments.
import server/scenarios { run_command }
import /src/main { expect_reply, make_dot, with_tool }

test "the help tells of make" with scenarios {
  with_tool(() => {
    expect run_command("--help").stdout.contains("make FILE FORMULA")
    expect run_command("make --help").stdout.contains("--sizes WHICH")
  })
}

test "-h and --help ask for help before judge's puzzle, and anywhere in another command"
    with scenarios {
  with_tool(() => {
    (command, before, after) = each(
      ("judge", "", ""),
      ("judge", "", "poland r"),
      ("show", "poland", ""),
      ("draw", "", ""),
      ("draw", "r", ""),
      ("make", "a.puzzle", ""),
    )
    reply = run_command("{command} {before} {each("-h", "--help")} {after}")
    expect reply.exit_code == 0 and reply.stdout.starts_with("usage: paint {command} ")
  })
}

test "-h and --help are refused as answers" with scenarios {
  with_tool(() => {
    expect run_command(make_dot).exit_code == 0
    (puzzle, answer) = (each("poland", "dot.puzzle"), each("-h", "--help"))
    reply = run_command("judge {puzzle} {answer}")
    expect reply.exit_code == 2 and reply.stdout == "" and reply.stderr.contains("names")
    expect reply == run_command("judge {puzzle} -- {answer}")
  })
}

test "-h and --help are refused after an answer" with scenarios {
  with_tool(() => {
    expect_reply(
      "judge poland '{each("r<4", "r>=n/2")}' {each("-h", "--help")}",
      2,
      stderr: "paint: too many arguments for PUZZLE FORMULA: expected 2 (see --help)\n",
    )
  })
}

test "a misplaced -h is refused in the words that cli has for any extra argument" with scenarios {
  with_tool(() => {
    arguments = each("poland r -h", "poland -h r", "-hh r")
    expect run_command("judge {arguments}") == run_command("judge poland r r")
  })
}

test "whatever follows judge's puzzle, only a right answer by itself exits with 0" with scenarios {
  set_time_limit(120s)
  right = "-r*-2/n"
  choices = [right, "r", "--", "-h", "--help", "help", "-hh", "--help=1", "--version", "''"]
  var words = List<Str>()
  for _ in 0..each(0..=3) { words.push(choices[each(0..choices.size)]) }
  with_tool(() => {
    reply = run_command("judge poland {words.join(" ")}")
    expect (reply.exit_code == 0)
      == (words == [right] or words == ["--", right] or words == [right, "--"])
    expect (reply.exit_code == 2) == reply.stdout.is_empty()
  })
}

test "judge's shortcut reads a command line as cli would" with scenarios {
  with_tool(() => {
    arguments = each("poland r/4", "poland ''", "poland '+r'", "poland help", "peru r", "poland -r")
    expect run_command("judge {arguments}") == run_command("judge -- {arguments}")
  })
}

test "an answer may start with a minus sign" with scenarios {
  with_tool(() => {
    expect_reply("judge poland -r*-2/n", 0, """
      Accepted! It matches at all 128 sizes.

          0 1 2 3 4 5 6 7
        0 · · · · · · · ·
        1 · · · · · · · ·
        2 · · · · · · · ·
        3 · · · · · · · ·
        4 ████████████████
        5 ████████████████
        6 ████████████████
        7 ████████████████

          ·  0 white   ██ 1 red

      Length: 7 characters, 1 over par.

      """)
  })
}
