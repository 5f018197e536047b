// `make`, and playing the puzzle that it makes.
import sim
import server/scenarios { CommandResult, read_file, read_file_bytes, run_command, write_file }
import /src/main { expect_reply, with_tool }
import /src/puzzle_file

test "a made puzzle is shown, hinted and accepted like the twelve" with scenarios {
  with_tool(() => {
    expect_reply(
      "make sweden.puzzle 'r == n/2 || c == n/3' --colors blue,yellow --says 'A yellow cross on blue: the middle row, and column n / 3.' --sizes odd",
      0,
      """
        A yellow cross on blue: the middle row, and column n / 3.

            0 1 2 3 4 5 6 7 8
          0 · · · ██· · · · ·
          1 · · · ██· · · · ·
          2 · · · ██· · · · ·
          3 · · · ██· · · · ·
          4 ██████████████████
          5 · · · ██· · · · ·
          6 · · · ██· · · · ·
          7 · · · ██· · · · ·
          8 · · · ██· · · · ·

            ·  0 blue   ██ 1 yellow

        Here n is 9, but your formula has to work at every odd size up to 256.
        Par is 14 characters.

        """,
    )

    expect_reply("judge sweden.puzzle 'r == n/2 || c == n/3 + 1'", 1, """
      Not yet. The smallest failing size is 3.
      It fails at 127 of the 128 sizes.

      At size 9, it gets 16 of 81 squares wrong:

          target              yours               difference
          0 1 2 3 4 5 6 7 8   0 1 2 3 4 5 6 7 8   0 1 2 3 4 5 6 7 8
        0 · · · ██· · · · ·   · · · · ██· · · ·   · · · ><><· · · ·
        1 · · · ██· · · · ·   · · · · ██· · · ·   · · · ><><· · · ·
        2 · · · ██· · · · ·   · · · · ██· · · ·   · · · ><><· · · ·
        3 · · · ██· · · · ·   · · · · ██· · · ·   · · · ><><· · · ·
        4 ██████████████████  ██████████████████  · · · · · · · · ·
        5 · · · ██· · · · ·   · · · · ██· · · ·   · · · ><><· · · ·
        6 · · · ██· · · · ·   · · · · ██· · · ·   · · · ><><· · · ·
        7 · · · ██· · · · ·   · · · · ██· · · ·   · · · ><><· · · ·
        8 · · · ██· · · · ·   · · · · ██· · · ·   · · · ><><· · · ·

          ·  0 blue   ██ 1 yellow   >< wrong

      The first is at r = 0, c = 3. It should be 1, but your formula gives 0.

      Hint: this comparison may be off by one.
          r == n/2 || c == n/3 + 1
                        ^^^^^^^^^^
      Try:
          r == n/2 || c == n/3
      Wrong squares would drop from 16 to 0 at size 9,
      and from 32,512 to 0 over all sizes.

      Length: 16 characters. Par is 14.

      """)

    expect run_command("make sweden.puzzle r%2 --colors white,black --says Stripes.")
      == CommandResult { exit_code: 2, stderr: "paint: sweden.puzzle: it already exists\n" }

    expect_reply("judge sweden.puzzle 'n%2 ? r*2+1==n || c==n/3 : 1/0'", 0, """
      Accepted! It matches at all 128 sizes.

          0 1 2 3 4 5 6 7 8
        0 · · · ██· · · · ·
        1 · · · ██· · · · ·
        2 · · · ██· · · · ·
        3 · · · ██· · · · ·
        4 ██████████████████
        5 · · · ██· · · · ·
        6 · · · ██· · · · ·
        7 · · · ██· · · · ·
        8 · · · ██· · · · ·

          ·  0 blue   ██ 1 yellow

      Length: 24 characters, 10 over par.

      """)
  })
}

test "a made puzzle is tested at its multiples, and its difference is cropped" with scenarios {
  with_tool(() => {
    expect_reply(
      "make stripes.puzzle 'c/(n/5)%3' --colors green,white,red --says 'Five upright stripes of equal width go green, white, red, green, white.' --sizes 5 --size 15",
      0,
      """
        Five upright stripes of equal width go green, white, red, green, white.

            0 1 2 3 4 5 6 7 8 9 0 1 2 3 4
          0 · · · ██████▒▒▒▒▒▒· · · ██████
          1 · · · ██████▒▒▒▒▒▒· · · ██████
          2 · · · ██████▒▒▒▒▒▒· · · ██████
          3 · · · ██████▒▒▒▒▒▒· · · ██████
          4 · · · ██████▒▒▒▒▒▒· · · ██████
          5 · · · ██████▒▒▒▒▒▒· · · ██████
          6 · · · ██████▒▒▒▒▒▒· · · ██████
          7 · · · ██████▒▒▒▒▒▒· · · ██████
          8 · · · ██████▒▒▒▒▒▒· · · ██████
          9 · · · ██████▒▒▒▒▒▒· · · ██████
         10 · · · ██████▒▒▒▒▒▒· · · ██████
         11 · · · ██████▒▒▒▒▒▒· · · ██████
         12 · · · ██████▒▒▒▒▒▒· · · ██████
         13 · · · ██████▒▒▒▒▒▒· · · ██████
         14 · · · ██████▒▒▒▒▒▒· · · ██████

            ·  0 green   ██ 1 white   ▒▒ 2 red

        Here n is 15, but your formula has to work at every multiple of 5 up to 256.
        Par is 9 characters.

        """,
    )

    expect_reply("judge stripes.puzzle '(c*5/n+r/250)%3'", 1, """
      Not yet. The smallest failing size is 255.
      It matches the picture at size 15, but fails at 1 of the 51 sizes.

      At size 255, it gets 1,275 of 65,025 squares wrong.
      Here are rows 243 to 254 and columns 0 to 11:

          target                    yours                     difference
          0 1 2 3 4 5 6 7 8 9 0 1   0 1 2 3 4 5 6 7 8 9 0 1   0 1 2 3 4 5 6 7 8 9 0 1
      243 · · · · · · · · · · · ·   · · · · · · · · · · · ·   · · · · · · · · · · · ·
      244 · · · · · · · · · · · ·   · · · · · · · · · · · ·   · · · · · · · · · · · ·
      245 · · · · · · · · · · · ·   · · · · · · · · · · · ·   · · · · · · · · · · · ·
      246 · · · · · · · · · · · ·   · · · · · · · · · · · ·   · · · · · · · · · · · ·
      247 · · · · · · · · · · · ·   · · · · · · · · · · · ·   · · · · · · · · · · · ·
      248 · · · · · · · · · · · ·   · · · · · · · · · · · ·   · · · · · · · · · · · ·
      249 · · · · · · · · · · · ·   · · · · · · · · · · · ·   · · · · · · · · · · · ·
      250 · · · · · · · · · · · ·   ████████████████████████  ><><><><><><><><><><><><
      251 · · · · · · · · · · · ·   ████████████████████████  ><><><><><><><><><><><><
      252 · · · · · · · · · · · ·   ████████████████████████  ><><><><><><><><><><><><
      253 · · · · · · · · · · · ·   ████████████████████████  ><><><><><><><><><><><><
      254 · · · · · · · · · · · ·   ████████████████████████  ><><><><><><><><><><><><

          ·  0 green   ██ 1 white   ▒▒ 2 red   >< wrong

      The first is at r = 250, c = 0. It should be 0, but your formula gives 1.

      Length: 15 characters. Par is 9.

      """)
  })
}

test "make prints what show does, and its own formula is right on par" with scenarios {
  with_tool(() => {
    (text, par) = each(("1", "1 character"), ("-r & 1", "4 characters"))
    has_terminal = each(false, true)
    reply = run_command(
      "make a.puzzle '{text}' --colors red,blue --says -x --sizes 16",
      has_terminal: has_terminal,
    )
    expect reply.exit_code == 0
      and reply == run_command("show a.puzzle", has_terminal: has_terminal)
    expect reply.stdout.starts_with("-x") and reply.stdout.contains("Par is {par}.")
    expect run_command("judge a.puzzle '{text}'").stdout.ends_with("{par}, right on par.\n")
  })
}

test "make names a bad square, and makes no file" with scenarios {
  (text, problem) = each(
    ("r/200+(c>=n/2)", "at size 201, r = 200, c = 100, the formula gives 2, which is not a color"),
    ("c/(n/2)", "at size 1, r = 0, c = 0, the formula divides by zero"),
    ("0<<c", "at size 33, r = 0, c = 32, the formula shifts by a count that isn't from 0 to 31"),
    ("-r", "at size 2, r = 1, c = 0, the formula gives -1, which is not a color"),
  )
  with_tool(() => {
    expect run_command(
      "make late.puzzle '{text}' --colors white,red --says 'The right half is red.'"
    ) == CommandResult { exit_code: 2, stderr: "paint: {problem}\n" }
    expect read_file_bytes("late.puzzle") is none
  })
}

test "make refuses a bad or missing argument, and makes no file" with scenarios {
  arguments = each(
    "a.txt 0 --colors red,blue --says Hi",
    "a.puzzle '(0' --colors red,blue --says Hi",
    "a.puzzle --colors red,blue --says Hi",
    "a.puzzle 0 --says Hi",
    "a.puzzle 0 --colors red --says Hi",
    "a.puzzle 0 --colors red,blue",
    "a.puzzle 0 --colors red,blue --says ' '",
    "a.puzzle 0 --colors red,blue --says Hi --sizes 2",
    "a.puzzle 0 --colors red,blue --says Hi --size 0",
    "a.puzzle 0 --colors red,blue --says Hi --size 33",
    "a.puzzle 0 --colors red,blue --says Hi --size 8 --sizes odd",
    "a.puzzle 0 --colors red,blue --sizes 32 --says {"a".repeat(puzzle_file.max_bytes)}",
  )
  with_tool(() => {
    reply = run_command("make {arguments}")
    expect reply.exit_code == 2 and reply.stdout == "" and reply.stderr.starts_with("paint: ")
    expect read_file_bytes("a.puzzle") is none and read_file_bytes("a.txt") is none
  })
}

const make_stripes = "make a.puzzle c%2 --colors red,blue --says Stripes. --sizes 32"

test "make leaves a file that exists untouched, even on a full disk" with scenarios {
  with_tool(() => {
    write_file("a.puzzle", "mine")
    if each(false, true) { scenarios.set_disk_fault(:full, optional: true) }
    expect run_command(make_stripes).exit_code == 2 and read_file("a.puzzle") == "mine"
  })
}

test "if any change to the disk fails, make exits with 3 and leaves nothing or the whole puzzle"
    with scenarios {
  with_tool(() => {
    failing = each(0..10)
    scenarios.main_host().edit_disk((edit disk) => { disk.failing_changes = [failing] })
    reply = run_command(make_stripes)
    names = scenarios.main_host().edit_disk((edit disk) => disk.files.keys())
    if reply.exit_code == 0 {
      expect failing > 0 and run_command("show a.puzzle") == reply
    } else {
      expect reply.exit_code == 3 and reply.stdout == "" and reply.stderr.contains("a.puzzle")
      left = names.filter(name => name.contains("puzzle"))
      if left.is_empty() { return }
      expect left == ["a.puzzle"]
      expect run_command(make_stripes.replace("a.puzzle", "whole.puzzle")).exit_code == 0
      expect read_file_bytes("a.puzzle") == read_file_bytes("whole.puzzle")
    }
  })
}

test "a kill or a power cut during make leaves the whole file or none" with scenarios {
  with_tool(() => scenarios.check_all_or_nothing(make_stripes, reads: ["show a.puzzle"]))
}

test "of two makes of one file at once, only one succeeds" with scenarios {
  with_tool(
    () => scenarios.check_concurrent(
      make_stripes,
      "make a.puzzle r%2 --colors red,blue --says Rows. --sizes 32",
      reads: ["show a.puzzle"],
    )
  )
}

test "a puzzle that's saved at any moment of a failing make stays" with scenarios {
  set_time_limit(120s)
  with_tool(() => {
    operation = each(1..=16)
    scenarios.set_disk_fault(:full, optional: true)
    (_, meanwhile) = sim.pause_at_file_operation(
      operation,
      1m,
      () => run_command(make_stripes),
      _ => {
        scenarios.set_disk_fault(:ok)
        run_command(make_stripes)
      },
    )

    if operation == 16 { expect meanwhile is none }  // So no operation was left out.
    if meanwhile is some(reply) and reply.exit_code == 0 {
      expect run_command("show a.puzzle").stdout == reply.stdout
    }
  })
}
