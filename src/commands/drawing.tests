// `draw`, and how a formula that can't be read is quoted.
import server/scenarios { run_command }
import /src/main { expect_reply, with_tool }

test "draw shows colors, other values and errors" with scenarios {
  with_tool(() => {
    expect_reply("draw '4 / r - c' --size 3", 0, """
          0 1 2
        0 !!!!!!
        1 ??░░▒▒
        2 ▒▒██·

          ·  0 white   ██ 1 blue   ▒▒ 2 red   ░░ 3 yellow   ?? not a color   !! error

      """)
  })
}

test "draw marks the values that aren't colors, and the errors" with scenarios {
  with_tool(() => {
    expect_reply("draw '(r ^ c) % 5 + 0 / (r + c - 8)' --size 5", 0, """
          0 1 2 3 4
        0 · ██▒▒░░??
        1 ██· ░░▒▒·
        2 ▒▒░░· ████
        3 ░░▒▒██· ▒▒
        4 ??· ██▒▒!!

          ·  0 white   ██ 1 blue   ▒▒ 2 red   ░░ 3 yellow   ?? not a color   !! error

      """)
  })
}

test "draw lines up numbers that wrap, are negative or have an error" with scenarios {
  with_tool(() => {
    expect_reply("draw 'r ? 2147483646 + c : -7 / (c - 1) % 4' --size 4 --numbers", 0, """
                3           !          -3          -3
       2147483646  2147483647 -2147483648 -2147483647
       2147483646  2147483647 -2147483648 -2147483647
       2147483646  2147483647 -2147483648 -2147483647

      """)
  })
}

test "draw takes a formula that starts with a dash" with scenarios {
  with_tool(() => {
    expect_reply("draw -n*r --size 2 --numbers", 0, " 0  0\n-2 -2\n")
  })
}

test "draw only takes a size from 1 to 256" with scenarios {
  with_tool(() => {
    expect run_command("draw r --size {each(0, 257)}").exit_code == 2
  })
}

test "a syntax error is pointed at" with scenarios {
  with_tool(() => {
    expect_reply("draw 'r\n= é'", 2, stderr: "paint: compare with ==\n    r = é\n      ^\n")
    expect_reply("draw (r", 2, stderr: "paint: expected a )\n    (r\n      ^\n")
  })
}

test "a color code in a formula doesn't reach the terminal" with scenarios {
  with_tool(() => {
    expect_reply(
      "draw 'r\u{1b}[8m'",
      2,
      stderr: "paint: expected an operator\n    r\u{fffd}[8m\n     ^\n",
    )
  })
}

test "a space that's refused isn't quoted as one that's allowed" with scenarios {
  with_tool(() => {
    expect_reply(
      "draw 'r\u{a0}+ c'",
      2,
      stderr: "paint: expected an operator\n    r\u{fffd}+ c\n     ^\n",
    )
  })
}

test "only the part of a long formula that's near the error is quoted" with scenarios {
  with_tool(() => {
    expect_reply("draw {"1+".repeat(40)}x{"+2".repeat(40)}", 2, stderr: """
      paint: the only names are r, c, n, abs, min and max
          ...1+1+1+1+1+1+1+1+1+1+1+1+1+1+1+x+2+2+2+2+2+2+2+2+2+2+2+2+2+2+2...
                                           ^

      """)
  })
}
