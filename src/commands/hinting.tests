// The two hints, and which of them an answer gets.
import server/scenarios { run_command }
import /src/main { expect_reply, make_dot, with_tool }

test "a hint points at a comparison, and typing it in works" with scenarios {
  with_tool(() => {
    reply = run_command("judge poland 'r > n / 2'")
    expect reply.exit_code == 1
    expect reply.stdout.ends_with("""
      Hint: this comparison may be off by one.
          r > n / 2
            ^^^^^^^
      Try:
          r >= n / 2
      Wrong squares would drop from 8 to 0 at size 8,
      and from 16,512 to 0 over all sizes.

      Length: 5 characters. Par is 6.

      """)
    expect run_command("judge poland 'r >= n / 2'").exit_code == 0
  })
}

test "a swapped answer is told so, in place of a nudge that leads nowhere" with scenarios {
  with_tool(() => {
    expect_reply("judge poland 'r<n/2'", 1, """
      Not yet. The smallest failing size is 2.
      It fails at 128 of the 128 sizes.

      At size 8, it gets 64 of 64 squares wrong:

          target            yours             difference
          0 1 2 3 4 5 6 7   0 1 2 3 4 5 6 7   0 1 2 3 4 5 6 7
        0 · · · · · · · ·   ████████████████  ><><><><><><><><
        1 · · · · · · · ·   ████████████████  ><><><><><><><><
        2 · · · · · · · ·   ████████████████  ><><><><><><><><
        3 · · · · · · · ·   ████████████████  ><><><><><><><><
        4 ████████████████  · · · · · · · ·   ><><><><><><><><
        5 ████████████████  · · · · · · · ·   ><><><><><><><><
        6 ████████████████  · · · · · · · ·   ><><><><><><><><
        7 ████████████████  · · · · · · · ·   ><><><><><><><><

          ·  0 white   ██ 1 red   >< wrong

      The first is at r = 0, c = 0. It should be 0, but your formula gives 1.

      Hint: your two colors may be swapped.
      Try:
          !(r<n/2)
      Wrong squares would drop from 64 to 0 at size 8,
      and from 2,829,056 to 0 over all sizes.

      Length: 5 characters. Par is 6.

      """)
  })
}

test "a swap that mends only some sizes says how many squares are left" with scenarios {
  with_tool(() => {
    expect_reply("judge poland 'r < 4 ? 1 : 0'", 1, """
      Not yet. The smallest failing size is 2.
      It fails at 128 of the 128 sizes.

      At size 8, it gets 64 of 64 squares wrong:

          target            yours             difference
          0 1 2 3 4 5 6 7   0 1 2 3 4 5 6 7   0 1 2 3 4 5 6 7
        0 · · · · · · · ·   ████████████████  ><><><><><><><><
        1 · · · · · · · ·   ████████████████  ><><><><><><><><
        2 · · · · · · · ·   ████████████████  ><><><><><><><><
        3 · · · · · · · ·   ████████████████  ><><><><><><><><
        4 ████████████████  · · · · · · · ·   ><><><><><><><><
        5 ████████████████  · · · · · · · ·   ><><><><><><><><
        6 ████████████████  · · · · · · · ·   ><><><><><><><><
        7 ████████████████  · · · · · · · ·   ><><><><><><><><

          ·  0 white   ██ 1 red   >< wrong

      The first is at r = 0, c = 0. It should be 0, but your formula gives 1.

      Hint: your two colors may be swapped.
      Try:
          !(r < 4 ? 1 : 0)
      Wrong squares would drop from 64 to 0 at size 8,
      and from 1,480,540 to 1,348,516 over all sizes.

      Length: 7 characters. Par is 6.

      """)
  })
}

test "an answer to a made puzzle is only told to swap if its cropped squares are swapped too"
    with scenarios {
  with_tool(() => {
    expect_reply(
      "make lawn.puzzle r/2%2 --colors green,white --says 'Stripes two rows high, starting with green.' --size 16",
      0,
      """
        Stripes two rows high, starting with green.

            0 1 2 3 4 5 6 7 8 9 0 1 2 3 4 5
          0 · · · · · · · · · · · · · · · ·
          1 · · · · · · · · · · · · · · · ·
          2 ████████████████████████████████
          3 ████████████████████████████████
          4 · · · · · · · · · · · · · · · ·
          5 · · · · · · · · · · · · · · · ·
          6 ████████████████████████████████
          7 ████████████████████████████████
          8 · · · · · · · · · · · · · · · ·
          9 · · · · · · · · · · · · · · · ·
         10 ████████████████████████████████
         11 ████████████████████████████████
         12 · · · · · · · · · · · · · · · ·
         13 · · · · · · · · · · · · · · · ·
         14 ████████████████████████████████
         15 ████████████████████████████████

            ·  0 green   ██ 1 white

        Here n is 16, but your formula has to work at every size up to 256.
        Par is 5 characters.

        """,
    )

    expect_reply("judge lawn.puzzle 1-r/2%2", 1, """
      Not yet. The smallest failing size is 1.
      It fails at 256 of the 256 sizes.

      At size 16, it gets 256 of 256 squares wrong.
      Here are rows 0 to 11 and columns 0 to 11:

          target                    yours                     difference
          0 1 2 3 4 5 6 7 8 9 0 1   0 1 2 3 4 5 6 7 8 9 0 1   0 1 2 3 4 5 6 7 8 9 0 1
        0 · · · · · · · · · · · ·   ████████████████████████  ><><><><><><><><><><><><
        1 · · · · · · · · · · · ·   ████████████████████████  ><><><><><><><><><><><><
        2 ████████████████████████  · · · · · · · · · · · ·   ><><><><><><><><><><><><
        3 ████████████████████████  · · · · · · · · · · · ·   ><><><><><><><><><><><><
        4 · · · · · · · · · · · ·   ████████████████████████  ><><><><><><><><><><><><
        5 · · · · · · · · · · · ·   ████████████████████████  ><><><><><><><><><><><><
        6 ████████████████████████  · · · · · · · · · · · ·   ><><><><><><><><><><><><
        7 ████████████████████████  · · · · · · · · · · · ·   ><><><><><><><><><><><><
        8 · · · · · · · · · · · ·   ████████████████████████  ><><><><><><><><><><><><
        9 · · · · · · · · · · · ·   ████████████████████████  ><><><><><><><><><><><><
       10 ████████████████████████  · · · · · · · · · · · ·   ><><><><><><><><><><><><
       11 ████████████████████████  · · · · · · · · · · · ·   ><><><><><><><><><><><><

          ·  0 green   ██ 1 white   >< wrong

      The first is at r = 0, c = 0. It should be 0, but your formula gives 1.

      Hint: your two colors may be swapped.
      Try:
          !(1-r/2%2)
      Wrong squares would drop from 256 to 0 at size 16,
      and from 5,625,216 to 0 over all sizes.

      Length: 7 characters. Par is 5.

      """)

    expect_reply("judge lawn.puzzle '(r/2+1+r/15)%2'", 1, """
      Not yet. The smallest failing size is 1.
      It fails at 256 of the 256 sizes.

      At size 16, it gets 240 of 256 squares wrong.
      Here are rows 0 to 11 and columns 0 to 11:

          target                    yours                     difference
          0 1 2 3 4 5 6 7 8 9 0 1   0 1 2 3 4 5 6 7 8 9 0 1   0 1 2 3 4 5 6 7 8 9 0 1
        0 · · · · · · · · · · · ·   ████████████████████████  ><><><><><><><><><><><><
        1 · · · · · · · · · · · ·   ████████████████████████  ><><><><><><><><><><><><
        2 ████████████████████████  · · · · · · · · · · · ·   ><><><><><><><><><><><><
        3 ████████████████████████  · · · · · · · · · · · ·   ><><><><><><><><><><><><
        4 · · · · · · · · · · · ·   ████████████████████████  ><><><><><><><><><><><><
        5 · · · · · · · · · · · ·   ████████████████████████  ><><><><><><><><><><><><
        6 ████████████████████████  · · · · · · · · · · · ·   ><><><><><><><><><><><><
        7 ████████████████████████  · · · · · · · · · · · ·   ><><><><><><><><><><><><
        8 · · · · · · · · · · · ·   ████████████████████████  ><><><><><><><><><><><><
        9 · · · · · · · · · · · ·   ████████████████████████  ><><><><><><><><><><><><
       10 ████████████████████████  · · · · · · · · · · · ·   ><><><><><><><><><><><><
       11 ████████████████████████  · · · · · · · · · · · ·   ><><><><><><><><><><><><

          ·  0 green   ██ 1 white   >< wrong

      The first is at r = 0, c = 0. It should be 0, but your formula gives 1.

      Length: 14 characters. Par is 5.

      """)
  })
}

test "a nudge that mends every size is kept for a swapped answer" with scenarios {
  with_tool(() => {
    expect_reply("judge checkers '(r+c)%2==0'", 1, """
      Not yet. The smallest failing size is 1.
      It fails at 256 of the 256 sizes.

      At size 8, it gets 64 of 64 squares wrong:

          target            yours             difference
          0 1 2 3 4 5 6 7   0 1 2 3 4 5 6 7   0 1 2 3 4 5 6 7
        0 · ██· ██· ██· ██  ██· ██· ██· ██·   ><><><><><><><><
        1 ██· ██· ██· ██·   · ██· ██· ██· ██  ><><><><><><><><
        2 · ██· ██· ██· ██  ██· ██· ██· ██·   ><><><><><><><><
        3 ██· ██· ██· ██·   · ██· ██· ██· ██  ><><><><><><><><
        4 · ██· ██· ██· ██  ██· ██· ██· ██·   ><><><><><><><><
        5 ██· ██· ██· ██·   · ██· ██· ██· ██  ><><><><><><><><
        6 · ██· ██· ██· ██  ██· ██· ██· ██·   ><><><><><><><><
        7 ██· ██· ██· ██·   · ██· ██· ██· ██  ><><><><><><><><

          ·  0 white   ██ 1 black   >< wrong

      The first is at r = 0, c = 0. It should be 0, but your formula gives 1.

      Hint: this comparison may be off by one.
          (r+c)%2==0
                 ^^^
      Try:
          (r+c)%2==1
      Wrong squares would drop from 64 to 0 at size 8,
      and from 5,625,216 to 0 over all sizes.

      Length: 10 characters. Par is 7.

      """)
  })
}

test "a swap that would leave more wrong squares in total isn't offered" with scenarios {
  with_tool(() => {
    reply = run_command("judge poland 'n-8 ? r*2/n : 1-r/4'")
    expect reply.exit_code == 1 and reply.stdout.contains("it gets 64 of 64 squares wrong")
    expect reply.stdout.ends_with("your formula gives 1.\n\nLength: 15 characters. Par is 6.\n")
  })
}

test "a swapped answer gets its off-by-one hint if a swap would raise the total" with scenarios {
  with_tool(() => {
    expect_reply("judge poland 'n-8 ? r>=n/2 : r<4'", 1, """
      Not yet. The smallest failing size is 8.
      It fails at 1 of the 128 sizes.

      At size 8, it gets 64 of 64 squares wrong:

          target            yours             difference
          0 1 2 3 4 5 6 7   0 1 2 3 4 5 6 7   0 1 2 3 4 5 6 7
        0 · · · · · · · ·   ████████████████  ><><><><><><><><
        1 · · · · · · · ·   ████████████████  ><><><><><><><><
        2 · · · · · · · ·   ████████████████  ><><><><><><><><
        3 · · · · · · · ·   ████████████████  ><><><><><><><><
        4 ████████████████  · · · · · · · ·   ><><><><><><><><
        5 ████████████████  · · · · · · · ·   ><><><><><><><><
        6 ████████████████  · · · · · · · ·   ><><><><><><><><
        7 ████████████████  · · · · · · · ·   ><><><><><><><><

          ·  0 white   ██ 1 red   >< wrong

      The first is at r = 0, c = 0. It should be 0, but your formula gives 1.

      Hint: this comparison may be off by one.
          n-8 ? r>=n/2 : r<4
                          ^^
      Try:
          n-8 ? r>=n/2 : r<=4
      Wrong squares would drop from 64 to 56 at size 8,
      and from 64 to 56 over all sizes.

      Length: 14 characters. Par is 6.

      """)
  })
}

test "an answer that gives a value that isn't a color isn't told to swap" with scenarios {
  with_tool(() => {
    expect_reply("judge poland 'r<n/2?1:2'", 1, """
      Not yet. The smallest failing size is 2.
      It fails at 128 of the 128 sizes.

      At size 8, it gets 64 of 64 squares wrong:

          target            yours             difference
          0 1 2 3 4 5 6 7   0 1 2 3 4 5 6 7   0 1 2 3 4 5 6 7
        0 · · · · · · · ·   ████████████████  ><><><><><><><><
        1 · · · · · · · ·   ████████████████  ><><><><><><><><
        2 · · · · · · · ·   ████████████████  ><><><><><><><><
        3 · · · · · · · ·   ████████████████  ><><><><><><><><
        4 ████████████████  ????????????????  ><><><><><><><><
        5 ████████████████  ????????????????  ><><><><><><><><
        6 ████████████████  ????????????????  ><><><><><><><><
        7 ████████████████  ????????????????  ><><><><><><><><

          ·  0 white   ██ 1 red   >< wrong   ?? not a color

      The first is at r = 0, c = 0. It should be 0, but your formula gives 1.

      Hint: this comparison may be off by one.
          r<n/2?1:2
           ^^^^
      Try:
          r<=n/2?1:2
      Wrong squares would drop from 64 to 56 at size 8,
      and from 2,829,056 to 2,812,544 over all sizes.

      Length: 9 characters. Par is 6.

      """)
  })
}

test "an answer to a puzzle with three colors isn't told to swap" with scenarios {
  with_tool(() => {
    expect_reply("judge france 'c<n/3'", 1, """
      Not yet. The smallest failing size is 3.
      It fails at 85 of the 85 sizes.

      At size 9, it gets 81 of 81 squares wrong:

          target              yours               difference
          0 1 2 3 4 5 6 7 8   0 1 2 3 4 5 6 7 8   0 1 2 3 4 5 6 7 8
        0 · · · ██████▒▒▒▒▒▒  ██████· · · · · ·   ><><><><><><><><><
        1 · · · ██████▒▒▒▒▒▒  ██████· · · · · ·   ><><><><><><><><><
        2 · · · ██████▒▒▒▒▒▒  ██████· · · · · ·   ><><><><><><><><><
        3 · · · ██████▒▒▒▒▒▒  ██████· · · · · ·   ><><><><><><><><><
        4 · · · ██████▒▒▒▒▒▒  ██████· · · · · ·   ><><><><><><><><><
        5 · · · ██████▒▒▒▒▒▒  ██████· · · · · ·   ><><><><><><><><><
        6 · · · ██████▒▒▒▒▒▒  ██████· · · · · ·   ><><><><><><><><><
        7 · · · ██████▒▒▒▒▒▒  ██████· · · · · ·   ><><><><><><><><><
        8 · · · ██████▒▒▒▒▒▒  ██████· · · · · ·   ><><><><><><><><><

          ·  0 blue   ██ 1 white   ▒▒ 2 red   >< wrong

      The first is at r = 0, c = 0. It should be 0, but your formula gives 1.

      Hint: this comparison may be off by one.
          c<n/3
           ^^^^
      Try:
          c<=n/3
      Wrong squares would drop from 81 to 72 at size 9,
      and from 1,875,015 to 1,864,050 over all sizes.

      Length: 5 characters. Par is 5.

      """)
  })
}

test "an answer that paints the shown picture isn't told to swap" with scenarios {
  with_tool(() => {
    expect_reply("judge diamond 'abs(r-5)+abs(c-5)<=5'", 1, """
      Not yet. The smallest failing size is 1.
      It matches the picture at size 11, but fails at 127 of the 128 sizes.

      At size 1, it gets 1 of 1 square wrong:

          target  yours  difference
          0       0      0
        0 ██      ·      ><

          ·  0 green   ██ 1 yellow   >< wrong

      The first is at r = 0, c = 0. It should be 1, but your formula gives 0.

      Length: 20 characters. Par is 26.

      """)
  })
}

test "an answer that's only swapped at hidden sizes gets its off-by-one hint" with scenarios {
  with_tool(() => {
    expect_reply("judge checkers '(r+c+(n>8))%2'", 1, """
      Not yet. The smallest failing size is 9.
      It matches the picture at size 8, but fails at 248 of the 256 sizes.

      At size 9, it gets 81 of 81 squares wrong:

          target              yours               difference
          0 1 2 3 4 5 6 7 8   0 1 2 3 4 5 6 7 8   0 1 2 3 4 5 6 7 8
        0 · ██· ██· ██· ██·   ██· ██· ██· ██· ██  ><><><><><><><><><
        1 ██· ██· ██· ██· ██  · ██· ██· ██· ██·   ><><><><><><><><><
        2 · ██· ██· ██· ██·   ██· ██· ██· ██· ██  ><><><><><><><><><
        3 ██· ██· ██· ██· ██  · ██· ██· ██· ██·   ><><><><><><><><><
        4 · ██· ██· ██· ██·   ██· ██· ██· ██· ██  ><><><><><><><><><
        5 ██· ██· ██· ██· ██  · ██· ██· ██· ██·   ><><><><><><><><><
        6 · ██· ██· ██· ██·   ██· ██· ██· ██· ██  ><><><><><><><><><
        7 ██· ██· ██· ██· ██  · ██· ██· ██· ██·   ><><><><><><><><><
        8 · ██· ██· ██· ██·   ██· ██· ██· ██· ██  ><><><><><><><><><

          ·  0 white   ██ 1 black   >< wrong

      The first is at r = 0, c = 0. It should be 0, but your formula gives 1.

      Hint: this comparison may be off by one.
          (r+c+(n>8))%2
                 ^^
      Try:
          (r+c+(n>9))%2
      Wrong squares would drop from 81 to 0 at size 9,
      and from 5,625,012 to 5,624,931 over all sizes.

      Length: 13 characters. Par is 7.

      """)
  })
}

test "an answer that paints a made puzzle's shown picture isn't told to swap" with scenarios {
  with_tool(() => {
    expect_reply(make_dot, 0, """
      A red dot in the middle.

          0 1 2 3 4
        0 · · · · ·
        1 · · · · ·
        2 · · ██· ·
        3 · · · · ·
        4 · · · · ·

          ·  0 white   ██ 1 red

      Here n is 5, but your formula has to work at every odd size up to 256.
      Par is 14 characters.

      """)

    expect_reply("judge dot.puzzle '!(r-n/2|c-n/2)^!!(n-5)'", 1, """
      Not yet. The smallest failing size is 1.
      It matches the picture at size 5, but fails at 127 of the 128 sizes.

      At size 1, it gets 1 of 1 square wrong:

          target  yours  difference
          0       0      0
        0 ██      ·      ><

          ·  0 white   ██ 1 red   >< wrong

      The first is at r = 0, c = 0. It should be 1, but your formula gives 0.

      Length: 22 characters. Par is 14.

      """)
  })
}
