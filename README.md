# Paint It With One Formula
A puzzle judge for students who are learning conditions and bit operations. You're shown a flag, a
checkerboard or a spiral, and you describe it with one integer formula of the row `r`, the column
`c` and the size `n`. The judge then tries it at every size up to 256 that suits the picture, so
memorizing the squares won't do.

    stet build -o tmp/paint

    tmp/paint list                     # the twelve puzzles
    tmp/paint show scotland            # a picture, and what it looks like at other sizes, in words
    tmp/paint language                 # what a formula can say
    tmp/paint draw '(r ^ c) % 4'       # experiment, with --size N or --numbers if you like
    tmp/paint judge scotland 'r == c || r + c == n'

Put a formula in single quotes, to keep the shell away from it. That last command prints:

```text
Not yet. The smallest failing size is 2.
It fails at 255 of the 256 sizes.

At size 9, it gets 16 of 81 squares wrong:

    target              yours               difference
    0 1 2 3 4 5 6 7 8   0 1 2 3 4 5 6 7 8   0 1 2 3 4 5 6 7 8
  0 ██· · · · · · · ██  ██· · · · · · · ·   · · · · · · · · ><
  1 · ██· · · · · ██·   · ██· · · · · · ██  · · · · · · · ><><
  2 · · ██· · · ██· ·   · · ██· · · · ██·   · · · · · · ><><·
  3 · · · ██· ██· · ·   · · · ██· · ██· ·   · · · · · ><><· ·
  4 · · · · ██· · · ·   · · · · ████· · ·   · · · · · ><· · ·
  5 · · · ██· ██· · ·   · · · · ████· · ·   · · · ><><· · · ·
  6 · · ██· · · ██· ·   · · · ██· · ██· ·   · · ><><· · · · ·
  7 · ██· · · · · ██·   · · ██· · · · ██·   · ><><· · · · · ·
  8 ██· · · · · · · ██  · ██· · · · · · ██  ><><· · · · · · ·

    ·  0 blue   ██ 1 white   >< wrong

The first is at r = 0, c = 8. It should be 1, but your formula gives 0.

Hint: this comparison may be off by one.
    r == c || r + c == n
                    ^^^^
Try:
    r == c || r + c == n - 1
Wrong squares would drop from 16 to 0 at size 9,
and from 65,280 to 0 over all sizes.

Length: 12 characters. Par is 14.
```

Pictures are in color on a terminal with 256 colors, unless `NO_COLOR` is set. The exit code is 1 for
a rejected answer, 2 for a command or a formula that can't be read, and 3 if output was lost.

## How it works
| In src/ | What it has |
|-|-|
| formula.stet | The parser |
| plain.stet | The plain evaluator, which defines what a formula means. Only tests run it |
| program.stet | A compiler to steps with no branches, in which errors are lanes of codes |
| lanes.stet, grid.stet | The SIMD loops, and running them over a grid |
| puzzle.stet | The targets. answers.tests has spoilers |
| judge.stet | The verdict, with the sizes spread over all cores |
| nudge.stet, hint.stet | Off-by-one edits, and choosing one that helps |
| picture.stet, report.stet, feedback.stet | What's printed |

On one core of an AMD EPYC, the spiral's answer takes 6 ms for the 5.6 million squares of all 256
sizes (8 ms without AVX-512), and the plain evaluator takes 256 ms. On four cores, a typical answer is
judged and hinted in under 10 ms, and one that memorizes 144 squares in 0.3 s. A formula's length
has no limit, but 128 KB with 10,000 comparisons takes over two minutes.

## What's proved, and what isn't
**Proved,** given each size's count of wrong squares:
- An answer is accepted exactly when that count is 0 at every tested size.
- The smallest failing size does fail, and no smaller tested size does.

**Checked on every call:** a hinted formula is parsed and judged afresh, and is only offered if it
has fewer wrong squares both in the picture and in total. It's proved that no hint skips this check.

**Only tested:**
- Every square matches the plain evaluator, including on overflow, and an error in an unchosen branch
  never counts. The tests try every operator on edge values, and generated formulas. A script also
  compares the built program's vector code with Python's arithmetic.
- Counting the wrong squares, and which sizes each puzzle is tested at.
- Every puzzle has an answer at par, and its target agrees with two different formulas at every
  tested size.
- Parsing, finding a hint where there is one, the exit codes and all that's printed.
