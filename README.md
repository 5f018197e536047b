# Paint It With One Formula
A puzzle judge for students who are learning conditions and bit operations. You're shown a flag, a
checkerboard or a spiral, and you describe it with one integer formula of the row `r`, the column
`c` and the size `n`. The judge then tries it at every size up to 256 that suits the picture, so
memorizing the squares won't do.

    stet build -o tmp/paint

    tmp/paint list                     # the twelve puzzles
    tmp/paint show scotland            # a picture, and what it looks like at other sizes, in words
    tmp/paint language                 # what a formula can say
    tmp/paint draw '(r ^ c) % 4'       # experiment, with --size N or --numbers if you like
    tmp/paint judge scotland 'r == c || r + c == n'

Put a formula in single quotes, to keep the shell away from it. That last command prints:

```text
Not yet. The smallest failing size is 2.
It fails at 255 of the 256 sizes.

At size 9, it gets 16 of 81 squares wrong:

    target              yours               difference
    0 1 2 3 4 5 6 7 8   0 1 2 3 4 5 6 7 8   0 1 2 3 4 5 6 7 8
  0 ██· · · · · · · ██  ██· · · · · · · ·   · · · · · · · · ><
  1 · ██· · · · · ██·   · ██· · · · · · ██  · · · · · · · ><><
  2 · · ██· · · ██· ·   · · ██· · · · ██·   · · · · · · ><><·
  3 · · · ██· ██· · ·   · · · ██· · ██· ·   · · · · · ><><· ·
  4 · · · · ██· · · ·   · · · · ████· · ·   · · · · · ><· · ·
  5 · · · ██· ██· · ·   · · · · ████· · ·   · · · ><><· · · ·
  6 · · ██· · · ██· ·   · · · ██· · ██· ·   · · ><><· · · · ·
  7 · ██· · · · · ██·   · · ██· · · · ██·   · ><><· · · · · ·
  8 ██· · · · · · · ██  · ██· · · · · · ██  ><><· · · · · · ·

    ·  0 blue   ██ 1 white   >< wrong

The first is at r = 0, c = 8. It should be 1, but your formula gives 0.

Hint: this comparison may be off by one.
    r == c || r + c == n
                    ^^^^
Try:
    r == c || r + c == n - 1
Wrong squares would drop from 16 to 0 at size 9,
and from 65,280 to 0 over all sizes.

Length: 12 characters. Par is 14.
```

Pictures are in color on a terminal with 256 colors, unless `NO_COLOR` is set. The exit code is 1 for
a rejected answer, 2 for a command or a formula that can't be read, and 3 if output was lost.

## How it works
| In src/ | What it has |
|-|-|
| formula.stet | The parser |
| plain.stet | The plain evaluator, which defines what a formula means. Only tests run it |
| lowering.stet, circuit.stet | A compiler to gates with no branches. A truth, or an error, is one bit for a square |
| bounds.stet, splitting.stet | Rules that drop gates, or leave them varying only by row or only by column |
| region.stet | Giving a memorized answer's first rows, or its small sizes, a circuit of their own |
| program.stet, machine.stet | Placing the gates' results, and running them at every size |
| lines.stet, bits.stet, crossing.stet | The SIMD loops |
| grid.stet | Painting a grid, and counting wrong squares |
| puzzle.stet, stencil.stet | The targets, plainly and as bits. answers.tests has spoilers |
| judge.stet | The verdict |
| nudge.stet, variants.stet, hint.stet | Off-by-one edits, their gates, and choosing one that helps |
| picture.stet, report.stet, feedback.stet | What's printed |

On a Xeon with AVX-512, a class's 1,000 answers take 0.3 s, each in a run of its own, and a third of
that is starting the processes. A typical one is judged and hinted in 0.3 ms and 0.5 MB, and one that
memorizes every size up to 16 in 2 ms and 1.8 MB. Without AVX-512, it all takes a fifth longer.
`python3 bench/class.py tmp/paint` makes up those answers and times them.

It uses one core, since a program with threads takes longer to start than most answers take to judge.
The slow case is arithmetic that mixes all of `r`, `c` and `n` and can't be split, such as
`r * c / n`. That takes from 0.3 ms to 5 ms for each operator. A formula's length has no limit.

## What's proved, and what isn't
**Proved,** given the counts of wrong squares:
- An answer is accepted exactly when its count is 0 at every tested size.
- The smallest failing size does fail, and no smaller tested size does.
- A hint is only offered if its counts are lower than the answer's, both in the picture and in total.

**Only tested:**
- Every square matches the plain evaluator, including on overflow, and an error in an unchosen branch
  never counts. The tests try every operator on edge values, and generated formulas. A script also
  compares the built program's vector code with Python's arithmetic.
- Counting the wrong squares, and which sizes each puzzle is tested at.
- A hint's counts are the ones that you get by typing it in. They're worked out without parsing it
  again, and the tests compare them with the plain evaluator's for the edited text.
- Every puzzle has an answer at par, and its target agrees with two different formulas at every
  tested size. The targets that the judge paints as bits equal the plain ones at every size.
- Parsing, finding a hint where there is one, the exit codes and all that's printed.
