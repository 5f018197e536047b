# Paint It With One Formula
A puzzle judge for students who are learning conditions and bit operations. You're shown a flag, a
checkerboard or a spiral, and you describe it with one integer formula of the row `r`, the column
`c` and the size `n`. The judge then tries it at every size up to 256 that suits the picture, so
memorizing the squares won't do.

    stet build -o tmp/paint

    tmp/paint list                     # the twelve puzzles
    tmp/paint show scotland            # a picture, and what it looks like at other sizes, in words
    tmp/paint language                 # what a formula can say
    tmp/paint draw '(r ^ c) % 4'       # experiment, with --size N or --numbers if you like
    tmp/paint judge scotland 'r == c || r + c == n'

Put a formula in single quotes, to keep the shell away from it. That last command prints:

```text
Not yet. The smallest failing size is 2.
It fails at 255 of the 256 sizes.

At size 9, it gets 16 of 81 squares wrong:

    target              yours               difference
    0 1 2 3 4 5 6 7 8   0 1 2 3 4 5 6 7 8   0 1 2 3 4 5 6 7 8
  0 ██· · · · · · · ██  ██· · · · · · · ·   · · · · · · · · ><
  1 · ██· · · · · ██·   · ██· · · · · · ██  · · · · · · · ><><
  2 · · ██· · · ██· ·   · · ██· · · · ██·   · · · · · · ><><·
  3 · · · ██· ██· · ·   · · · ██· · ██· ·   · · · · · ><><· ·
  4 · · · · ██· · · ·   · · · · ████· · ·   · · · · · ><· · ·
  5 · · · ██· ██· · ·   · · · · ████· · ·   · · · ><><· · · ·
  6 · · ██· · · ██· ·   · · · ██· · ██· ·   · · ><><· · · · ·
  7 · ██· · · · · ██·   · · ██· · · · ██·   · ><><· · · · · ·
  8 ██· · · · · · · ██  · ██· · · · · · ██  ><><· · · · · · ·

    ·  0 blue   ██ 1 white   >< wrong

The first is at r = 0, c = 8. It should be 1, but your formula gives 0.

Hint: this comparison may be off by one.
    r == c || r + c == n
                    ^^^^
Try:
    r == c || r + c == n - 1
Wrong squares would drop from 16 to 0 at size 9,
and from 65,280 to 0 over all sizes.

Length: 12 characters. Par is 14.
```

In a puzzle with two colors, an answer is *swapped* if it gives the other color at every square of
the size that was shown. It then gets this hint instead, as `judge poland 'r<n/2'` does:

```text
Hint: your two colors may be swapped.
Try:
    !(r<n/2)
Wrong squares would drop from 64 to 0 at size 8,
and from 2,829,056 to 0 over all sizes.
```

A reply has one hint at most, and an off-by-one hint is kept if it would leave no wrong square at any
size. Like any hint, a swap is only offered if it also lowers the total over all sizes. An answer
that paints the picture that was shown is never told to swap, whatever it does at other sizes.

Pictures are in color on a terminal with 256 colors, unless `NO_COLOR` is set. The exit code is 1 for
a rejected answer, 2 for a command, a formula or a puzzle file that can't be read, and 3 if output
was lost, or 141 if that was to a closed pipe. A script can grade by that code: after PUZZLE, `-h` and
`--help` don't ask for help, and are refused with 2.

## Making a puzzle
A teacher can make a puzzle from a formula, and hand out the file. `show` and `judge` take any name
that ends in `.puzzle` as such a file, and it plays just as the twelve do.

    tmp/paint make sweden.puzzle 'r == n/2 || c == n/3' --colors blue,yellow --sizes odd \
        --says 'A yellow cross on blue: the middle row, and column n / 3.'
    tmp/paint judge sweden.puzzle 'r == n/2'

| Option | What it takes |
|-|-|
| `--colors LIST` | Two to four different ones of white, black, red, blue, yellow and green, with commas between them. They're numbered from 0 |
| `--says TEXT` | The description, on one line. It can't be blank, or have a control character |
| `--sizes WHICH` | The tested sizes, up to 256: `all` (the default), `odd`, `even`, or a number from 3 to 32 for its multiples |
| `--size N` | The size that's shown, which has to be tested and at most 32. The default is the smallest tested size from 8 up |

`make` prints what `show` would, and par is the formula's length. It exits with 2 and makes nothing
if an argument is bad, if the file exists, or if a square at a tested size has an error or a value
that isn't a color. It exits with 3 if the file can't be written.

`make` never changes or removes a puzzle, since another `make` may have just saved it. So a disk error
can leave the whole puzzle, though the exit code is 3. A kill or a disk error can also leave a hidden
temporary file, `.NAME.….saving~`, which the next `make` of that name removes.

The file has the picture at every tested size, in about 1.5 MB at most, and needs nothing else. It
has nothing of the formula but its length. It isn't encrypted, so **a determined student could read
the hidden pictures out of the file.** Its checksum catches damage, but wouldn't stop a forger, so
grade by your own copy.

As it runs, the program is confined to the one file that's named: Stet's runtime denies it any other
(package.stet). That check is inside the process, so it isn't a sandbox of the operating system's.

## How it works
| In src/ | What it has |
|-|-|
| main.stet, arguments.stet, storage.stet | Running a command, reading its arguments, and opening or saving a puzzle |
| formula.stet | The parser |
| plain.stet | The plain evaluator, which defines what a formula means and which squares are wrong. Only tests and proofs use it |
| lowering.stet, circuit.stet | A compiler to gates with no branches. A truth, or an error, is one bit for a square |
| bounds.stet, splitting.stet | Rules that drop gates, or leave them varying only by row or only by column |
| region.stet | Giving a memorized answer's first rows, or its small sizes, a circuit of their own |
| program.stet, machine.stet, steps.stet | Placing the gates' results, and running them at every size |
| lines.stet, bits.stet, crossing.stet | The SIMD loops |
| grid.stet, counter.stet | Painting a grid, and counting wrong squares |
| puzzle.stet, sizes.stet | What any puzzle has |
| built_in.stet, stencil.stet | The twelve targets, plainly and as bits. answers.tests has spoilers |
| custom.stet, bitmap.stet, puzzle_file.stet | A teacher's puzzle, its pictures and its file. saved/ records the layout |
| options.stet, maker.stet | Making one |
| judge.stet | The verdict |
| effort.stet | Estimates of how long circuits take, and a budget for them |
| nudge.stet, variants.stet, ranking.stet, hint.stet | Off-by-one edits, their gates, their counts, and choosing one that helps, or a swap |
| picture.stet, report.stet, feedback.stet | What's printed |
| tracing.stet, lifetimes.stet, passes.stet | For the claims: what a circuit means, when a program is sound, and what a machine holds |
| proofs/ | Lemmas, which you needn't read to trust the claims |

On a Xeon with AVX-512, a class's 1,000 answers take 0.3 s, each in a run of its own, and a third of
that is starting the processes. A typical one is judged and hinted in 0.3 ms and 0.5 MB, and one that
memorizes every size up to 16 in 2 ms and 1.8 MB. Without AVX-512, it all takes a fifth longer.
`python3 bench/class.py tmp/paint` makes up those answers and times them. A teacher's puzzle
takes about 2 ms more to read, and 30 ms to make from a typical formula. Confining the program adds
0.06 ms to each of those runs. A swapped answer is judged once more, for its hint's counts.

It uses one core, since a program with threads takes longer to start than most answers take to judge.
The slow case is arithmetic that mixes all of `r`, `c` and `n` and can't be split, such as
`r * c / n`. That takes from 0.3 ms to 5 ms for each operator. A formula's length has no limit, and
nor has its verdict's time. That doesn't always grow in proportion to the length, since a shortcut can
stop applying. For rings, `r<c?1:r+c<n?2:` repeated and followed by `c` is rejected in 1.3 s at 4,999
repeats, and in 16 s at 5,001. But no verdict is known to take more than about 5 ms for each operator.

Rejecting an answer, with its hint, takes at most about five times as long as accepting it would, plus
a second. So a costly answer may get a poorer hint, or none (NOTES.md). Its verdict is never cut short,
and its reply is the same on any machine. A slower machine stretches that second too.

**The longest time that's known is about half an hour,** of which a fifth is the verdict. That's for
checkers and the answer below, followed by `/c` 65,500 times, which about fills Linux's 128 KB for an
argument. So a script that grades answers needs a time limit of its own.

    ((c-1)*r*n*n+(~r&1^(r%8<1)^(r%8>6)^(r%8*!(r%8>>2)>2)))

## What's proved, and what isn't
The *plain evaluator* works out a formula one square
at a time, and defines what it means. A square is *wrong* if that gives it an error, or any value but
its color in the target (`plain.is_wrong`).

**Proved,** for every parsed formula, size and puzzle, including a teacher's:
- Every square that's painted has the plain evaluator's value or error, including on overflow
  (`grid.paint`). Every count that a verdict uses is the number of wrong squares
  (`Trial.count_wrong`). That covers the SIMD loops, and every shortcut on the way to them.
- An answer is accepted exactly when no tested size has a wrong square (`judge.verdict_of`). The reply
  starts with "Accepted!" and the exit code is 0 exactly then, unless output is lost. Once the puzzle
  is open, every answer that can be parsed gets a verdict, and any other exits with 2 (main.stet).
- If std/cli stops reading `judge`'s arguments after it has found the puzzle's name, even for
  `-h`, the exit code is 2 (main.stet). Where it stops is only tested.
- Judging an answer and wording its reply use no clock, or anything else outside the program
  (`main.judged`). The budget for a hint can't shorten a verdict. That a rejection keeps to
  its time is only tested.
- An error in an unchosen branch of `? :`, `&&` or `||` makes no difference to a picture or a
  verdict (`plain.unchosen_branch_is_ignored`).
- A hint's counts are true, both of the answer and of the text that it says to try (`hint.find`,
  `feedback.for_verdict`).
- Only a swapped answer gets the hint to swap, and so never one that paints the shown picture.
  Any other gets just its off-by-one hint, if it has one, and so does a swapped answer whose
  off-by-one hint leaves no wrong square (`hint.find`).
- The size in the first line of a rejection is tested and has a wrong square, and no smaller
  tested size has one (`judge.verdict_of`, `feedback.for_verdict`).
- The target that's shown has the colors that an answer is judged by (`Puzzle.target`).
- An answer to a made puzzle is accepted exactly when it paints the same squares as the
  teacher's formula, at every tested size. That formula is accepted, and its length is par
  (`maker.accepts_the_same_pictures`, `maker.own_formula_is_right_on_par`).
- `make` reports a bad square exactly when a tested square has an error or no color. It picks the
  first one of the smallest such size (`maker.make`).
- Two formulas with the same pictures and length, and the same options, make the same bytes
  (`maker.formula_leaves_no_trace`). Those bytes are what's saved, and they read back as the same
  puzzle (main.stet, `puzzle_file.puzzle_reads_back`).
- A puzzle file with any one byte changed isn't read as a puzzle
  (`puzzle_file.changed_byte_is_refused`).
- The program only asks to read or save the file that's named, and never to change or remove
  one. Only `make` saves it, and only as a new file (main.stet). That std's `io.save_new` leaves a file
  that exists alone is only tested.

**Checked on every call:**
- That a hint has fewer wrong squares, both in the picture and in total. Its text is parsed and
  judged before it's offered, and it's proved that no hint skips that check.
- That no gate is read as a number if it's a truth, or the other way around. That would panic.
- That a file's description has no control character, that its numbers are in range, and that it
  has a whole picture in its own colors for each tested size (the rules in custom.stet).
- That a file is within 2 MB, before it's saved.
- That a file that's used is the one that's named. The runtime does that.

**Where the proofs stop:**
- They're about runs that finish. That the program doesn't panic or hang is only tested, on generated
  formulas at a real verdict's sizes, and on the longest that fit in an argument. So is the time,
  on deep nests of every operator, and by rejecting and accepting the same costly answers.
- They start from the parsed formula. The parser is tested, on every pair of operators and on
  generated formulas.
- They take three things as definitions: the plain evaluator's operators, each picture's colors
  (`Puzzle.color_at`), and which sizes a puzzle is tested at. Those are tested against answers worked
  by hand, and each of the twelve against two different formulas at every tested size.
- They're about the source. A script checks the built program's vector code against Python.

**Only tested:**
- That each of the twelve has an answer at par.
- That a good puzzle file is opened, and that `make` saves a good puzzle. The proofs would allow a
  refusal of either.
- That a file that was cut short or added to is refused, and that a crafted one causes no panic.
- That a failing disk, a kill or a power cut leaves the whole puzzle or none, that only one of
  two makes at once succeeds, and that its puzzle stays if the other one fails.
- That an answer gets a hint at all. The proofs rule out a false hint, but not a missing one. Tests
  check that a swapped answer is told so if that lowers the total, and that an off-by-one hint is
  found and is the best on its shortlist, unless its budget runs out.
- That a swap's text is `!(`, the answer and `)`, and that it mends the whole picture.
- Reading the command line and its options, and counting a formula's length.
- Which size is drawn, the drawing of every picture, and the wording of all that follows "Accepted!"
  or the smallest failing size. A test reads the numbers and the hint back from generated replies.
