# Paint It With One Formula
This is a puzzle judge for students who are learning conditions and bit operations. You're shown a
flag, a checkerboard or a spiral, and you describe it with one integer formula of the row `r`, the
column `c` and the size `n`. The judge tries your formula at every size up to 256 that suits the
picture, so memorizing the squares won't do.

## Solving a puzzle
Build the program, and then try these commands. Put a formula in single quotes, to keep the shell
away from it.

    stet build -o tmp/paint

    tmp/paint list                     # the twelve puzzles
    tmp/paint show scotland            # one puzzle's picture and description
    tmp/paint language                 # what a formula can say
    tmp/paint draw '(r ^ c) % 4'       # what a formula paints; it also takes --size N and --numbers
    tmp/paint judge scotland 'r == c || r + c == n'

The last command prints this:

```text
Not yet. The smallest failing size is 2.
It fails at 255 of the 256 sizes.

At size 9, it gets 16 of 81 squares wrong:

    target              yours               difference
    0 1 2 3 4 5 6 7 8   0 1 2 3 4 5 6 7 8   0 1 2 3 4 5 6 7 8
  0 ██· · · · · · · ██  ██· · · · · · · ·   · · · · · · · · ><
  1 · ██· · · · · ██·   · ██· · · · · · ██  · · · · · · · ><><
  2 · · ██· · · ██· ·   · · ██· · · · ██·   · · · · · · ><><·
  3 · · · ██· ██· · ·   · · · ██· · ██· ·   · · · · · ><><· ·
  4 · · · · ██· · · ·   · · · · ████· · ·   · · · · · ><· · ·
  5 · · · ██· ██· · ·   · · · · ████· · ·   · · · ><><· · · ·
  6 · · ██· · · ██· ·   · · · ██· · ██· ·   · · ><><· · · · ·
  7 · ██· · · · · ██·   · · ██· · · · ██·   · ><><· · · · · ·
  8 ██· · · · · · · ██  · ██· · · · · · ██  ><><· · · · · · ·

    ·  0 blue   ██ 1 white   >< wrong

The first is at r = 0, c = 8. It should be 1, but your formula gives 0.

Hint: this comparison may be off by one.
    r == c || r + c == n
                    ^^^^
Try:
    r == c || r + c == n - 1
Wrong squares would drop from 16 to 0 at size 9,
and from 65,280 to 0 over all sizes.

Length: 12 characters. Par is 14.
```

A reply has one hint at most. It points to a comparison that may be off by one, or it says that your
two colors may be swapped, as it does for `tmp/paint judge poland 'r<n/2'`. Par is the length to aim
for. Pictures are in color on a terminal with 256 colors, unless `NO_COLOR` is set.

## Making a puzzle
A teacher can make a puzzle from a formula, and hand out the file. `show` and `judge` take any name
that ends in `.puzzle` as such a file, and it plays just as the twelve do.

    tmp/paint make sweden.puzzle 'r == n/2 || c == n/3' --colors blue,yellow --sizes odd \
        --says 'A yellow cross on blue: the middle row, and column n / 3.'
    tmp/paint judge sweden.puzzle 'r == n/2'

| Option | What it takes |
|-|-|
| `--colors LIST` | Two to four different ones of white, black, red, blue, yellow and green, with commas between them. They're numbered from 0 |
| `--says TEXT` | The description, on one line. It can't be blank, or have a control character |
| `--sizes WHICH` | The tested sizes, up to 256: `all` (the default), `odd`, `even`, or a number from 3 to 32 for its multiples |
| `--size N` | The size that's shown, which has to be tested and at most 32. The default is the smallest tested size from 8 up |

`make` prints what `show` would, and par is the formula's length. It makes nothing if an argument is
bad, if the file exists, or if a square at a tested size has an error or a value that isn't a color.

**A determined student could read the hidden pictures out of the file.** It has the picture at every
tested size, and isn't encrypted, though it has nothing of the formula but its length. **A student
could also forge the file,** since its checksum only catches damage. So grade by your own copy.

**A disk error can leave the whole puzzle, even though `make` reports a failure.** That's because it
never removes a puzzle, which another `make` may have just saved. A kill or a disk error can also
leave a hidden file, `.NAME.….saving~`, which the next `make` of that name removes.

The program can only use the one file that you name, and Stet's runtime denies it any other. That
check is inside the process, so it isn't an operating system's sandbox.

## Grading with a script
A script can grade by the exit code. After the puzzle's name, `-h` and `--help` are refused, so a
student can't pass by handing in one of those.

| Code | What it means |
|-|-|
| 0 | The answer was accepted, or another command succeeded |
| 1 | The answer was rejected |
| 2 | The command, the formula or the puzzle's file couldn't be read, or `make` refused |
| 3 | The output was lost, or `make` couldn't write its file |
| 141 | The output went to a closed pipe |

A class's 1,000 typical answers take under a second in all. But a formula's length has no limit, and
nor has the time for its verdict, which can grow faster than the length does. Rejecting an answer
takes at most about five times as long as accepting it would, plus a second, so a costly answer may
get a poorer hint or none. The reply is the same on any machine.

**The longest time that's known is about half an hour, so a script needs a time limit of its own.**
That's for checkers and the answer below, followed by `/c` 65,500 times, which about fills the 128 KB
that Linux allows for an argument.

    ((c-1)*r*n*n+(~r&1^(r%8<1)^(r%8>6)^(r%8*!(r%8>>2)>2)))

## What's proved, and what's only tested
The judge works on many squares at once, in SIMD loops. It's held to a *plain evaluator*, which works
out one square at a time and defines what a formula means. A square is *wrong* if that evaluator
gives it an error, or any value but its color in the picture.

**These are proved,** for every parsed formula and every puzzle, including a teacher's:
- Every square gets the plain evaluator's value or error, even on overflow, and a verdict counts
  exactly the wrong squares. An error in an unchosen branch of `? :`, `&&` or `||` changes nothing.
- An answer is accepted exactly when no tested size has a wrong square. The reply starts with
  "Accepted!" and the exit code is 0 exactly then, unless the output is lost.
- Once the puzzle is open, every answer that can be parsed gets a verdict, and any other exits with 2.
  The code is also 2 if the command line is refused, or asks for help, after the puzzle's name.
- The size that's reported as the smallest failing one does fail, and no smaller tested size does.
- A hint's counts are true, both for the answer and for the text that it says to try.
- Only an answer that has the other color at every square of the shown picture is told to swap. It
  keeps its off-by-one hint instead if that would leave no wrong square.
- A verdict and its reply depend on no clock, and on nothing else outside the program.
- The picture that's shown has the colors that an answer is judged by.
- `make` reports a bad square exactly when there is one, and names the first at the smallest size.
- An answer to a made puzzle is accepted exactly when it paints what the teacher's formula does at
  every tested size, so that formula is accepted, right on par.
- Two formulas with the same pictures, length and options make the same file. That file reads back as
  the same puzzle, and is refused if any one byte has changed.
- The program only asks to read the named file, or for `make` to save it as a new one.

**These are checked on every run:**
- A hint has fewer wrong squares, both in the picture and in total. Its text is judged before it's
  offered, and it's proved that no hint skips that check.
- A puzzle's file is within 2 MB, has a description with no control character, and has a whole picture
  in its own colors for each tested size.

**These are only tested:**
- The program doesn't crash or hang, even on a crafted file, and keeps to the times above. The proofs
  are about runs that finish.
- The parser, the reading of the command line and the count of a formula's length are right.
- The plain evaluator's operators, the twelve pictures and their tested sizes are as described. The
  proofs take those as definitions. Each of the twelve has an answer at par.
- The built program's vector instructions do what the source says. Scripts compare them with Python.
- An answer gets a hint when there's one to give, and it's the best on the shortlist. The proofs rule
  out a false hint, but not a missing one. A swap's text is `!(…)`, and mends the whole picture.
- A good puzzle is saved and opened, and a file that was cut short or added to is refused.
- Saving leaves an existing file alone. A failing disk, a kill or a power cut leaves the whole puzzle
  or none, and only one of two makes at once succeeds.
- The choice of the size to draw, the drawing, and the rest of each reply's wording are right.

## Working on the program
NOTES.md has the rules that a change has to keep. These two commands check them:

    stet prove --thorough
    stet test --thorough --scripts

Without `--thorough`, the scripts get a much slower build, and their timings fail.
`python3 bench/class.py tmp/paint` times a class's answers. Each module in src/ starts by saying what
it's for, and these are the ones to read first:

| To follow | Read |
|-|-|
| A command | main, arguments and storage, and the tests in commands/ |
| What a formula means | formula and plain |
| A verdict | judge, grid and counter, and then feedback for its wording |
| A hint | hint, nudge, ranking and effort |
| A puzzle | puzzle and built_in, or custom, maker and puzzle_file for a teacher's |
| The compiler and its SIMD loops | lowering, circuit, program, machine, lines and bits |

The lemmas are in src/proofs/, and you needn't read them to trust the claims. src/answers.tests gives
away the answers.
