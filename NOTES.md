# Notes

## Rules that must always hold
1. Every square gets exactly what a plain evaluator would give it, including on overflow.
2. My answer is accepted if it matches at every tested size, and only then. Unless I ask for help
   before naming the puzzle, `judge` exits with 0 only for an accepted answer.
3. An error in a branch that wasn't chosen never fails my answer.
4. If I type in a hinted change, I really get fewer mismatches.
5. If my answer paints the picture that I was shown, I'm never told that its colors are swapped.
6. The size that I'm told is the smallest failing one does fail, and no smaller tested size does.
7. A verdict is never cut short, and a reply never depends on the machine's speed.
8. Every puzzle can be solved, in as few characters as its par says. If I made the puzzle, an answer
   is accepted exactly when it paints what my formula paints at every tested size, so my own formula
   is right on par.
9. A puzzle's file tells nothing of my formula but its pictures and its length. Two formulas that
   agree in those, given the same options, make the same bytes.
10. A file that's missing, isn't a puzzle, was cut short or added to, or has any one byte changed gets
    no picture and no verdict. No file may crash the program, or get its control characters printed.
11. `make` never changes a file that exists, and never removes a puzzle, even one that another `make`
    has just saved. If it refuses, or can't write its file, it prints nothing on standard output and
    leaves no new file, with two exceptions. A disk error can leave the whole puzzle, though the exit
    code is 3. And a kill or a disk error can leave the hidden file that the puzzle is written to first.
12. The program is confined, as it runs, to the one file that's named.

## Other rules
### Formulas
src/language.txt, which `paint language` prints, has the operators, the errors and the score.
- A decimal number is at most 2147483647, and a leading zero doesn't make it octal. A hex or binary
  one is any pattern of 32 bits, so `0xffffffff` is -1.
- Only ASCII's spaces, tabs, line ends and form feeds count as spaces. An error shows any other
  space, or a control character, as �.
- If a square has several errors, the first from the left is reported, with operands before their
  operator.
- A value has to equal a color's number. It isn't reduced to fit the palette.
- `draw` has four colors, and takes any size from 1 to 256.

### Judging
- PUZZLE is `judge`'s first operand, whether or not there's such a puzzle. As the answer, `-h` or
  `--help` is refused before the puzzle is opened. Beside an answer, it's one argument too many.
- The difference picture is at the size that was shown if that fails, and otherwise at the smallest
  failing size. Above 12 by 12, it's cropped around the first wrong square.
- A typical answer to a teacher's puzzle is judged and hinted in under a tenth of a second.

### Hints
- A hint has to reduce both the mismatches in the difference picture and the total over all tested
  sizes. Some other size may still get worse, even one that passed: for scotland, `r+c<=n` is told
  to try `r+c<n`, and then first fails at size 2, not 3.
- An off-by-one hint moves one comparison by one. Of the 16 such edits that do the most for the
  picture, it's the one that leaves the fewest wrong squares in total.
- The search for that edit goes from the left, and stops after a fixed amount of work. So in an answer
  that's nested many hundreds deep, it may miss a later comparison.
- That search also has a budget, which is spent by estimates and not by a clock. If the budget can't
  pay for the 16 totals, the hint is the edit that does the most for the picture. If it can't pay to
  rank the edits or to judge the winner, there's no off-by-one hint. A swap is always tried.
- An answer is swapped if the puzzle has just two colors, and the answer gives the other one at every
  square of the size that was shown, including those that are cropped. An error, or a value that isn't
  a color, isn't the other color. A puzzle that has more colors but uses only two doesn't count.
- A swapped answer is told to try `!(`, its text on one line, and `)`, unless an off-by-one hint would
  leave no wrong square at any size. A swap is only hinted if it lowers the total. For poland,
  `n-8 ? r>=n/2 : r<4` is swapped at size 8 and right at every other, so it gets its off-by-one hint.

### Making a puzzle
- Nothing is saved but the file that `make` writes, which has at most 2,000,000 bytes.
- `make` names the first square, row by row, of the smallest tested size at which its formula has an
  error or gives no color. A color that the formula never gives is allowed, and is in the key.
- In a description, the line and paragraph separators, the marks that change the direction of text
  and bytes that aren't UTF-8 all count as control characters. Unicode's spaces count as blank.
- `--colors` takes names in lower case, with no spaces.
- A par of 1 is shown as "1 character".
- A `.puzzle` that's a folder, a pipe or a device is refused. `make` counts any of those, or a link
  that leads nowhere, as a file that exists.
- If `make` has written its file and then loses its output, it exits with 3 and the file stays.
