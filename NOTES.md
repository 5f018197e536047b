# Notes

## Open questions
SPEC.md is a brief, so these were decided here. The owner may want them otherwise.
- **What does overflow do?** Numbers have 32 bits and wrap. Only a division by zero, or a shift by
  a count outside 0 to 31, is an error.
- **Which sizes are hidden?** Every size up to 256 that suits the picture, such as every odd one if
  it has a middle square. So "the smallest failing size" has no untested size below it that the
  puzzle allows.
- **Which mismatches must a hint reduce?** Both those in the difference picture that the player is
  looking at, and the total over all tested sizes. Some other size may still get worse, even one
  that passed: for scotland, `r+c<=n` is told to try `r+c<n`, and then first fails at size 2, not 3.
  The alternative is to give no hint there.
- **Should `paint judge PUZZLE -h` exit with 0?** It does, as any request for help does. So a script
  that passes a student's answer without `--` before it would take `-h` for an accepted answer. The
  alternative is to read whatever follows the puzzle as a formula.
- **How long may one answer take?** There's no limit. The longest that fit in an argument can take
  tens of seconds, if they're all arithmetic that mixes `r`, `c` and `n`. The alternative is to
  refuse an answer over some length.
- **Is `r & 1 == 0` read as in C?** No. Bit operators bind tighter than comparisons, as in Python
  and Rust, because C's order is a trap for students.

## Rules that must always hold
1. Every square gets exactly what a plain evaluator would give it, including on overflow.
2. My answer is accepted if it matches at every tested size, and only then.
3. An error in a branch that wasn't chosen never fails my answer.
4. If I type in a hinted change, I really get fewer mismatches.
5. The size that I'm told is the smallest failing one does fail, and no smaller tested size does.
6. Every puzzle can be solved, in as few characters as its par says.

## Other rules
src/language.txt, which `paint language` prints, has the rules for formulas and for the score.
- A value has to equal a color's number. It isn't reduced to fit the palette.
- A decimal number is at most 2147483647, and a leading zero doesn't make it octal. A hex or binary
  one is any pattern of 32 bits, so `0xffffffff` is -1.
- Only ASCII's spaces, tabs, line ends and form feeds count as spaces. An error shows any other
  space, or a control character, as �.
- If a square has several errors, the first from the left is reported, with operands before their
  operator.
- The difference picture is at the size that was shown if that fails, and otherwise at the smallest
  failing size. Above 12 by 12, it's cropped around the first wrong square.
- A hint moves one comparison by one. Of the 16 such edits that do the most for the picture, it's the
  one that leaves the fewest wrong squares in total. If none helps both, there's no hint.
- The search for a hint goes from the left, and stops after a fixed amount of work. So in an answer
  that's nested many hundreds deep, it may miss a later comparison. The verdict is never cut short.
- `draw` has four colors, and takes the same sizes as the judge, 1 to 256.
- Nothing is saved between runs.
