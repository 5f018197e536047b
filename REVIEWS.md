# Reviews

## 2027-01-09, at aa16f00

### Bugs, worst first
**1. A `make` that fails can delete the puzzle that another has just made.** It takes two runs at
once with the same arguments, of which one can't write. In bash:

    m() { ./paint make a.puzzle 'r%2' --colors red,blue --says x; }
    for i in $(seq 200); do
      rm -f a.puzzle; (ulimit -f 8; m) >/dev/null 2>&1 &
      m >/dev/null 2>&1; code=$?; wait
      [ $code = 0 ] && [ ! -e a.puzzle ] && echo lost
    done

- Right: the run that exits with 0 leaves its file. By rule 10, `make` never changes a file that exists.
- Seen: one run exits with 0, the other with 3, and there's no a.puzzle. The loop lost it 12 and 43
  times in 200. It's rare in real use, and making the puzzle again mends it.
- With a full disk, it was lost 3 times in 3. Start one run under `strace -e inject=pwrite64:error=ENOSPC
  -e inject=unlinkat:delay_exit=1000000:when=1`, and the other half a second later. a.puzzle is there
  after the second, and gone once the first has said "the disk is full".

**2. The time doesn't always grow in proportion to an answer's length.** This is minor, since only a
contrived answer showed it. Judge `r<c?1:r+c<n?2:`, repeated and then followed by `c`, for rings.

- Right: README.md says that it does, and test/growth.py allows 32 times as long for 8 times the length.
- Seen: 1,142 repeats take 0.34 s, 2,285 take 0.71 s, 4,571 take 8 s and 9,142 take 41 s. That's 120
  times as long for 8 times the length.

### Known gaps, for the owner to decide
- **One answer can hold up a grading script for minutes,** as time has no limit. For scotland, take
  `max(c^r,4-n)>(` 8,000 times, then `r+c` and the closing parentheses. It's rejected, with a hint,
  in 214 s, though it's accepted in 11 s by a puzzle made from it. At 266 levels, or 4 KB, it takes 7 s.
- **The swap hint can mislead** (NOTES.md's second question). For diamond, `abs(r-5)+abs(c-5)<=5` is
  told to swap, and then gets all 121 squares of the shown picture wrong, where it had none wrong.
- **`judge poland -h` exits with 0,** so a grading script that leaves out `--` passes that answer.
- **A forged puzzle is believed.** With one square changed and the checksum mended, a wrong answer
  was accepted.
- **Ctrl-C or a kill during `make` can leave a hidden `.NAME.….saving~`** of up to 1.5 MB beside the
  puzzle. The next `make` of that name removes it. The puzzle itself was always whole or absent.

The other named gaps are as described, and do little harm: a hint can make a smaller size fail, and
a hint behind a nest 1,000 deep is missed.

### Tried, with nothing found
- 8,600 near, swapped, memorized and random answers to the twelve and to 257 made puzzles, against a
  separate parser and evaluator at every tested size. The verdict, counts, pictures, length and choice
  of hint all agreed, as did the square named in 184 refusals by `make`.
- 160,000 random formulas and 5,000 random nests, for panics. Realistic memorized answers of up to
  107 KB took 5 s at most, and nearly all took under a second.
- Formulas and descriptions that look like options, or have odd Unicode or bytes that aren't UTF-8.
- Odd file names, links, a pipe, and 6,000 runs on files that were cut short, added to or crafted.
- Eight makes of one file at once, closed or full output, and color on a terminal.
