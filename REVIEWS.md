# Reviews

## 2027-01-09, at aa16f00

### Bugs, worst first
**1. A `make` that fails can delete the puzzle that another has just made.** It takes two runs at
once with the same arguments, of which one can't write. In bash:

    m() { ./paint make a.puzzle 'r%2' --colors red,blue --says x; }
    for i in $(seq 200); do
      rm -f a.puzzle; (ulimit -f 8; m) >/dev/null 2>&1 &
      m >/dev/null 2>&1; code=$?; wait
      [ $code = 0 ] && [ ! -e a.puzzle ] && echo lost
    done

- Right: the run that exits with 0 leaves its file. By rule 10, `make` never changes a file that exists.
- Seen: one run exits with 0, the other with 3, and there's no a.puzzle. The loop lost it 12 and 43
  times in 200. It's rare in real use, and making the puzzle again mends it.
- With a full disk, it was lost 3 times in 3. Start one run under `strace -e inject=pwrite64:error=ENOSPC
  -e inject=unlinkat:delay_exit=1000000:when=1`, and the other half a second later. a.puzzle is there
  after the second, and gone once the first has said "the disk is full".

**2. The time doesn't always grow in proportion to an answer's length.** This is minor, since only a
contrived answer showed it. Judge `r<c?1:r+c<n?2:`, repeated and then followed by `c`, for rings.

- Right: README.md says that it does, and test/growth.py allows 32 times as long for 8 times the length.
- Seen: 1,142 repeats take 0.34 s, 2,285 take 0.71 s, 4,571 take 8 s and 9,142 take 41 s. That's 120
  times as long for 8 times the length.

### Known gaps, for the owner to decide
- **One answer can hold up a grading script for minutes,** as time has no limit. For scotland, take
  `max(c^r,4-n)>(` 8,000 times, then `r+c` and the closing parentheses. It's rejected, with a hint,
  in 214 s, though it's accepted in 11 s by a puzzle made from it. At 266 levels, or 4 KB, it takes 7 s.
- **The swap hint can mislead** (NOTES.md's second question). For diamond, `abs(r-5)+abs(c-5)<=5` is
  told to swap, and then gets all 121 squares of the shown picture wrong, where it had none wrong.
- **`judge poland -h` exits with 0,** so a grading script that leaves out `--` passes that answer.
- **A forged puzzle is believed.** With one square changed and the checksum mended, a wrong answer
  was accepted.
- **Ctrl-C or a kill during `make` can leave a hidden `.NAME.….saving~`** of up to 1.5 MB beside the
  puzzle. The next `make` of that name removes it. The puzzle itself was always whole or absent.

The other named gaps are as described, and do little harm: a hint can make a smaller size fail, and
a hint behind a nest 1,000 deep is missed.

### Tried, with nothing found
- 8,600 near, swapped, memorized and random answers to the twelve and to 257 made puzzles, against a
  separate parser and evaluator at every tested size. The verdict, counts, pictures, length and choice
  of hint all agreed, as did the square named in 184 refusals by `make`.
- 160,000 random formulas and 5,000 random nests, for panics. Realistic memorized answers of up to
  107 KB took 5 s at most, and nearly all took under a second.
- Formulas and descriptions that look like options, or have odd Unicode or bytes that aren't UTF-8.
- Odd file names, links, a pipe, and 6,000 runs on files that were cut short, added to or crafted.
- Eight makes of one file at once, closed or full output, and color on a terminal.

## 2027-01-09, a second look, at 4187a9e
The code hasn't changed since the review above, so its two bugs stand. This one looked elsewhere, and
found no wrong verdict, picture or hint.

### Bug
**A `make` that fails can leave an empty hidden file.** This is very minor, and only an injected disk
error showed it:

    strace -o /dev/null -e inject=fstat:error=EIO:when=1 \
      ./paint make a.puzzle 'r%2' --colors red,blue --says x

- Right: exit code 3 and no new file, by rule 10.
- Seen: exit code 3, and an empty `.a.puzzle.….saving~`, 3 times in 3. The next `make` of that name
  removes it.

### Known gaps, for the owner to decide
- **An answer that's copied out of the puzzle's file can be accepted.** README.md warns that the hidden
  pictures can be read, and with few sizes they all fit in one answer. For `(r*r*c+n*c*c+r)%251<125`
  with `--sizes 32`, ten lines of Python turned the file into a table of 107,855 characters. It's
  accepted and exits with 0, even by the teacher's own copy. Only its length gives it away.
- **NOTES.md's first open question has an example that doesn't show it.** For poland,
  `n==8 ? r<4 : r>=n/2` is told to try `n==7`, which leaves no wrong square, so the ticket wouldn't
  give it the swap hint either. `n-8 ? r>=n/2 : r<4` does show it: it's swapped, and is told to try
  `r<=4`. That does little harm, since swapping it fails at 127 of the 128 sizes.

### Tried, with nothing found
- 36,000 answers to 9,000 made puzzles, against an evaluator in C, with numbers at the edges of
  overflow, errors inside long chains, and comparisons at the rows and sizes where a grid is split.
  The verdict, counts, first wrong square and choice of hint all agreed, as did 7,000 refusals by
  `make`. 3,600 of the answers ran without AVX-512, under valgrind.
- 11,500 one-token slips in the twelve par answers, plain and negated, of which 3,300 parse. Only a
  swap hint differed from the build before the ticket, and each hint was typed in until none was left.
  That build also makes the same bytes of a puzzle.
- The twelve par answers, against pictures drawn from the descriptions' words, at every tested size.
- Time: pixel art of up to 32 by 32, written in seven ways, took 2.4 s at most to make or judge. A
  search of 64,000 formulas for the slowest of up to 600 characters reached 0.15 s, with no panic.
- Confinement: options before the file, `--`, `..`, linked folders, the longest name and a deleted
  working folder. A link, a pipe or a folder at the temporary file's name harms no other file.
- A puzzle that's overwritten while it's judged, 3,000 times. Each run judged one whole version, or
  refused the file.
- Nine kinds of error in each system call on a file, also as on a disk with no hard links or no
  exclusive rename. None harmed an existing file, or left a damaged puzzle.
- Every Unicode character in a description, and every control, space and format one in an answer.
