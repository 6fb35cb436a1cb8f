# Reviews

## 2027-01-08, at 1f62481
No bug was found.

### What was tried, on the built program
- About 22,000 drawn exercises, against a separate stepper and marker written for this review. Each
  step, its carets, `step | check -`, the exit codes, the first wrong line and the points all
  agreed. The work was plain and brief, with spoiled, skipped, copied and unreadable steps, on
  shared and separate lines, with mixed arrows, spellings, spacing and line ends.
- By hand: arrows beside comparisons, minus signs, functions and comments; their columns; most kinds
  of advice; faulty sheets; exercises of 1,000 and 1,001 steps; highlighting on a terminal.
- Files reached through links and pipes, given twice, empty, missing or not UTF-8, among good ones;
  odd names in CSV; the sheet handed in as work.
- Church numerals, fixed points, Ackermann and runaway recursion (13 s at most, but see 6). A class
  of 3,000, and hand-ins of several megabytes or with the largest expressions (under a second each).

### For the owner to decide
Each of these follows README.md or NOTES.md, but could hurt a user. The worst is first. They use
examples/course.txt, except in 1.

1. **A forgotten `-d` can change a class's points with no warning.** Give `mark` only a file with
   `cube x = x * square x`, and the sheet `[1] value 5: cube 2`. The right work
   `[1] cube 2 = 2 * square 2 = 2 * (2 * 2) = 2 * 4 = 8` gets 4/5, "wrong". Work that stops at
   `2 * square 2` gets 5/5, where it earns 1/5. Nothing goes to standard error, though `check` says
   "Not defined: square". Should `mark` also list undefined names in the definitions that an
   exercise uses?
2. **A first step that gives the exercise again is taken for copying it out,** even after an arrow.
   For `[1] value 5: first 1 loop`, the work `[1] = first 1 loop` is the whole answer, but gets 0/5,
   "unfinished". For the same exercise by name, `[1] = first 1 loop = 1` evaluates the argument,
   but gets 5/5. Should a leading arrow mean that the exercise comes before it?
3. **A label that isn't recognized costs the exercise before it too.** With examples/sheet.txt and
   right work for both exercises, put a no-break space or a byte order mark before `[2]`, as pasting
   or joining files can. The total falls from 10/10 to 3/10: `[1a]` is "unreadable" and `[2]` is
   "missing". With `--csv`, nothing shows why. Should those count as indentation?
4. **Starting from the sheet loses every point.** `[1a] name 4: square (1 + 2)` with right steps
   after it is "unreadable", 0/4. And if the file first lists the bare labels, the work under their
   second use is skipped. Should a copy of the sheet's line, or a label with no work, be passed over?
5. **`==` used as an arrow is called a wrong step.** For `[1] value 4: square 3`, the work
   `[1] square 3 == 3 * 3 == 9` gets 0/4, "wrong", with no advice. It's read as one comparison, as
   the open question in NOTES.md says. Should there be advice for it?
6. **A one-line definition can reach README.md's "over a minute".** With
   `eat a b c d e f g h = eat`, `step -o normal eat` took 68 s for its 1,000 steps.
