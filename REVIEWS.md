# Reviews

## 2027-01-08, at 1f62481
No bug was found.

### What was tried, on the built program
- About 22,000 drawn exercises, against a separate stepper and marker written for this review. Each
  step, its carets, `step | check -`, the exit codes, the first wrong line and the points all
  agreed. The work was plain and brief, with spoiled, skipped, copied and unreadable steps, on
  shared and separate lines, with mixed arrows, spellings, spacing and line ends.
- By hand: arrows beside comparisons, minus signs, functions and comments; their columns; most kinds
  of advice; faulty sheets; exercises of 1,000 and 1,001 steps; highlighting on a terminal.
- Files reached through links and pipes, given twice, empty, missing or not UTF-8, among good ones;
  odd names in CSV; the sheet handed in as work.
- Church numerals, fixed points, Ackermann and runaway recursion (13 s at most, but see 6). A class
  of 3,000, and hand-ins of several megabytes or with the largest expressions (under a second each).

### For the owner to decide
Each of these follows README.md or NOTES.md, but could hurt a user. The worst is first. They use
examples/course.txt, except in 1.

1. **A forgotten `-d` can change a class's points with no warning.** Give `mark` only a file with
   `cube x = x * square x`, and the sheet `[1] value 5: cube 2`. The right work
   `[1] cube 2 = 2 * square 2 = 2 * (2 * 2) = 2 * 4 = 8` gets 4/5, "wrong". Work that stops at
   `2 * square 2` gets 5/5, where it earns 1/5. Nothing goes to standard error, though `check` says
   "Not defined: square". Should `mark` also list undefined names in the definitions that an
   exercise uses?
2. **A first step that gives the exercise again is taken for copying it out,** even after an arrow.
   For `[1] value 5: first 1 loop`, the work `[1] = first 1 loop` is the whole answer, but gets 0/5,
   "unfinished". For the same exercise by name, `[1] = first 1 loop = 1` evaluates the argument,
   but gets 5/5. Should a leading arrow mean that the exercise comes before it?
3. **A label that isn't recognized costs the exercise before it too.** With examples/sheet.txt and
   right work for both exercises, put a no-break space or a byte order mark before `[2]`, as pasting
   or joining files can. The total falls from 10/10 to 3/10: `[1a]` is "unreadable" and `[2]` is
   "missing". With `--csv`, nothing shows why. Should those count as indentation?
4. **Starting from the sheet loses every point.** `[1a] name 4: square (1 + 2)` with right steps
   after it is "unreadable", 0/4. And if the file first lists the bare labels, the work under their
   second use is skipped. Should a copy of the sheet's line, or a label with no work, be passed over?
5. **`==` used as an arrow is called a wrong step.** For `[1] value 4: square 3`, the work
   `[1] square 3 == 3 * 3 == 9` gets 0/4, "wrong", with no advice. It's read as one comparison, as
   the open question in NOTES.md says. Should there be advice for it?
6. **A one-line definition can reach README.md's "over a minute".** With
   `eat a b c d e f g h = eat`, `step -o normal eat` took 68 s for its 1,000 steps.

## 2027-01-08, at 72d7fce
One small bug was found. It changes no points.

### Bug
1. **`mark` changes a file's name if it isn't UTF-8.** An old zip archive can give such names, as
   with José in Latin-1.

       cp examples/ann.txt "$(printf 'Jos\351.txt')"
       stepper mark --csv -d examples/course.txt examples/sheet.txt Jos*.txt

   The row should start with the name's own bytes, `Jos`, E9, `.txt`, since README.md says "Names
   are written as they were given". The program wrote F4 8F BB A9 (U+10FEE9, a private-use
   character) in place of E9, with no warning and exit code 0. So the row names a file that doesn't
   exist, and a script can't match the points to the hand-in. The report without `--csv` does the
   same.

### What was tried, on the built program
- Advice, on about 48,000 drawn wrong steps, made by a separate stepper: captures, missed, shadowed
  and kept parameters, swapped arguments, wrong places, branches and calculations, skipped steps,
  dropped context and junk. All were called wrong, and none crashed. The known mistakes were named
  about 98 times in 100. In the samples read, the rest had no advice, or advice that also fitted.
- `compare`'s counts for 5,000 drawn expressions, with the definitions shuffled across two files.
  The notes on renaming in 2,600 drawn steps, which appeared exactly when a name would be captured.
- The command line: negative expressions, `-d` on both sides of the command, each form of an option,
  the ends of `--max-steps`, forced colour in a pipe, a full disk, and few file descriptors.
- Layout and faults in definitions, control characters and Unicode spaces beside arrows, UTF-16.
- Wrong steps whose right line would be up to 30,000 deep (17 s at most). 100,000 definitions, 5,000
  exercises, 400,000 steps of work and a number of 4 million digits (under a second each). Twenty
  plain copies of a line with 3,000 calls took 25 s, as README.md warns.

### For the owner to decide
These are in addition to the six above. Each follows README.md or NOTES.md, but could hurt a user.
The worst is first. They use examples/course.txt.

1. **Writing each step as `before = after` can lose points.** It's a natural style now that steps
   share lines, and it usually passes. But for `[1] name 6: (\x. first x loop) 1`, this right work
   gets 3/6 and "You evaluated an argument", as its second line starts with a plain copy:

       [1] (\x. first x loop) 1 = first 1 loop
       first 1 loop = 1

   Should a copy pass if it starts a line and an arrow follows it? That would be an exception to
   "the same points whether or not its steps share lines".
2. **Saying that a reduction fails costs points, and saying nothing earns them.** For
   `[1] value 4: first 1 (1 / 0)`, the work `[1] first 1 (1 / 0) = error` gets 0/4, "wrong", with no
   advice. `[1] # an error: division by zero` gets 0/4, "missing". But only copying the exercise
   out gets 4/4, as it does for any exercise of length 0. Should there be a way to write an error,
   or a warning to the teacher about an exercise with no steps?
3. **A full stop after the answer loses the last step too.** For `[1] value 4 brief: square 3`, the
   work `[1] square 3 = 9.` gets 0/4, "unreadable". Should a final full stop be ignored, as the
   colon after a label is?
4. **Brief work can go right round a loop and be "unfinished".** With `flip n = flip (1 - n)` and
   `[1] value 4 brief: flip (1 - 0)`, the work `[1] flip (1 - 0) = flip 0 = flip 1` gets 3/4. It
   takes five right steps where the length is four, but passes its first line within a line. Should
   that be complete?
