# stepper

`stepper` is for courses in which students learn what a function call means by rewriting expressions
on paper. It rewrites a small functional program one step at a time: by value, by name or in normal
order. A student can use it to see each step, and to find the first mistake in their own work. A
teacher can use it to mark a class.

To build it and run the examples on this page, enter these commands in the project's folder.

    $ stet build -o tmp/stepper
    $ export PATH="$PWD/tmp:$PATH"

## Seeing each step
`step` prints a reduction, and marks the part that each step rewrites. `-d` names a file of
definitions. `-o` names the order, which is `value`, `name` or `normal`. If you leave it out, `step`
works by value.

    $ stepper step -d examples/course.txt -o name 'square (1 + 2)'
       square (1 + 2)
    #  ^^^^^^^^^^^^^^ use the definition of square
    -> (1 + 2) * (1 + 2)
    #   ^^^^^ calculate
    -> 3 * (1 + 2)
    #       ^^^^^ calculate
    -> 3 * 3
    #  ^^^^^ calculate
    -> 9
    # After 4 steps by name: finished.

`compare` counts the steps in each order.

    $ stepper compare -d examples/course.txt 'first (fact 3) loop'
    order   steps  result
    value      33  # never finishes, as the next step gives the same expression
    name       25  6
    normal     25  6

    Fewest steps to finish: name, normal.

Every command takes `-d` any number of times. A definition may use names from any of the files,
whatever their order, but it ends with its own file. A name that's defined twice is refused, with
the file and line of the second.

## Marking a class
`mark SHEET FILE...` marks each student's file against a sheet. Besides blank lines and comments,
the sheet has an exercise on each line: a label of ASCII letters and digits, an order, 1 to 100
points, perhaps `brief`, and an expression. examples/sheet.txt has these two.

    [1a] name 4: square (1 + 2)
    [2] value 6 brief: fact 2

In a `brief` exercise, a line may take several steps if at most one is a call, which is a use of a
definition or a substitution. It counts as the fewest steps that give it, even if it also repeats
the line before.

In a student's file, a line that starts with `[1a]` begins that exercise's work, which may start on
the same line. One colon straight after the label is ignored, as in `[1a]: square 3`. Any other line
that starts with `[`, such as a label's second use, begins work that's skipped. Text before all of
these is ignored. Within work, a remark such as "done!" needs a `#` before it.

    $ stepper mark -d examples/course.txt examples/sheet.txt examples/ann.txt
    examples/ann.txt: 5/10
      [1a] 4/4 right
      [2] 1/6 wrong at line 9: You made 2 calls at once. Write one on each line.
      skipped from line 11

The other verdicts are `unfinished`, `unreadable at line 9` and `missing`. `--csv` prints just the
points, with a row for each file below a header such as `file,1a,2,total`. Names are written as they
were given, byte for byte, even one that isn't UTF-8 or that a spreadsheet would take for a formula.

Right, complete work gets all the points. Other work gets points × steps ÷ length, rounded down, but
at most all but one, and none if the length is 0. Only the steps before the first wrong or
unreadable line count. An exercise's length is its count of steps until it finishes, meets an error
or first comes back to an earlier expression.

An exercise's undefined names are allowed, but each is listed once on standard error. Its own come
first. Then come those in every definition that it names, directly or through others, whether or not
its reduction gets there.

The exit code is 0, whatever the points. It's 2 if a student's file can't be read, which is then
named and left out, or if the sheet is refused, and then nothing is marked. A sheet is refused if it
has no exercise, an unreadable line, a repeated label, or an exercise that's longer than 1,000 steps
or outgrows the limit on size.

### What to tell your students
These habits cost points.
- **Don't copy the sheet's whole line.** `[1a] name 4: square (1 + 2)` is unreadable. Write just the
  label, and then your work.
- **Use each label once.** Its first use counts, even if it has no work under it.
- **Don't write `==` between two steps.** It's read as a comparison, so write `=` or `->`.
- **Stop at your last expression.** A final full stop, or `...` after a loop, is unreadable.
- **Don't write `before = after` on each line.** That makes plain copies, and a plain copy can be a
  wrong step. Start each new line with `=` instead.
- **In brief work on a loop, come back to a line that you wrote.** It isn't enough to pass that
  expression on the way to another.

## Checking one reduction
`check` finds the first wrong step in a file, or in standard input if you give it `-`. Unlike
`step`, it needs `-o`, as it has no default order. The work has an expression on each line, or
several with arrows between them. What `step` prints is such a file. The first expression is
trusted, so compare it with the exercise yourself, or use `mark`.

    $ printf '%s\n' '(\x y. x y) y' '\y. y y' | stepper check -o name -
    Line 2 is the first wrong step by name.
    From
       (\x. \y. x y) y
    #  ^^^^^^^^^^^^^^^ substitute for x
    you wrote
    -> \y. y y
    but the next line is
    -> \y1. y y1
    A variable was captured by a parameter of the same name. Rename the parameter.
    # Not defined: y.

It also recognizes a step in the wrong place, several steps at once, lost parentheses, a missed or
shadowed variable, swapped arguments, a wrong calculation or branch, and slips in copying. A report
ends with any names that have no definition, in the line before the wrong step or else in the last
line. That changes no grade, but shows up a misspelling or a forgotten `-d`.

## How work is judged
These finer rules hold for both `check` and `mark`.

The arrows are `->`, `→`, `=>`, `⇒` and `=`. They may be mixed, and need no spaces. A line may also
start with one, or end with one after an expression. Two with nothing between them are unreadable,
and so is a line that has only an arrow. The `=` in `==`, `!=`, `/=`, `<=` or `>=` isn't an arrow,
and nor is the `->` that ends a function's parameters.

    $ printf '%s\n' '(\x -> x <= 2) 1 -> 1 <= 2 = true' | stepper check -o value -
    No mistakes in 2 steps by value, and the reduction is finished.

Each expression is judged as if it had a line of its own, so what this page says of a line of work
holds for each one. Those before an unreadable one still count. Reports give the number of the
file's line, and columns count from its start.

A line may just restate the one before, with other bound names, parentheses or spellings. A plain
copy, which differs only in its spacing, arrow and comments, passes too, with one exception. It's
wrong if the order's step doesn't give it, but rewriting some other part would. So by name,
`first 1 loop` written twice counts as evaluating `loop`. The work can't show whether a student
copied or rewrote. One who only copied that line is marked wrong, and one who evaluated `loop` but
wrote `(first 1) loop` passes.

The name `error` or `Error` by itself, straight after an expression whose next step fails, restates
that expression, as in `1 / 0 = error`. It's no step, and stands for that expression in reports and
for whatever follows. Anywhere else it's an ordinary name, so even `brief` work has to reach the
failing expression first. Work that stops there without the word is complete too.

Right work on a loop is complete once its last line is the same expression as an earlier one, with
at least one step between them. The report names the earliest such line.

    $ printf '%s\n' 'first 1 loop' 'first 1 loop' | stepper check -d examples/course.txt -o value -
    No mistakes in 1 step by value, and the reduction never finishes, as it has come back to line 1.

### In `mark` only
Work is judged as `check` would judge it, but it starts from the exercise. If an arrow comes before
its first expression, it's judged as if the sheet's expression had been copied out, word for word,
before that arrow. So that arrow may be alone on its line, though work that has only arrows is
unreadable. Otherwise the exercise is put before the work, unless it's the first line already.

This can misjudge a student who puts an arrow before a mere copy. For the exercise `first 1 loop`,
`[1] = first 1 loop` always counts as evaluating `loop`, which is the whole answer by value and a
wrong step by name.

## Exit codes and limits
The exit codes of `mark` are given under "Marking a class".

| Exit code | `step` | `check` |
|-|-|-|
| 0 | it finished | the work is right, and goes as far as it can or shows a loop |
| 1 | it met an error, such as `1 / 0` | a step is wrong |
| 2 | the input can't be read | the input can't be read |
| 3 | it repeats, or reached a limit | the work is right, but unfinished |

`compare` exits with 0 or 2. `--max-steps` sets when to give up: after 1,000 steps for `step` and
100,000 for `compare`, by default. An expression may have up to 10,000 parts, where a long number
counts as one for every three digits. Those limits don't keep every run small. Functions nested
thousands deep, or a definition with a thousand parameters, can take over a minute, and 2,000 copies
of a 100 KB name take 1 GB. Each plain copy of a line with thousands of calls can take a few
seconds, and so can a restated line of brief work with thousands of parts and hundreds of
calculations ahead of it. So limit time and memory if you check or mark strangers' work unattended.

## The language
| | |
|-|-|
| `square x = x * x` | A definition. It may be recursive, and go on over indented lines. |
| `\x y. x`, `λx -> x` | A function. A call of one takes a step for each argument. |
| `first 1 (-2)` | A call. A call of a definition takes all of its arguments in one step. |
| `* / %`, `+ -`, `== != < <= > >=` | Operators, tightest first, on whole numbers. `/` rounds down. |
| `if true then 1 else 2` | A conditional. |
| `y` | A name with no definition is an unknown, and stays as it is. |
| `# …` | A comment. |

Each of Unicode's space separators, such as a no-break space, counts as one ordinary space in all
that the commands read. A byte order mark at the start of any line of a file, or of standard input,
is ignored and takes no column.

Every order works from left to right, and evaluates operands and conditions.

| Order | Goes first | Rewrites in arguments | In function bodies and branches |
|-|-|-|-|
| `value` | the innermost | yes | no |
| `name` | the outermost | no | no |
| `normal` | the outermost | yes | yes, so `first 1` becomes `\b. 1` |

## What's proved, and what's tested
The code is proved to follow rules that are written as a textbook would give them, in
src/semantics.stet, src/shapes.stet, src/grammar.stet, src/work_rules.stet and `call_of` in
src/definitions.stet. A mistake in those would be one in the program too. To catch that, tests
compare each step with a separate stepper, and the points with a separate marker, on random
expressions and definitions.

### Proved
These start from the expressions and definitions that were read, and end at the answer that's
worked out. Most of the reading and reporting is only tested, as the next list says.

- **No capture.** A substitution or a call puts each argument in place of its parameter, and every
  other variable keeps its meaning. A definition can't see the parameters around its call. Renaming
  a parameter for printing doesn't change the expression.
- **Equality.** Two expressions count as equal exactly when they differ only in their bound names.
- **Each step** rewrites the first place that the order allows, by the rule for that place and with
  exact arithmetic. Nothing else changes but bound names.
- **Endings.** A reduction's count of steps leads to its last expression. It's "finished" exactly
  when no step is left, an error is the one that the next step meets, and it gives up only at a
  limit. If it "never finishes", it really does repeat after the stated number of steps.
- **Checking.** The first wrong line is always found, and no right line is called wrong. A line is
  right if it's the order's step or restates the line before. A plain copy doesn't count as
  restating if rewriting some part would give it.
- **Complete work.** Work with no wrong line is refused if it's empty or has an unreadable line.
  Otherwise it's complete exactly when its last line has no step, meets an error, or has come back
  to an earlier line after a step. If it has come back, the earliest such line is found, and the
  reduction from the first line really never finishes.
- **Points.** Full points, and the verdict `right`, go to exactly the work that's right and complete
  from the exercise. Such work ends where the exercise's reduction does, unless that never finishes.
  Other work gets the share that its right steps earn.
- **`error`** stands for the line before it exactly when that line's step fails, and the rules above
  hold for work that's read so. It never earns full points for an exercise whose reduction neither
  fails nor reaches that name.
- **Brief work.** A line counts as the fewest steps that give it with at most one call, within the
  limits on an exercise's length and size. Making an exercise `brief` never lowers the points.
- **Lengths.** The length that's found for an exercise is exact, and an exercise is only called too
  long or too large if it is.
- **Undefined names.** Those that are found for an exercise include every one that its reduction
  meets, and no defined name. It's only tested that `mark` prints them, in order and once each, and
  which of those that the reduction doesn't meet are among them.
- **Shared lines.** Work gets the same verdict and points whether or not its steps share lines. Only
  part of that is proved: once the expressions have been read, their line numbers don't change how
  they're judged or the points that they earn. Splitting a line into them is only tested.
- **Reading back.** Every expression that a command prints reads back as the same expression, when
  it's read by itself. `check` and `mark` first split a line at its arrows, and it's only tested
  that this never cuts an expression in two.

### Only tested
Tests check these on chosen and random inputs, but no proof covers them.

- **Reading files.** This covers the definitions, the sheet, splitting a student's file by its
  labels, numbering its lines, finding an arrow before the first expression, and telling which lines
  are plain copies. So it's only tested that splitting definitions among files changes no answer,
  and that no other file, and no work under another label, changes an exercise's points.
- **Reading what people type.** This covers spacing, Unicode's spaces, byte order marks, comments,
  spellings such as `λ` and `007` that the program doesn't print, and which operators bind tightest.
- **Reporting.** This covers the marked part and the words beside it, a renamed parameter's new
  name, the named mistake, the next line that `check` shows, line numbers, files' names, tables,
  totals and exit codes. That includes which verdict `mark` gives to work that isn't `right`.
- `step` and `compare` notice a cycle.
- A sheet is refused whenever an exercise grows too large.
- Orders that finish with a number finish with the same number.
- The program doesn't crash or hang, up to the largest expressions. The proofs cover every input on
  which it returns.

The limit of 10,000 parts is checked at run time, on the starting expression, each line of work and
each expression that a step gives. A definition may be larger, and then a step that uses it gives
up.

## Changing the program
`stet test --scripts` runs the tests, and `stet prove` proves the claims. Each file in src/ starts
by saying what it's for, and its own tests are beside it. The tests in src/end_to_end/ run whole
commands, and have a file for each command and for each rule that commands share. NOTES.md lists the
rules that must always hold, and the small ones that this page leaves out.
