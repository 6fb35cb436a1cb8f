# Notes

## Rules that must always hold
1. Substitution never captures a free variable.
2. Expressions that differ only in their bound names count as equal, and no others do.
3. Each step rewrites exactly the place that the chosen order requires, and that's the part marked.
4. Every printed expression reads back in as the same expression.
5. A student's right step is never called wrong, and the first wrong one is never passed over.
6. Orders that finish with a number finish with the same number.
7. Work is said never to finish only if the reduction from its first line really never does.
8. Splitting definitions among files changes no answer, and nor does swapping ordinary spaces for
   any of Unicode's space separators.
9. Full points go to exactly the work that's right and complete from the exercise that was set. So
   `error` never earns them for an exercise whose reduction neither fails nor reaches that name.
10. No other file, and no work under another label, changes an exercise's points.
11. Making an exercise `brief` never lowers anyone's points.
12. Work gets the same verdict and the same points whether or not its steps share lines.
13. If an exercise's reduction meets an undefined name, `mark` has listed it.

## Other rules that a user would notice
- `True`, `False` and `/=` are read as `true`, `false` and `!=`. Names are ASCII.
- A definition's parameters have to differ. A file that's given twice defines its names twice.
- A file's lines may end with LF, CR LF or CR, and may start with several byte order marks.
- By value, an argument that's stuck on an unknown, such as `y + 1`, counts as evaluated.
- An operator or a conditional fails only once its operands are values, so `true + y` just stops.
- Normal order fails at an error even inside a function's body, or in a branch that's not chosen.
- A parameter hides a definition of the same name. It's renamed only if it would capture a variable,
  or a defined name that a step brings in, and takes the first of x1, x2… that isn't in use there.
- A cycle may go round a few times before `step` or `compare` notices it.
- An arrow splits a line even inside parentheses, so `(1 + 2 = 3) * 3` is unreadable. Two arrows
  with nothing between them are reported at the second. `==>` is two arrows, and so is `==` at the
  start of a line. But one arrow may end a line and another start the next.
- A line that the order's step gives counts as a step even if it also restates the line before. So
  `loop` and then `(loop)` shows a loop.
- Blank lines and comments between a line and its copy leave it a plain copy, but an `error` that
  restates the line doesn't.
- `error` restates a failing expression even if it's in parentheses, or has a definition.
- `check` reports a wrong step even if a later line can't be read. If several mistakes fit, it names
  a wrong place first, then skipped steps (up to 1,000), then a slip. If none fits, it names none. A
  wrong plain copy counts as a step at the leftmost part that would give it, with any bound names.
- `mark` needs at least one student's file, and marks one that's given twice both times. It doesn't
  take `-` for standard input.
- A sheet's line may be indented, spaced freely outside its label, and end with a comment. Points
  are plain digits. A sheet with no exercise is refused at line 1.
- After an exercise's own undefined names, `mark` lists those of the nearest definitions first. It
  lists none for a student's work, or for a sheet that it refuses.
- Labels are compared exactly, so `[1A]` and `[ 1a ]` aren't `[1a]`. A colon after a space, or a
  second colon, makes the work unreadable.
- In brief work, using a definition is a call even if it has no parameters, or is short of arguments
  in normal order.
- On standard error, a byte of a file's name that isn't UTF-8 is written as an escape, like `\x{e9}`.
