# stepper

Rewrites a small functional program one step at a time: by value, by name or in normal order. It
also compares the three, and checks a reduction that a student has written.

`stet build` writes the program to tmp/main. Put that on your PATH as `stepper`.

## Using it
`step` marks the part that each step rewrites. `-d` names a file of definitions, and `-o` the order:
`value` (the default), `name` or `normal`.

    $ stepper step -d examples/course.txt -o name 'square (1 + 2)'
       square (1 + 2)
    #  ^^^^^^^^^^^^^^ use the definition of square
    -> (1 + 2) * (1 + 2)
    #   ^^^^^ calculate
    -> 3 * (1 + 2)
    #       ^^^^^ calculate
    -> 3 * 3
    #  ^^^^^ calculate
    -> 9
    # After 4 steps by name: finished.

Every command takes `-d` any number of times. A definition may use names from any of the files,
whatever their order, but it ends with its own file. A name that's defined twice is refused, with
the file and line of the second.

`compare` counts the steps in each order.

    $ stepper compare -d examples/course.txt 'first (fact 3) loop'
    order   steps  result
    value      33  # never finishes, as the next step gives the same expression
    name       25  6
    normal     25  6

    Fewest steps to finish: name, normal.

`check` reads a file, or standard input for `-`, with an expression on each line. A line may start
with `->` or `=`. What `step` prints is such a file. The first line is trusted, so compare it with
the exercise yourself.

    $ printf '%s\n' '(\x y. x y) y' '\y. y y' | stepper check -o name -
    Line 2 is the first wrong step by name.
    From
       (\x. \y. x y) y
    #  ^^^^^^^^^^^^^^^ substitute for x
    you wrote
    -> \y. y y
    but the next line is
    -> \y1. y y1
    A variable was captured by a parameter of the same name. Rename the parameter.
    # Not defined: y.

It also recognizes a step in the wrong place, several steps at once, lost parentheses, a missed or
shadowed variable, swapped arguments, a wrong calculation or branch, and slips in copying. A report
ends with any names that have no definition, in the line before the wrong step or else in the last
line. That changes no grade, but shows up a misspelling or a forgotten `-d`.

A line may just restate the one before, with other bound names, parentheses or spellings. A plain
copy, which differs only in its spacing, arrow and comments, passes too, with one exception. It's
wrong if the order's step doesn't give it, but rewriting some other part would. So by name,
`first 1 loop` written twice counts as evaluating `loop`. The work can't show whether a student
copied or rewrote. One who only copied that line is marked wrong, and one who evaluated `loop` but
wrote `(first 1) loop` passes.

Right work on a loop is complete once its last line is the same expression as an earlier one, with
at least one step between them. The report names the earliest such line.

    $ printf '%s\n' 'first 1 loop' 'first 1 loop' | stepper check -d examples/course.txt -o value -
    No mistakes in 1 step by value, and the reduction never finishes, as it has come back to line 1.

| Exit code | `step` | `check` |
|-|-|-|
| 0 | it finished | the work is right, and goes as far as it can or shows a loop |
| 1 | it met an error, such as `1 / 0` | a step is wrong |
| 2 | the input can't be read | the input can't be read |
| 3 | it repeats, or reached a limit | the work is right, but unfinished |

`compare` exits with 0 or 2. `--max-steps` sets when to give up: after 1,000 steps for `step` and
100,000 for `compare`, by default. An expression may have up to 10,000 parts, where a long number
counts as one for every three digits. Those limits don't keep every run small. Functions nested
thousands deep, or a definition with a thousand parameters, can take over a minute, and 2,000 copies
of a 100 KB name take 1 GB. Each plain copy of a line with thousands of calls can take a few
seconds. So limit time and memory if you check strangers' work unattended.

## The language
| | |
|-|-|
| `square x = x * x` | A definition. It may be recursive, and go on over indented lines. |
| `\x y. x`, `λx -> x` | A function. A call of one takes a step for each argument. |
| `first 1 (-2)` | A call. A call of a definition takes all of its arguments in one step. |
| `* / %`, `+ -`, `== != < <= > >=` | Operators, tightest first, on whole numbers. `/` rounds down. |
| `if true then 1 else 2` | A conditional. |
| `y` | A name with no definition is an unknown, and stays as it is. |
| `# …` | A comment. |

Every order works from left to right, and evaluates operands and conditions.

| Order | Goes first | Rewrites in arguments | In function bodies and branches |
|-|-|-|-|
| `value` | the innermost | yes | no |
| `name` | the outermost | no | no |
| `normal` | the outermost | yes | yes, so `first 1` becomes `\b. 1` |

## What's proved, and what's tested
The proofs cover every input on which the code returns. That it doesn't crash or hang is only
tested, up to the largest expressions.

src/semantics.stet, src/shapes.stet and `call_of` in src/definitions.stet state the rules as a
textbook would, and src/grammar.stet the syntax. The code is proved to follow them, so a mistake in
them would be one in the program too. To catch that, tests compare each step with a separate stepper
that works on names, using drawn expressions and drawn definitions.

- **No capture.** It's proved that a substitution, or a call with any number of arguments, gives the
  body with each parameter standing for what its argument did, and that every other variable keeps
  its meaning. A definition can't see the parameters around its call, and the names chosen for
  printing mean the same expression. That definitions are stored as their files give them, however
  they're split among files, and which new name a parameter gets, are only tested.
- **Equality.** Two expressions are proved to count as equal exactly when they match with their
  bound names rubbed out.
- **Each step** is proved to rewrite the first place that the order allows, to give just what the
  rule does, with exact arithmetic, and to change nothing else but bound names. Where the mark is
  drawn, and the words beside it, are only tested.
- **Endings.** A reduction's last expression is proved to be the one that its count of steps leads
  to, and its ending to be true. It's "finished" exactly when there's no step left, an error is the
  one that the next step meets, and it gives up only at a limit. If it "never finishes", the
  expression comes back after the stated number of steps, and there's always another step. That a
  cycle is noticed at all is only tested, as are the lines, tables and exit codes that report it.
- **Checking.** Of the lines that were read, the one that's found wrong is proved to be the first
  that neither is the order's step nor restates the line before, and one is found whenever there is
  one. A plain copy that rewriting any part would give doesn't count as restating. Work with no
  wrong line is proved to be refused if it's empty or has an unreadable line, to be complete if its
  last line has no step, meets an error or has come back to an earlier line after a step, and
  otherwise to be unfinished. If it has come back, the line that's found is proved to be the
  earliest, and the reduction from the first line is proved never to finish. Taking the file apart
  into numbered lines, telling which are plain copies, naming the mistake, the exit code and all
  that the report shows, including its next line, are only tested.
- **Reading back.** The printed text of an expression is proved to be accepted, and to parse as the
  same expression, if it's within the limit on size and its names could be typed. That's proved of
  every expression that a command prints. The margin and highlighting around the text, other
  spellings such as `λ` and `007`, and which operators bind tightest are only tested.
- It's only tested that the orders agree on their answers.

The limit of 10,000 parts is checked at run time, on the starting expression, each line of work and
each expression that a step gives. A definition may be larger, and then a step that uses it gives
up.
