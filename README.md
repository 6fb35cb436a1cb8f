# stepper

Rewrites a small functional program one step at a time: by value, by name or in normal order. It
also compares the three, and checks a reduction that a student has written.

`stet build` writes the program to tmp/main. Put that on your PATH as `stepper`.

## Using it
`step` marks the part that each step rewrites. `-d` names a file of definitions, and `-o` the order:
`value` (the default), `name` or `normal`.

    $ stepper step -d examples/course.txt -o name 'square (1 + 2)'
       square (1 + 2)
    #  ^^^^^^^^^^^^^^ use the definition of square
    -> (1 + 2) * (1 + 2)
    #   ^^^^^ calculate
    -> 3 * (1 + 2)
    #       ^^^^^ calculate
    -> 3 * 3
    #  ^^^^^ calculate
    -> 9
    # After 4 steps by name: finished.

`compare` counts the steps in each order.

    $ stepper compare -d examples/course.txt 'first (fact 3) loop'
    order   steps  result
    value      33  # never finishes, as the next step gives the same expression
    name       25  6
    normal     25  6

    Fewest steps to finish: name, normal.

`check` reads a file, or standard input for `-`, with an expression on each line. A line may start
with `->` or `=`, and may just rename the parameters of the line before. What `step` prints is such
a file.

    $ printf '%s\n' '(\x y. x y) y' '\y. y y' | stepper check -o name -
    Line 2 is the first wrong step by name.
    From
       (\x. \y. x y) y
    #  ^^^^^^^^^^^^^^^ substitute for x
    you wrote
    -> \y. y y
    but the next line is
    -> \y1. y y1
    A variable was captured by a parameter of the same name. Rename the parameter.

It also recognizes a step in the wrong place, several steps at once, lost parentheses, a missed or
shadowed variable, swapped arguments, a wrong calculation or branch, and slips in copying.

| Exit code | `step` | `check` |
|-|-|-|
| 0 | it finished | the work is right, and goes as far as it can |
| 1 | it met an error, such as `1 / 0` | a step is wrong |
| 2 | the input can't be read | the input can't be read |
| 3 | it repeats, or reached a limit | the work is right, but unfinished |

`compare` exits with 0 or 2. `--max-steps` sets when to give up: after 1,000 steps for `step` and
100,000 for `compare`, by default. An expression may have up to 10,000 parts, where a long number
counts as one for every three digits.

## The language
| | |
|-|-|
| `square x = x * x` | A definition. It may be recursive, and go on over indented lines. |
| `\x y. x`, `λx -> x` | A function. A call of one takes a step for each argument. |
| `first 1 (-2)` | A call. A call of a definition takes all of its arguments in one step. |
| `* / %`, `+ -`, `== != < <= > >=` | Operators, tightest first, on whole numbers. `/` rounds down. |
| `if true then 1 else 2` | A conditional. |
| `y` | A name with no definition is an unknown, and stays as it is. |
| `# …` | A comment. |

Every order works from left to right, and evaluates operands and conditions.

| Order | Goes first | Rewrites in arguments | In function bodies and branches |
|-|-|-|-|
| `value` | the innermost | yes | no |
| `name` | the outermost | no | no |
| `normal` | the outermost | yes | yes, so `first 1` becomes `\b. 1` |

## What's proved, and what's tested
The proofs cover every input on which the code returns. That it doesn't crash or hang is only
tested, up to the largest expressions.

- **No capture.** It's proved that substitution leaves every free variable free, and that the names
  chosen for printing mean the same expression. That the argument lands in the right spots is only
  tested, against a separate textbook stepper.
- **Equality.** Two expressions are proved to count as equal exactly when they match with their
  bound names rubbed out.
- **The right place.** Each step is proved to rewrite the first place that the order allows, and to
  change nothing else but bound names. A reduction is proved to finish exactly when there's no such
  place. Which rule fits a place, what it gives, and where the mark is drawn are only tested.
- **Reading back.** The tokens of a printed expression are proved to parse as the same expression,
  so no parenthesis is missing. Turning tokens into characters and back, within the limit on size,
  is only tested.
- **Checking.** The step that's reported is proved to be the first that neither follows from the
  line before nor restates it, and one is reported whenever there is one. Reading the lines,
  numbering them and naming the mistake are only tested.
- It's only tested that the orders agree on their answers, and that cycles are noticed.
