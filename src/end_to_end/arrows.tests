// Arrows in work: steps that share a line, and an arrow before the first expression.
import server/scenarios { run_command, write_file }
import ../main { checked, marked, printed, refused, with_tool }
import ../samples { course }

test "check takes steps that share a line" with scenarios {
  with_tool(() => {
    expect checked(:value, "square (1 + 2) = square 3 = 3 * 3 = 9\n")
      == printed(0, ["No mistakes in 3 steps by value, and the reduction is finished."])

    work = "square (1 + 2) → (1 + 2) * (1 + 2) ->\n=> 3*(1+2)⇒3*3  # nearly there\n"
    expect checked(:name, work)
      == printed(3, ["No mistakes in 3 steps by name, but the last line can still be rewritten."])
    expect checked(:name, "first ping 0\n= ping = pong\n= ping = pong\n") == printed(0, [
      "No mistakes in 4 steps by name, and the reduction never finishes, as it has come back to "
        + "line 2.",
    ])
    expect checked(:name, `(\x -> x <= 2) 1 -> 1 <= 2 = true`)
      == printed(0, ["No mistakes in 2 steps by name, and the reduction is finished."])
  })
}

test "check reports a fault on a shared line by the file's line and column" with scenarios {
  with_tool(() => {
    expect checked(:value, "# Exercise 1\nsquare (1 + 2) -> square 3 -> 9 -> done!\n")
      == printed(1, [
        "Line 2 is the first wrong step by value.",
        "From",
        "   square 3",
        "#  ^^^^^^^^ use the definition of square",
        "you wrote",
        "-> 9",
        "but the next line is",
        "-> 3 * 3",
        "You took 2 steps at once. Write one on each line.",
      ])
    expect checked(:name, "first 1 loop = first 1 loop = 1\n") == printed(1, [
      "Line 1 is the first wrong step by name.",
      "From",
      "   first 1 loop",
      "#  ^^^^^^^^^^^^ use the definition of first",
      "you wrote",
      "-> first 1 loop",
      "but the next line is",
      "-> 1",
      "You evaluated an argument. By name, it's passed just as it is.",
    ])
    expect checked(:value, "1 + 2 * 3 → 1 + 6 → 7 $\n")
      == refused("work.txt:1:23: this character isn't part of the language")
  })
}

test "mark takes steps that share a line" with scenarios {
  with_tool(() => {
    write_file("defs", course + "\nsumsq a b = square a + square b")
    write_file(
      "sheet.txt",
      """
        [1a] value 4: square (1 + 2)
        [1b] name 4: square (1 + 2)
        [2] value 10 brief: sumsq 3 4
        """,
    )
    write_file(
      "ann.txt",
      """
        [1a] square (1 + 2) = square 3 = 3 * 3 = 9
        [1b]: (1 + 2) * (1 + 2) -> 3 * (1 + 2) -> 3 * -> 9
        [2] sumsq 3 4 =
            square 3 + square 4 = 25
        """,
    )
    write_file(
      "bob.txt",
      """
        [1a]: square 3 -> 3 * 3 -> -> 9
        [1b] square (1 + 2) = 9
        [2]:
        = square 3 + square 4 = 9 + square 4 = 25 =
        """,
    )
    expect marked("ann.txt") == printed(0, [
      "ann.txt: 7/18",
      "  [1a] 4/4 right",
      "  [1b] 2/4 unreadable at line 2",
      "  [2] 1/10 wrong at line 4: You made 2 calls at once. Write one on each line.",
    ])
    expect marked("--csv bob.txt") == printed(0, ["file,1a,1b,2,total", "bob.txt,2,0,10,12"])
  })
}

test "an arrow before the first expression follows on from the exercise" with scenarios {
  with_tool(() => {
    write_file(
      "sheet.txt",
      """
        [1] value 5: first 1 loop
        [2] name 5: first 1 loop  # lazy
        [3] value 4: square 3
        [4] value 4 brief: spin 1
        """,
    )
    write_file(
      "a.txt",
      """
        [1] = first 1 loop
        [2] = first 1 loop = 1
        [3] = square 3 = 3 * 3 = 9
        [4]:
        # round once
          -> spin 1
        """,
    )
    write_file(
      "b.txt",
      "[1] first 1 loop\n[2] = (first 1) loop = 1\n[3] = square 3\n[4] spin 1 =\n",
    )
    expect marked("a.txt b.txt") == printed(0, [
      "a.txt: 13/18",
      "  [1] 5/5 right",
      "  [2] 0/5 wrong at line 2: You evaluated an argument. By name, it's passed just as it is.",
      "  [3] 4/4 right",
      "  [4] 4/4 right",
      "b.txt: 5/18",
      "  [1] 0/5 unfinished",
      "  [2] 5/5 right",
      "  [3] 0/4 unfinished",
      "  [4] 0/4 unfinished",
    ])
  })
}

test "a sheet, a definition and an expression to step aren't split at arrows" with scenarios {
  with_tool(() => {
    ending = "expected the end of the expression"
    write_file("sheet.txt", "[1] value 1: 1 + 1 = 2")
    write_file("two", "two = 1 + 1 = 2")
    expect marked("sheet.txt") == refused("sheet.txt:1:20: {ending}")
    expect run_command("step -d two 1") == refused("two:1:13: {ending}")
    expect run_command("{each("step", "compare")} '1 + 1 = 2'")
      == refused("expression:1:7: {ending}")
  })
}

test "a first arrow may be alone on its line, but arrows alone are unreadable" with scenarios {
  with_tool(() => {
    write_file(
      "sheet.txt",
      """
        [1] value 4: square 3
        [2] value 5: first 1 loop
        """,
    )
    write_file(
      "a.txt",
      """
        [1] =  # that is
        -> 3 * 3 = 9
        [2]: ⇒

        first 1 loop
        """,
    )
    write_file(
      "b.txt",
      """
        [1] =
        =
        [2] == first 1 loop
        """,
    )
    expect marked("a.txt b.txt") == printed(0, [
      "a.txt: 9/9",
      "  [1] 4/4 right",
      "  [2] 5/5 right",
      "b.txt: 0/9",
      "  [1] 0/4 unreadable at line 1",
      "  [2] 0/5 unreadable at line 3",
    ])
  })
}
