// The verdicts and points that the `mark` command gives.
import server/scenarios { write_file }
import ../main { all_right, half_right, marked, printed, with_tool }

test "mark gives full points to right work, and none to a bare answer" with scenarios {
  with_tool(() => {
    write_file("b.txt", all_right)
    write_file("a.txt", "[1a]\n9\n[2]\n2\n")
    expect marked("b.txt a.txt") == printed(0, [
      "b.txt: 10/10",
      "  [1a] 4/4 right",
      "  [2] 6/6 right",
      "a.txt: 0/10",
      "  [1a] 0/4 wrong at line 2: You took 4 steps at once. Write one on each line.",
      "  [2] 0/6 wrong at line 4: You made 3 calls at once. Write one on each line.",
    ])
  })
}

test "mark gives part of the points for the right steps" with scenarios {
  with_tool(() => {
    write_file("a.txt", half_right)
    write_file(
      "b.txt",
      """
        [1a]
        square (1 + 3)
        (1 + 3) * (1 + 3)
        4 * (1 + 3)
        4 * 4
        16
        [2]  # no time
        """,
    )
    expect marked("a.txt b.txt") == printed(0, [
      "a.txt: 5/10",
      "  [1a] 2/4 wrong at line 5: You chose the right place, but the calculation is wrong.",
      "  [2] 3/6 unfinished",
      "b.txt: 0/10",
      "  [1a] 0/4 wrong at line 2",
      "  [2] 0/6 missing",
    ])
  })
}

test "mark reports unreadable lines and skipped work" with scenarios {
  with_tool(() => {
    write_file(
      "a.txt",
      """
        [1a]
        (1 + 2) * (1 + 2)
        3 * (1 + 2
        3 * 3
        9
        [1b]
        ???
        [2]
        2 * fact 1
        2 * (1 * fact 0)
        2
        [1a]
        (1 + 2) * (1 + 2)
        3 * (1 + 2)
        3 * 3
        9
        """,
    )
    expect marked("a.txt") == printed(0, [
      "a.txt: 7/10",
      "  [1a] 1/4 unreadable at line 3",
      "  [2] 6/6 right",
      "  skipped from line 6",
      "  skipped from line 12",
    ])
  })
}

test "mark takes a loop as complete once it comes back" with scenarios {
  with_tool(() => {
    write_file(
      "sheet.txt",
      """
        [1] name 2: first 1 loop
        [2] value 2: first 1 loop
        [3] value 4 brief: spin 1
        [4] value 4: spin 1
        """,
    )
    write_file(
      "a.txt",
      """
        [1] first 1 loop
        1
        [2] first 1 loop
        first 1 loop
        [3] spin 1
        spin 1
        [4] spin 1
        spin 1
        """,
    )
    write_file(
      "b.txt",
      """
        [1] first 1 loop
        first 1 loop
        1
        [2] first 1 loop
        [3] spin (1 + 0)
        [4] spin (1 + 0)
        spin 1
        """,
    )
    expect marked("a.txt b.txt") == printed(0, [
      "a.txt: 8/12",
      "  [1] 2/2 right",
      "  [2] 2/2 right",
      "  [3] 4/4 right",
      "  [4] 0/4 unfinished",
      "b.txt: 6/12",
      "  [1] 0/2 wrong at line 2: You evaluated an argument. By name, it's passed just as it is.",
      "  [2] 0/2 unfinished",
      "  [3] 2/4 unfinished",
      "  [4] 4/4 right",
    ])
  })
}

test "mark follows each exercise's order, to its end or its error" with scenarios {
  with_tool(() => {
    write_file(
      "sheet.txt",
      """
        [A] value 5: (\\x y. x + 1) 2
        [B] name 3: \\x. 1 + 1
        [C] normal 2 brief: square 2 / (1 - 1)
        """,
    )
    write_file("a.txt", "[A] (\\a b. a + 1) 2\n\\b. 2 + 1\n[B] \\z. 1 + 1\n[C] 4 / 0\n")
    write_file("b.txt", "[A] \\y. 2 + 1\n\\y. 3\n[B] \\x. 2\n[C] square 2 / 0\n4 / 0\n")
    expect marked("a.txt b.txt") == printed(0, [
      "a.txt: 10/10",
      "  [A] 5/5 right",
      "  [B] 3/3 right",
      "  [C] 2/2 right",
      "b.txt: 4/10",
      "  [A] 4/5 wrong at line 2: "
        + "You rewrote inside a function's body, which only normal order does.",
      "  [B] 0/3 wrong at line 3: "
        + "You rewrote inside a function's body, which only normal order does.",
      "  [C] 0/2 wrong at line 4: "
        + "You rewrote a part that's further right. The leftmost goes first.",
    ])
  })
}

test "the habits that README.md warns of cost points" with scenarios {
  with_tool(() => {
    write_file(
      "sheet.txt",
      """
        [1] value 4: square 3
        [2] name 6: (\\x. first x loop) 1
        [3] value 4 brief: toggle (1 - 0)
        """,
    )
    write_file(
      "a.txt",
      """
        [1] value 4: square 3
        = 3 * 3 = 9
        [2] (\\x. first x loop) 1 = first 1 loop
        first 1 loop = 1
        [3] toggle (1 - 0) = toggle 0 = toggle 1
        """,
    )
    write_file(
      "b.txt",
      """
        [2]
        [1] square 3 = 3 * 3 = 9.
        [2] = first 1 loop = 1
        [3] = toggle (1 - 1) = toggle (1 - 0) = ...
        """,
    )
    expect marked("a.txt b.txt") == printed(0, [
      "a.txt: 6/14",
      "  [1] 0/4 unreadable at line 1",
      "  [2] 3/6 wrong at line 4: You evaluated an argument. By name, it's passed just as it is.",
      "  [3] 3/4 unfinished",
      "b.txt: 5/14",
      "  [1] 2/4 unreadable at line 2",
      "  [2] 0/6 missing",
      "  [3] 3/4 unreadable at line 4",
      "  skipped from line 3",
    ])
  })
}

test "`==` between two steps is a comparison" with scenarios {
  with_tool(() => {
    write_file("sheet.txt", "[1] value 4: square 3")
    write_file("a.txt", "[1] square 3 == 3 * 3 == 9")
    expect marked("a.txt") == printed(0, ["a.txt: 0/4", "  [1] 0/4 wrong at line 1"])
  })
}
