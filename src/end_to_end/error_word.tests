// The word `error` in work, for `check` and for `mark`.
import server/scenarios { run_command, write_file }
import ../main { checked, marked, printed, with_tool }

test "check takes `error` after an expression that fails" with scenarios {
  with_tool(() => {
    expect run_command("check -o value -", input: "1 / (1 - 1)\n= 1 / 0\n= error\n") == printed(0, [
      "No mistakes in 1 step by value, and it has to stop here, as a number can't be divided by "
        + "zero.",
    ])
  })
}

test "mark takes `error` after an expression that fails, and nowhere else" with scenarios {
  with_tool(() => {
    write_file(
      "sheet.txt",
      """
        [1] value 4: first 1 (1 / 0)
        [2] name 4: first 1 (1 / 0)
        [3] value 6 brief: square 2 / (1 - 1)
        """,
    )
    write_file(
      "a.txt",
      """
        [1] first 1 (1 / 0) = error
        [2] first 1 (1 / 0) = error
        [3] = 4 / 0
        = Error  # division by zero
        """,
    )
    write_file("b.txt", "[1] error\n[2] = 1 = error\n[3] = 4 / (1 - 1) = error\n")
    write_file("c.txt", "[1] first 1 (1 / 0)\n[2] 1\n[3] = 4 / 0 = error = 0\n")
    expect marked("--csv a.txt b.txt c.txt")
      == printed(0, ["file,1,2,3,total", "a.txt,4,0,6,10", "b.txt,4,3,4,11", "c.txt,4,4,5,13"])
  })
}

test "`error` may be repeated, but no step may follow it" with scenarios {
  with_tool(() => {
    work = "first (1 / 0) loop\n= (error) = Error\n= first (1 / 0) loop\n= 0\n"
    expect checked(:value, work) == printed(1, [
      "Line 4 is the first wrong step by value.",
      "From",
      "   first (1 / 0) loop",
      "#         ^^^^^ calculate",
      "you wrote",
      "-> 0",
      "but there is no next line: the reduction failed, as a number can't be divided by zero.",
    ])
  })
}
