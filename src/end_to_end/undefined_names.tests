// What `step`, `check` and `mark` say of names that have no definition.
import server/scenarios { CommandResult, run_command, write_file }
import ../main { marked, printed, with_tool }
import ../model
import ../orders { Order }
import ../printer
import ../samples

test "step points out names that have no definition" with scenarios {
  with_tool(() => {
    expect run_command("step -d defs 'sqare n n square'") == printed(0, [
      "   sqare n n square",
      "# After 0 steps by value: finished.",
      "# Not defined: sqare, n.",
    ])
  })
}

test "check points out names that have no definition" with scenarios {
  with_tool(() => {
    expect run_command("check -o value -", input: "square 3\n3 * 3\n9\n") == printed(1, [
      "Line 2 is the first wrong step by value.",
      "From",
      "   square 3",
      "you wrote",
      "-> 3 * 3",
      "but there is no next line: the reduction finished.",
      "# Not defined: square.",
    ])
    expect run_command("check -d defs -o name -", input: "first (sqare 3) y\nsqare 3\n")
      == printed(0, [
        "No mistakes in 1 step by name, and the reduction is finished.",
        "# Not defined: sqare.",
      ])
  })
}

test "an exercise's undefined names are allowed, but listed" with scenarios {
  with_tool(() => {
    write_file("sheet.txt", "[1] name 2: (\\x other. x other) other\n")
    write_file("a.txt", "[1] \\z. other z\n")
    write_file("b.txt", "[1] \\other. other other\n")
    report = printed(0, [
      "a.txt: 2/2",
      "  [1] 2/2 right",
      "b.txt: 0/2",
      "  [1] 0/2 wrong at line 1: "
        + "A variable was captured by a parameter of the same name. Rename the parameter.",
    ])
    expect marked("a.txt b.txt")
      == CommandResult { ..report, stderr: "stepper: sheet.txt:1: not defined: other\n" }
  })
}

test "mark lists the undefined names in the definitions that an exercise uses" with scenarios {
  with_tool(() => {
    write_file("defs", "big n = cube (n + 1)\ncube x = x * square x\nspare x = other x\n")
    write_file("sheet.txt", "[1] value 2: 1 + 2\n[2] value 6: big 1\n")
    write_file(
      "a.txt",
      "[1] 3\n[2] cube (1 + 1) = cube 2 = 2 * square 2 = 2 * (2 * 2) = 2 * 4 = 8\n",
    )
    report = printed(0, ["a.txt: 7/8", "  [1] 2/2 right", "  [2] 5/6 wrong at line 2"])
    expect marked("a.txt")
      == CommandResult { ..report, stderr: "stepper: sheet.txt:2: not defined: square\n" }
  })
}

test "mark lists every undefined name that a reduction meets" (seed: u64, order: Order)
    with scenarios {
  with_tool(() => samples.for_each_with_drawn_definitions(seed, (exercise, text) => {
    length = model.length_of(exercise, order, limit: 8) else return
    write_file("defs", text)
    write_file("sheet.txt", "[1] {order} 1: {printer.print(exercise.start)}")
    warning = marked("sheet.txt").stderr.trim_prefix("stepper: sheet.txt:1: not defined: ")
    listed = warning.split(',').map(name => copy name.trim())
    for line in model.lines_after(exercise, order, length).0 {
      samples.term(line).for_each(part => if part is :free(name) {
        expect listed.has(name) != exercise.equations.any(each => each.name == name)
      })
    }
  }))
}

test "mark lists an exercise's own names first, and then the nearest" with scenarios {
  with_tool(() => {
    write_file("defs", "cube x = x * square x\nspare = other\nbig n = cube (near n) + big own\n")
    write_file("sheet.txt", `[1] name 3: \spare. big spare own`)
    write_file("a.txt", `[1] \z. big z own`)
    rows = printed(0, ["file,1,total", "a.txt,3,3"])
    expect marked("--csv a.txt")
      == CommandResult { ..rows, stderr: "stepper: sheet.txt:1: not defined: own, near, square\n" }
  })
}
