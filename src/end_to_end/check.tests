// The `check` command.
import server/scenarios { run_command, write_file }
import ../main { printed, refused, with_tool }

test "check reads a file or standard input, and its exit code is the verdict" with scenarios {
  with_tool(() => {
    write_file("work", "two * 3\n(1 + 1) * 3\n7\n")
    expect run_command("check -d defs -o name work") == printed(1, [
      "Line 3 is the first wrong step by name.",
      "From",
      "   (1 + 1) * 3",
      "#   ^^^^^ calculate",
      "you wrote",
      "-> 7",
      "but the next line is",
      "-> 2 * 3",
    ])
    expect run_command("check -o name -", input: "1 + 1\n2").exit_code == 0
    expect run_command("check -o name -", input: "1 + 1").exit_code == 3
    expect run_command("check -o name -", input: "1\n)") == refused("-:2:1: expected an expression")
  })
}

test "a step in the wrong place is found even if it gives the same line" with scenarios {
  with_tool(() => {
    work = "first 1 loop\n= first  1 loop  # evaluate loop\n= 1\n"
    expect run_command("check -d defs -o name -", input: work) == printed(1, [
      "Line 2 is the first wrong step by name.",
      "From",
      "   first 1 loop",
      "#  ^^^^^^^^^^^^ use the definition of first",
      "you wrote",
      "-> first 1 loop",
      "but the next line is",
      "-> 1",
      "You evaluated an argument. By name, it's passed just as it is.",
    ])

    line = `\y. (\x. x x) (\x. x x)`
    expect run_command("check -o value -", input: "{line}\n-> {line}\n") == printed(1, [
      "Line 2 is the first wrong step by value.",
      "From",
      "   {line}",
      "you wrote",
      "-> {line}",
      "but there is no next line: the reduction finished.",
      "You rewrote inside a function's body, which only normal order does.",
    ])
  })
}

test "other parentheses, or a copy that no step would give, only restate a line" with scenarios {
  with_tool(() => {
    work = "first 1 loop\n= (first 1) loop\n= 1\n= 1\n"
    expect run_command("check -d defs -o name -", input: work)
      == printed(0, ["No mistakes in 1 step by name, and the reduction is finished."])
  })
}

test "right work that comes back to an earlier line is complete" with scenarios {
  with_tool(() => {
    ending = "and the reduction never finishes"
    expect run_command("check -d defs -o value -", input: "first 1 loop\nfirst 1 loop\n")
      == printed(0, ["No mistakes in 1 step by value, {ending}, as it has come back to line 1."])

    work = "# Exercise 2\nfirst ping 0\n-> ping\n-> pong\n-> ping\n-> pong\n-> ping\n"
    expect run_command("check -d defs -o name -", input: work)
      == printed(0, ["No mistakes in 5 steps by name, {ending}, as it has come back to line 3."])
  })
}

test "work that only restates, or stops before it comes back, is unfinished" with scenarios {
  with_tool(() => {
    for work in ["loop", "ping\nping", "ping\n(ping)", "ping\npong\npong"] {
      expect run_command("check -d defs -o name -", input: work).exit_code == 3
    }
  })
}
