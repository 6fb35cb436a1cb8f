// These tests run the real main on a simulated machine.
import system
import server/scenarios { CommandResult, run_command, start_command, write_file }
import ./samples { course }

pub const week_3 = """
  # Week 3
  [1a] name 4: square (1 + 2)

  [2] value 6 brief: fact 2
  """

pub fn with_tool(scene: fn()) {
  scenarios.run(main, autostart: false, files: [("defs", course), ("sheet.txt", week_3)], scene)
}

pub fn printed(exit_code: Int, lines: [Str]) -> CommandResult {
  CommandResult { exit_code, stdout: lines.join("\n") + "\n" }
}

pub fn refused(message: Str) -> CommandResult {
  CommandResult { exit_code: 2, stderr: "stepper: {message}\n" }
}

pub fn checked(order: Order, work: Str) -> CommandResult {
  write_file("work.txt", work)
  run_command("check -d defs -o {order} work.txt")
}

test "step marks each step, by value unless another order is named" with scenarios {
  with_tool(() => {
    expect run_command("step -d defs 'square (1 + 2)'") == printed(0, [
      "   square (1 + 2)",
      "#          ^^^^^ calculate",
      "-> square 3",
      "#  ^^^^^^^^ use the definition of square",
      "-> 3 * 3",
      "#  ^^^^^ calculate",
      "-> 9",
      "# After 3 steps by value: finished.",
    ])
    expect run_command(`step -o name '(λx. if x then 1 else 1/0) true'`) == printed(0, [
      `   (\x. if x then 1 else 1 / 0) true`,
      "#  ^^^^^^^^^^^^^^^^^^^^^^^^^^^^^^^^^ substitute for x",
      "-> if true then 1 else 1 / 0",
      "#  ^^^^^^^^^^^^^^^^^^^^^^^^^ choose a branch",
      "-> 1",
      "# After 2 steps by name: finished.",
    ])
  })
}

test "a terminal gets the marked part highlighted" with scenarios {
  with_tool(() => {
    process = start_command("step 1+2+3", has_terminal: true)
    expect process.wait_for_exit(1m) == 0
    expect process.terminal_output().contains("   \u{1b}[1;4m1 + 2\u{1b}[0m + 3")
  })
}

test "step explains a renaming, and keeps the new name" with scenarios {
  with_tool(() => {
    expect run_command(`step -o normal '(\x y. (\z. y) x) y'`) == printed(0, [
      `   (\x. \y. (\z. y) x) y`,
      "#  ^^^^^^^^^^^^^^^^^^^^^ substitute for x",
      "#  (the parameter y becomes y1, or it would capture another y)",
      `-> \y1. (\z. y1) y`,
      "#       ^^^^^^^^^^ substitute for z",
      `-> \y1. y1`,
      "# After 2 steps in normal order: finished.",
    ])
  })
}

test "step says why it didn't finish" with scenarios {
  with_tool(() => {
    expect run_command("step '-1 + 1 / 0'") == printed(1, [
      "   (-1) + 1 / 0",
      "#         ^^^^^ error",
      "# After 0 steps by value: failed, as a number can't be divided by zero.",
    ])
    expect run_command("step -d defs loop") == printed(3, [
      "   loop",
      "#  ^^^^ use the definition of loop",
      "-> loop",
      "# After 1 step by value: never finishes, as the next step gives the same expression.",
    ])
    expect run_command("step --max-steps 0 1+2") == printed(3, [
      "   1 + 2",
      "# After 0 steps by value: gave up, at the limit that --max-steps sets.",
    ])
    expect run_command(`step '(\f. f f y) (\f x. f f (x * x))'`).exit_code == 3
  })
}

test "compare counts each order's steps" with scenarios {
  with_tool(() => {
    expect run_command("compare -d defs 'square (1 + 2)'") == printed(0, [
      "order   steps  result",
      "value       3  9",
      "name        4  9",
      "normal      4  9",
      "",
      "Fewest steps to finish: value.",
    ])
    expect run_command("compare --max-steps 1 1+2+3").stdout.ends_with("No order finished.\n")
  })
}

test "check reads a file or standard input, and its exit code is the verdict" with scenarios {
  with_tool(() => {
    write_file("work", "two * 3\n(1 + 1) * 3\n7\n")
    expect run_command("check -d defs -o name work") == printed(1, [
      "Line 3 is the first wrong step by name.",
      "From",
      "   (1 + 1) * 3",
      "#   ^^^^^ calculate",
      "you wrote",
      "-> 7",
      "but the next line is",
      "-> 2 * 3",
    ])
    expect run_command("check -o name -", input: "1 + 1\n2").exit_code == 0
    expect run_command("check -o name -", input: "1 + 1").exit_code == 3
    expect run_command("check -o name -", input: "1\n)") == refused("-:2:1: expected an expression")
  })
}

test "input that can't be read is refused" with scenarios {
  with_tool(() => {
    write_file("broken", "\u{feff}one = 1\ntwo = (1 +")
    write_file("binary", [255])
    expect run_command("step '1 + )'") == refused("expression:1:5: expected an expression")
    expect run_command("step -d broken 1")
      == refused("broken:2:10: expected an expression after this")
    expect run_command("step -d binary 1") == refused("binary: the text isn't UTF-8")
    expect run_command("step -d missing 1") == refused("missing: no such file or folder")
    expect run_command("step 1{"+1".repeat(5000)}")
      == refused("expression:1:1: this expression has more than 10,000 parts")
    expect run_command("step -o need 1").exit_code == 2
  })
}

test "a step in the wrong place is found even if it gives the same line" with scenarios {
  with_tool(() => {
    work = "first 1 loop\n= first  1 loop  # evaluate loop\n= 1\n"
    expect run_command("check -d defs -o name -", input: work) == printed(1, [
      "Line 2 is the first wrong step by name.",
      "From",
      "   first 1 loop",
      "#  ^^^^^^^^^^^^ use the definition of first",
      "you wrote",
      "-> first 1 loop",
      "but the next line is",
      "-> 1",
      "You evaluated an argument. By name, it's passed just as it is.",
    ])

    line = `\y. (\x. x x) (\x. x x)`
    expect run_command("check -o value -", input: "{line}\n-> {line}\n") == printed(1, [
      "Line 2 is the first wrong step by value.",
      "From",
      "   {line}",
      "you wrote",
      "-> {line}",
      "but there is no next line: the reduction finished.",
      "You rewrote inside a function's body, which only normal order does.",
    ])
  })
}

test "other parentheses, or a copy that no step would give, only restate a line" with scenarios {
  with_tool(() => {
    work = "first 1 loop\n= (first 1) loop\n= 1\n= 1\n"
    expect run_command("check -d defs -o name -", input: work)
      == printed(0, ["No mistakes in 1 step by name, and the reduction is finished."])
  })
}

test "right work that comes back to an earlier line is complete" with scenarios {
  with_tool(() => {
    ending = "and the reduction never finishes"
    expect run_command("check -d defs -o value -", input: "first 1 loop\nfirst 1 loop\n")
      == printed(0, ["No mistakes in 1 step by value, {ending}, as it has come back to line 1."])

    work = "# Exercise 2\nfirst ping 0\n-> ping\n-> pong\n-> ping\n-> pong\n-> ping\n"
    expect run_command("check -d defs -o name -", input: work)
      == printed(0, ["No mistakes in 5 steps by name, {ending}, as it has come back to line 3."])
  })
}

test "work that only restates, or stops before it comes back, is unfinished" with scenarios {
  with_tool(() => {
    for work in ["loop", "ping\nping", "ping\n(ping)", "ping\npong\npong"] {
      expect run_command("check -d defs -o name -", input: work).exit_code == 3
    }
  })
}

pub const all_right = """
  Week 3, group B
  [2] fact 2
  = 2 * fact 1
  = 2 * (1 * fact 0)
  = 2

    [1a]
  -> (1 + 2) * (1 + 2)
  -> 3 * (1 + 2)
  -> 3 * 3
  -> 9
  """

pub const half_right = """
  [1a]
  square (1 + 2)
  (1 + 2) * (1 + 2)
  3 * (1 + 2)
  3 * 4
  12
  [2]
  fact 2
  2 * fact 1
  2 * (1 * fact 0)
  """

pub fn marked(files: Str) -> CommandResult { run_command("mark -d defs sheet.txt {files}") }

test "mark gives full points to right work, and none to a bare answer" with scenarios {
  with_tool(() => {
    write_file("b.txt", all_right)
    write_file("a.txt", "[1a]\n9\n[2]\n2\n")
    expect marked("b.txt a.txt") == printed(0, [
      "b.txt: 10/10",
      "  [1a] 4/4 right",
      "  [2] 6/6 right",
      "a.txt: 0/10",
      "  [1a] 0/4 wrong at line 2: You took 4 steps at once. Write one on each line.",
      "  [2] 0/6 wrong at line 4: You made 3 calls at once. Write one on each line.",
    ])
  })
}

test "mark gives part of the points for the right steps" with scenarios {
  with_tool(() => {
    write_file("a.txt", half_right)
    write_file(
      "b.txt",
      """
        [1a]
        square (1 + 3)
        (1 + 3) * (1 + 3)
        4 * (1 + 3)
        4 * 4
        16
        [2]  # no time
        """,
    )
    expect marked("a.txt b.txt") == printed(0, [
      "a.txt: 5/10",
      "  [1a] 2/4 wrong at line 5: You chose the right place, but the calculation is wrong.",
      "  [2] 3/6 unfinished",
      "b.txt: 0/10",
      "  [1a] 0/4 wrong at line 2",
      "  [2] 0/6 missing",
    ])
  })
}

test "mark reports unreadable lines and skipped work" with scenarios {
  with_tool(() => {
    write_file(
      "a.txt",
      """
        [1a]
        (1 + 2) * (1 + 2)
        3 * (1 + 2
        3 * 3
        9
        [1b]
        ???
        [2]
        2 * fact 1
        2 * (1 * fact 0)
        2
        [1a]
        (1 + 2) * (1 + 2)
        3 * (1 + 2)
        3 * 3
        9
        """,
    )
    expect marked("a.txt") == printed(0, [
      "a.txt: 7/10",
      "  [1a] 1/4 unreadable at line 3",
      "  [2] 6/6 right",
      "  skipped from line 6",
      "  skipped from line 12",
    ])
  })
}

test "mark takes a loop as complete once it comes back" with scenarios {
  with_tool(() => {
    write_file(
      "sheet.txt",
      """
        [1] name 2: first 1 loop
        [2] value 2: first 1 loop
        [3] value 4 brief: spin 1
        [4] value 4: spin 1
        """,
    )
    write_file(
      "a.txt",
      """
        [1] first 1 loop
        1
        [2] first 1 loop
        first 1 loop
        [3] spin 1
        spin 1
        [4] spin 1
        spin 1
        """,
    )
    write_file(
      "b.txt",
      """
        [1] first 1 loop
        first 1 loop
        1
        [2] first 1 loop
        [3] spin (1 + 0)
        [4] spin (1 + 0)
        spin 1
        """,
    )
    expect marked("a.txt b.txt") == printed(0, [
      "a.txt: 8/12",
      "  [1] 2/2 right",
      "  [2] 2/2 right",
      "  [3] 4/4 right",
      "  [4] 0/4 unfinished",
      "b.txt: 6/12",
      "  [1] 0/2 wrong at line 2: You evaluated an argument. By name, it's passed just as it is.",
      "  [2] 0/2 unfinished",
      "  [3] 2/4 unfinished",
      "  [4] 4/4 right",
    ])
  })
}

test "mark follows each exercise's order, to its end or its error" with scenarios {
  with_tool(() => {
    write_file(
      "sheet.txt",
      """
        [A] value 5: (\\x y. x + 1) 2
        [B] name 3: \\x. 1 + 1
        [C] normal 2 brief: square 2 / (1 - 1)
        """,
    )
    write_file("a.txt", "[A] (\\a b. a + 1) 2\n\\b. 2 + 1\n[B] \\z. 1 + 1\n[C] 4 / 0\n")
    write_file("b.txt", "[A] \\y. 2 + 1\n\\y. 3\n[B] \\x. 2\n[C] square 2 / 0\n4 / 0\n")
    expect marked("a.txt b.txt") == printed(0, [
      "a.txt: 10/10",
      "  [A] 5/5 right",
      "  [B] 3/3 right",
      "  [C] 2/2 right",
      "b.txt: 4/10",
      "  [A] 4/5 wrong at line 2: "
        + "You rewrote inside a function's body, which only normal order does.",
      "  [B] 0/3 wrong at line 3: "
        + "You rewrote inside a function's body, which only normal order does.",
      "  [C] 0/2 wrong at line 4: "
        + "You rewrote a part that's further right. The leftmost goes first.",
    ])
  })
}

test "a faulty sheet is refused, and nothing is marked" with scenarios {
  with_tool(() => {
    write_file(
      "sheet.txt",
      """
        [1] name 4: square 3
        # This one neither ends nor comes back.
        [2] value 4: up 0
        """,
    )
    write_file("a.txt", "[1] 3 * 3\n9\n")
    expect marked(each("a.txt", "--csv a.txt"))
      == refused("sheet.txt:3:14: this exercise is longer than 1,000 steps")
  })
}

test "a file that can't be read is named and left out, and changes no other's marks"
    with scenarios {
  with_tool(() => {
    write_file("a.txt", half_right)
    write_file("b.txt", all_right)
    write_file("binary", [255])
    (a, b) = (marked("a.txt").stdout, marked("b.txt").stdout)
    expect marked("gone b.txt a.txt binary b.txt") == CommandResult {
      exit_code: 2,
      stdout: b + a + b,
      stderr: "stepper: gone: no such file or folder\nstepper: binary: the text isn't UTF-8\n",
    }
  })
}

test "mark needs a sheet and a student's file" with scenarios {
  with_tool(() => {
    expect run_command("mark gone sheet.txt") == refused("gone: no such file or folder")
    expect marked("").exit_code == 2
  })
}

test "--csv prints a row of points for each file that can be read" with scenarios {
  with_tool(() => {
    write_file("in/a.txt", all_right)
    write_file("b, late.txt", half_right)
    write_file("c.txt", "")
    rows = printed(2, ["file,1a,2,total", "in/a.txt,4,6,10", `"b, late.txt",2,3,5`, "c.txt,0,0,0"])
    expect run_command("mark -d defs --csv sheet.txt in/a.txt gone.txt 'b, late.txt' c.txt")
      == CommandResult { ..rows, stderr: "stepper: gone.txt: no such file or folder\n" }
  })
}

test "--csv quotes a name with a double quote or a line end" with scenarios {
  with_tool(() => {
    (name, cell) =
      each((`a "b"`, `"a ""b"""`), ("a\nb", "\"a\nb\""), ("a\rb", "\"a\rb\""), (" é; b", " é; b"))
    write_file("{name}", all_right)
    expect marked("--csv '{name}'") == printed(0, ["file,1a,2,total", "{cell},4,6,10"])
  })
}

fn marked_in_bytes(options: Str, name: [u8]) -> List<u8> {
  argument = system.decode_file_name(name)
  write_file("{argument}", all_right)
  process = start_command("mark {options} -d defs sheet.txt '{argument}'")
  expect process.wait_for_exit(1m) == 0
  process.stdout_bytes()
}

// The last is the UTF-8 of U+10FEE9, which stands for the byte E9 inside the program.
const odd_bytes: List<List<u8>> = [[0xe9], [0xff, 0xc3], [0xc3, 0xa9], [0xf4, 0x8f, 0xbb, 0xa9]]

test "mark gives a file's name in its own bytes, even if they aren't UTF-8" with scenarios {
  with_tool(() => {
    name = concat(["Jos", each(odd_bytes), ".txt"])
    expect marked_in_bytes("", name)
      == concat([name, ": 10/10\n  [1a] 4/4 right\n  [2] 6/6 right\n"])
    expect marked_in_bytes("--csv", name) == concat(["file,1a,2,total\n", name, ",4,6,10\n"])
    expect marked_in_bytes("--csv", concat([name, `,"`]))
      == concat(["file,1a,2,total\n\"", name, `,"""`, ",4,6,10\n"])
  })
}
