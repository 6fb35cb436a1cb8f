// The `step` command.
import server/scenarios { run_command, start_command, write_file }
import ../main { printed, refused, with_tool }

test "step marks each step, by value unless another order is named" with scenarios {
  with_tool(() => {
    expect run_command("step -d defs 'square (1 + 2)'") == printed(0, [
      "   square (1 + 2)",
      "#          ^^^^^ calculate",
      "-> square 3",
      "#  ^^^^^^^^ use the definition of square",
      "-> 3 * 3",
      "#  ^^^^^ calculate",
      "-> 9",
      "# After 3 steps by value: finished.",
    ])
    expect run_command(`step -o name '(λx. if x then 1 else 1/0) true'`) == printed(0, [
      `   (\x. if x then 1 else 1 / 0) true`,
      "#  ^^^^^^^^^^^^^^^^^^^^^^^^^^^^^^^^^ substitute for x",
      "-> if true then 1 else 1 / 0",
      "#  ^^^^^^^^^^^^^^^^^^^^^^^^^ choose a branch",
      "-> 1",
      "# After 2 steps by name: finished.",
    ])
  })
}

test "a terminal gets the marked part highlighted" with scenarios {
  with_tool(() => {
    process = start_command("step 1+2+3", has_terminal: true)
    expect process.wait_for_exit(1m) == 0
    expect process.terminal_output().contains("   \u{1b}[1;4m1 + 2\u{1b}[0m + 3")
  })
}

test "step explains a renaming, and keeps the new name" with scenarios {
  with_tool(() => {
    expect run_command(`step -o normal '(\x y. (\z. y) x) y'`) == printed(0, [
      `   (\x. \y. (\z. y) x) y`,
      "#  ^^^^^^^^^^^^^^^^^^^^^ substitute for x",
      "#  (the parameter y becomes y1, or it would capture another y)",
      `-> \y1. (\z. y1) y`,
      "#       ^^^^^^^^^^ substitute for z",
      `-> \y1. y1`,
      "# After 2 steps in normal order: finished.",
    ])
  })
}

test "step says why it didn't finish" with scenarios {
  with_tool(() => {
    expect run_command("step '-1 + 1 / 0'") == printed(1, [
      "   (-1) + 1 / 0",
      "#         ^^^^^ error",
      "# After 0 steps by value: failed, as a number can't be divided by zero.",
    ])
    expect run_command("step -d defs loop") == printed(3, [
      "   loop",
      "#  ^^^^ use the definition of loop",
      "-> loop",
      "# After 1 step by value: never finishes, as the next step gives the same expression.",
    ])
    expect run_command("step --max-steps 0 1+2") == printed(3, [
      "   1 + 2",
      "# After 0 steps by value: gave up, at the limit that --max-steps sets.",
    ])
    expect run_command(`step '(\f. f f y) (\f x. f f (x * x))'`).exit_code == 3
  })
}

test "input that can't be read is refused" with scenarios {
  with_tool(() => {
    write_file("broken", "\u{feff}one = 1\ntwo = (1 +")
    write_file("binary", [255])
    expect run_command("step '1 + )'") == refused("expression:1:5: expected an expression")
    expect run_command("step -d broken 1")
      == refused("broken:2:10: expected an expression after this")
    expect run_command("step -d binary 1") == refused("binary: the text isn't UTF-8")
    expect run_command("step -d missing 1") == refused("missing: no such file or folder")
    expect run_command("step 1{"+1".repeat(5000)}")
      == refused("expression:1:1: this expression has more than 10,000 parts")
    expect run_command("step -o need 1").exit_code == 2
  })
}

test "step can rename, fail and point out a name in one reduction" with scenarios {
  with_tool(() => {
    expect run_command(`step -o normal '(\x y. x y + 1 / 0) y'`) == printed(1, [
      `   (\x. \y. x y + 1 / 0) y`,
      "#  ^^^^^^^^^^^^^^^^^^^^^^^ substitute for x",
      "#  (the parameter y becomes y1, or it would capture another y)",
      `-> \y1. y y1 + 1 / 0`,
      "#              ^^^^^ error",
      "# After 1 step in normal order: failed, as a number can't be divided by zero.",
      "# Not defined: y.",
    ])
  })
}

test "step rounds down, and marks nothing on the line where it gives up" with scenarios {
  with_tool(() => {
    expect run_command("step -o name --max-steps 2 'if -7 / 2 < -7 % 2 then 1 else 0'")
      == printed(3, [
        "   if (-7) / 2 < (-7) % 2 then 1 else 0",
        "#     ^^^^^^^^ calculate",
        "-> if (-4) < (-7) % 2 then 1 else 0",
        "#            ^^^^^^^^ calculate",
        "-> if (-4) < 1 then 1 else 0",
        "# After 2 steps by name: gave up, at the limit that --max-steps sets.",
      ])
  })
}
