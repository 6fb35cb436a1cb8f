// The `compare` command.
import server/scenarios { run_command }
import ../main { printed, with_tool }

test "compare counts each order's steps" with scenarios {
  with_tool(() => {
    expect run_command("compare -d defs 'square (1 + 2)'") == printed(0, [
      "order   steps  result",
      "value       3  9",
      "name        4  9",
      "normal      4  9",
      "",
      "Fewest steps to finish: value.",
    ])
    expect run_command("compare --max-steps 1 1+2+3").stdout.ends_with("No order finished.\n")
  })
}

test "an order that fails can't win, even with fewer steps" with scenarios {
  with_tool(() => {
    expect run_command("compare -d defs 'first (square 2) (1 / 0)'") == printed(0, [
      "order   steps  result",
      "value       2  # failed, as a number can't be divided by zero",
      "name        3  4",
      "normal      3  4",
      "",
      "Fewest steps to finish: name, normal.",
    ])
  })
}
