// Runs the real main on a simulated machine, for the tests in end_to_end/. That has a file for each
// command, and one for each rule that several commands share.
import server/scenarios { CommandResult, run_command, write_file }
import ./samples { course }

pub fn with_tool(scene: fn()) {
  scenarios.run(main, autostart: false, files: [("defs", course), ("sheet.txt", week_3)], scene)
}

pub fn printed(exit_code: Int, lines: [Str]) -> CommandResult {
  CommandResult { exit_code, stdout: lines.join("\n") + "\n" }
}

pub fn refused(message: Str) -> CommandResult {
  CommandResult { exit_code: 2, stderr: "stepper: {message}\n" }
}

pub fn checked(order: Order, work: Str) -> CommandResult {
  write_file("work.txt", work)
  run_command("check -d defs -o {order} work.txt")
}

pub fn marked(files: Str) -> CommandResult { run_command("mark -d defs sheet.txt {files}") }

pub const week_3 = """
  # Week 3
  [1a] name 4: square (1 + 2)

  [2] value 6 brief: fact 2
  """

// Two hand-ins for that sheet.
pub const all_right = """
  Week 3, group B
  [2] fact 2
  = 2 * fact 1
  = 2 * (1 * fact 0)
  = 2

    [1a]
  -> (1 + 2) * (1 + 2)
  -> 3 * (1 + 2)
  -> 3 * 3
  -> 9
  """

pub const half_right = """
  [1a]
  square (1 + 2)
  (1 + 2) * (1 + 2)
  3 * (1 + 2)
  3 * 4
  12
  [2]
  fact 2
  2 * fact 1
  2 * (1 * fact 0)
  """
