import ./samples { defined }
import ./student_work { read_work }

fn judged_briefly(lines: [Str]) -> Finding {
  judge(read_work(lines.join("\n")), Method { order: :value, is_brief: true }, defined()).finding
}

test "brief work may skip arithmetic, but not a call" {
  expect judged_briefly(["fact 1", "1 * fact 0", "1 * fact 0", "1"]) == :finished
  expect judged_briefly(["fact 1", "1"]) == :wrong(1)
  expect judged_briefly(["square 2 / (1 - 1)", "4 / 0"]) == :failed(:division_by_zero)
}

test "brief work on a loop has to come back to one of its own lines" {
  expect judged_briefly(["spin 1", "spin 1"]) == :came_back(0)
  expect judged_briefly(["spin (0 + 1)", "spin (1 + 0)", "spin 1"]) == :unfinished
}
