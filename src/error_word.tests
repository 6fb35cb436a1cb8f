import ./checking { Report, check, checked }
import ./model
import ./samples

test "`error` stands for the expression that fails, and is never a plain copy of it" {
  line = "first (1 / 0) loop y"
  said = each("error", "Error", "(error)", "error = error", "error = {line}")
  expect checked(:value, ["{line} = {said}"]) == checked(:value, [line])
  expect checked(:value, ["{line} = {said}", "0"]) == checked(:value, [line, "0"])
  expect checked(:value, [line, each("ERROR", "error 1", "errors")]).grade == :wrong
}

test "`error` may be defined, and is an ordinary name until something fails" {
  definitions = Definitions.parse("error = 1 / 0")
  expect check(each("error", `(\x. x) error = error`), :name, definitions).grade == :unfinished
  expect check("error = 1 / 0 = error", :name, definitions)
    == check("error = 1 / 0", :name, definitions)
}

test "a step that's only too large isn't an error" {
  line = `(\x. x x x) (` + " y".repeat(2000) + ")"
  expect checked(:name, [line, "error"]).grade == :wrong
}

test "`error` restates a line that fails, and is otherwise any name" (seed: u64, order: Order) {
  samples.for_each_with_loops(seed, exercise => {
    lines = model.lines_from_start(exercise, order, limit: 3)
    stop = model.lines_after(exercise, order, limit: 3).1
    for at, line in lines.first_items(3) {
      work = lines[..at + 1].join("\n")
      for rest in ["", "\nError\n0"] {
        found = check("{work}\nerror{rest}", order, exercise.definitions)
        other = if stop == :failed and at == lines.size - 1 { "({line})" } else { "stray" }
        expected =
          check("{work}\n{other}{rest.replace("Error", line)}", order, exercise.definitions)
        expect found == Report { ..expected, text: expected.text.replace("stray", "error") }
      }
    }
  })
}
