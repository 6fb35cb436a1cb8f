import ./model
import ./names
import ./samples { defined, term }

fn brief_steps(order: Order, before: Str, line: Str) -> Int {
  Method { order, is_brief: true }.steps_to(term(before), term(line), defined())
}

test "a brief line may calculate and choose on both sides of one call" {
  expect brief_steps(:value, "fact (1 + 1)", "2 * fact 1") == 5
  expect brief_steps(:value, "fact 2", "2 * (1 * fact 0)") == 0
  expect brief_steps(:name, "if 1 < 2 then 3 + 4 else 5", "7") == 3
}

test "every use of a definition is a call, and so is a substitution" {
  expect brief_steps(:value, "two + two", "4") == 0
  expect brief_steps(:name, `(\x y. x) 1 2`, "1") == 0
  expect brief_steps(:normal, "first two", `\b. two`) == 1
  expect brief_steps(:normal, "first two", `\b. 2`) == 0
}

test "a line that repeats counts as the fewest steps that give it" {
  expect brief_steps(:value, "loop", "loop") == 1
  expect brief_steps(:value, "spin 1", "spin 1") == 2
  expect brief_steps(:value, "spin (1 + 0)", "spin 1") == 1
  expect brief_steps(:value, "1 + 2", "1 + 2") == 0
}

test "a line may go just as far as the textbook's calls allow" (seed: u64, method: Method) {
  samples.for_each_exercise(seed, exercise => {
    steps = model.steps_after(exercise, method.order, limit: 6).0
    lines = steps.map(step => term(step.line))
    for line in lines {
      fewest = 1 + (lines.find_where(each => each.is_same_as(line)) else panic("it's one of them"))
      is_allowed =
        fewest == 1 or (method.is_brief and steps[..fewest].count(step => step.is_call) <= 1)
      expect method.steps_to(names.resolve(exercise.start), line, exercise.definitions)
        == if is_allowed { fewest } else { 0 }
    }
  })
}
