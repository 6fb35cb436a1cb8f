// Marks work with the textbook's stepper, to compare `mark` with. It shares none of its judging.
import ./model
import ./orders { Order }
import ./parser
import ./printer
import ./samples { Exercise, term }

// The most steps that the model looks for in one brief line, so no longer exercise suits it.
pub const max_length = 8

// The points out of 100. Each item of `work` is one expression, or "?" for an unreadable one.
pub fn points(exercise: Exercise, order: Order, is_brief: Bool, length: Int, work: [Text]) -> Int {
  if work.is_empty() { return 0 }
  var lines = copy work
  start = printer.print(exercise.start)
  if work[0] == "?" or not term(work[0]).is_same_as(term(start)) { lines.insert(0, start) }

  var totals: List<Int> = [0]  // The steps that have been taken by each right line.
  for at in 1..lines.size {
    if lines[at] is "error" | "Error"
        and model.lines_after(starting_at(exercise, lines[at - 1]), order, limit: 1).1 == :failed {
      // The comment keeps this from matching the text of a line beside it.
      lines[at] = "{lines[at - 1]} # error"
    }

    taken = steps_taken(exercise, order, is_brief, lines[at - 1], lines[at]) else break
    totals.push(totals[at - 1] + taken)
  }

  steps = totals[totals.size - 1]
  if totals.size == lines.size {
    last = lines[lines.size - 1]
    if model.lines_after(starting_at(exercise, last), order, limit: 1).0.is_empty() { return 100 }
    for at, line in lines {
      if totals[at] < steps and term(line).is_same_as(term(last)) { return 100 }
    }
  }

  if length == 0 { 0 } else { min(100 * steps / length, 99) }
}

// How many steps the line takes, or none if it's wrong or unreadable.
fn steps_taken(exercise: Exercise, order: Order, is_brief: Bool, before: Str, line: Str) -> Int? {
  if line == "?" { return none }
  from = starting_at(exercise, before)
  steps = model.steps_after(from, order, if is_brief { max_length } else { 1 }).0
  for at, each in steps {
    if term(each.line).is_same_as(term(line))
        and steps[..at + 1].count(taken => taken.is_call) <= 1 {
      return at + 1
    }
  }

  is_rewritten_copy =
    line == before and model.possible_lines(from).any(each => term(each).is_same_as(term(line)))
  if term(line).is_same_as(term(before)) and not is_rewritten_copy { 0 } else { none }
}

// The line has the model's own v1, v2…, which would capture when it chose them again.
fn starting_at(exercise: Exercise, line: Str) -> Exercise {
  Exercise { ..exercise, start: parser.parse(model.renamed(line)) }
}
