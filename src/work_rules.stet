// What the claims mean by work that's right, wrong or complete, and by the steps that it takes.
// Nothing here runs.
import ./definitions { Definitions }
import ./methods { Method }
import ./orders { outcome_at }
import ./places { Place }
import ./semantics { Steps, step }
import ./student_work { Line }
import ./terms { nameless }

pub spec fn follows(before: Line, line: Line, method: Method, definitions: Definitions) -> Bool {
  takes_step(before, line, method, definitions) or restates(before, line, definitions)
}

pub spec fn takes_step(before: Line, line: Line, method: Method, definitions: Definitions) -> Bool {
  claim if not method.is_brief {
    result
      == (step(nameless(before.term), method.order, definitions) == :gives(nameless(line.term)))
  }

  steps_of(before, line, method, definitions) > 0
}

// A plain copy counts as a step, and not as a restatement, if rewriting any part would give it.
spec fn restates(before: Line, line: Line, definitions: Definitions) -> Bool {
  nameless(line.term) == nameless(before.term)
    and if line.is_copy {
      every place: Place {
        outcome_at(before.term, place, definitions) != :gives(nameless(line.term))
      }
    }
}

// How many steps the line takes, which is 0 if it only restates or is wrong.
pub spec fn steps_of(before: Line, line: Line, method: Method, definitions: Definitions) -> Int {
  method.steps_between(nameless(before.term), nameless(line.term), definitions)
}

// How many steps the lines take, up to and including the one at `last`. Points are earned by these.
pub spec fn steps_in(lines: [Line], last: Int, method: Method, definitions: Definitions) -> Steps {
  claim 0 <= result.count <= max(last, 0) * method.most_steps()

  if not 1 <= last < lines.size { return Steps { count: 0 } }
  added = steps_of(lines[last - 1], lines[last], method, definitions)
  Steps { count: steps_in(lines, last - 1, method, definitions).count + added }
}

pub spec fn has_wrong_step(lines: [Line], method: Method, definitions: Definitions) -> Bool {
  any at in 1..lines.size { not follows(lines[at - 1], lines[at], method, definitions) }
}

pub spec fn is_first_wrong(
  lines: [Line],
  at: Int,
  method: Method,
  definitions: Definitions,
) -> Bool {
  1 <= at < lines.size
    and not follows(lines[at - 1], lines[at], method, definitions)
    and every earlier in 1..at {
      follows(lines[earlier - 1], lines[earlier], method, definitions)
    }
}

pub spec fn is_complete(lines: [Line], method: Method, definitions: Definitions) -> Bool {
  lines.last() is some(last)
    and (step(nameless(last.term), method.order, definitions) is not :gives(_)
      or any at in 0..lines.size { comes_back_to(lines, at, method, definitions) })
}

// The last line is the same expression as this one, with at least one step between them.
pub spec fn comes_back_to(
  lines: [Line],
  earlier: Int,
  method: Method,
  definitions: Definitions,
) -> Bool {
  0 <= earlier < lines.size
    and nameless(lines[earlier].term) == nameless(lines[lines.size - 1].term)
    and any at in earlier + 1..lines.size {
      takes_step(lines[at - 1], lines[at], method, definitions)
    }
}

// They have the same expressions and the same plain copies, but perhaps on other lines of the file.
pub spec fn is_renumbered(lines: [Line], others: [Line]) -> Bool {
  lines.size == others.size and every at in 0..lines.size {
    lines[at].term == others[at].term and lines[at].is_copy == others[at].is_copy
  }
}
