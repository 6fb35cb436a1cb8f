// What follows from the rules for work, and the lemmas that judging.stet and marking.stet need.
part of judging

// Work that passes never ends on a line that the order doesn't reach from the first one.
pub proof fn right_work_is_reached(lines: [Line], method: Method, definitions: Definitions) {
  require lines.size > 0,
    every at in 1..lines.size { follows(lines[at - 1], lines[at], method, definitions) }
  claim any steps: Steps {
    after(steps.count, nameless(lines[0].term), method.order, definitions)
      == nameless(lines[lines.size - 1].term)
  }

  spec taken = steps_in(lines, lines.size - 1, method, definitions)
  prove after(taken.count, nameless(lines[0].term), method.order, definitions)
      == nameless(lines[lines.size - 1].term) by {
    is_reached(lines, lines.size - 1, method, definitions)
  }
}

// Which expressions share a line makes no difference to how they're judged.
pub proof fn sharing_keeps_judgement(
  apart: Work,
  shared: Work,
  method: Method,
  definitions: Definitions,
) {
  require every line in apart.lines { line.term.is_printable() }
  require every line in shared.lines { line.term.is_printable() }
  require is_renumbered(apart.lines, shared.lines), (apart.error is none) == (shared.error is none)
  claim if judge(apart, method, definitions) returns one
      and judge(shared, method, definitions) returns other {
    one.steps == other.steps and match one.finding {
      :wrong(at) => other.finding == :wrong(at)
      :unreadable(_) => other.finding is :unreadable(_)
      :empty => other.finding is :empty
      :unfinished => other.finding is :unfinished
      :failed(_) | :finished | :came_back(_) =>
        other.finding is :failed(_) | :finished | :came_back(_)
    }
  }

  numbers_are_ignored(apart.lines, shared.lines, method, definitions)
}

pub proof fn is_reached(lines: [Line], last: Int, method: Method, definitions: Definitions) {
  require 0 <= last < lines.size,
    every at in 1..lines.size { follows(lines[at - 1], lines[at], method, definitions) }

  spec steps = steps_in(lines, last, method, definitions)
  claim after(steps.count, nameless(lines[0].term), method.order, definitions)
    == nameless(lines[last].term)

  if last == 0 { return }
  is_reached(lines, last - 1, method, definitions)
  reduction.steps_add_up(
    nameless(lines[0].term),
    steps_in(lines, last - 1, method, definitions).count,
    steps_of(lines[last - 1], lines[last], method, definitions),
    method.order,
    definitions,
  )
}

proof fn steps_only_grow(
  lines: [Line],
  from: Int,
  to: Int,
  method: Method,
  definitions: Definitions,
) {
  require 0 <= from <= to < lines.size
  claim steps_in(lines, from, method, definitions).count
    <= steps_in(lines, to, method, definitions).count

  if from < to { steps_only_grow(lines, from, to - 1, method, definitions) }
}

// The order reaches the same expression after two different counts of steps.
proof fn coming_back_never_finishes(
  lines: [Line],
  earlier: Int,
  stepped: Int,
  method: Method,
  definitions: Definitions,
) {
  require 0 <= earlier < stepped < lines.size, not has_wrong_step(lines, method, definitions)
  require nameless(lines[earlier].term) == nameless(lines[lines.size - 1].term)
  require takes_step(lines[stepped - 1], lines[stepped], method, definitions)
  claim never_finishes(nameless(lines[0].term), method.order, definitions)

  // The earlier line is what its own count of steps leads to.
  is_reached(lines, earlier, method, definitions)

  // So is the last line.
  last = lines.size - 1
  is_reached(lines, last, method, definitions)

  // The count goes up at `stepped`, and doesn't fall before or after it.
  steps_only_grow(lines, earlier, stepped - 1, method, definitions)
  steps_only_grow(lines, stepped, last, method, definitions)
  reduction.cycle_goes_on(
    nameless(lines[0].term),
    steps_in(lines, earlier, method, definitions).count,
    steps_in(lines, last, method, definitions).count,
    method.order,
    definitions,
  )
}

// A line that's right in plain work is right in brief work, and takes at least as many steps.
pub proof fn brief_follows(lines: [Line], plain: Method, brief: Method, definitions: Definitions) {
  require not plain.is_brief, brief == Method { ..plain, is_brief: true }
  claim every at in 1..lines.size {
    steps_of(lines[at - 1], lines[at], plain, definitions)
        <= steps_of(lines[at - 1], lines[at], brief, definitions)
      and if follows(lines[at - 1], lines[at], plain, definitions) {
        follows(lines[at - 1], lines[at], brief, definitions)
      }
  }
}

pub proof fn brief_counts_no_fewer(
  lines: [Line],
  last: Int,
  later: Int,
  plain: Method,
  brief: Method,
  definitions: Definitions,
) {
  require 0 <= last <= later < lines.size
  require not plain.is_brief, brief == Method { ..plain, is_brief: true }
  claim steps_in(lines, last, plain, definitions).count
    <= steps_in(lines, later, brief, definitions).count

  brief_follows(lines, plain, brief, definitions)
  steps_only_grow(lines, last, later, brief, definitions)
  if last > 0 {
    brief_counts_no_fewer(lines, last - 1, last - 1, plain, brief, definitions)
  }
}

// None of the rules looks at a line's number.
pub proof fn numbers_are_ignored(
  lines: [Line],
  others: [Line],
  method: Method,
  definitions: Definitions,
) {
  require is_renumbered(lines, others)
  claim every at in 1..lines.size {
    follows(lines[at - 1], lines[at], method, definitions)
      == follows(others[at - 1], others[at], method, definitions)
  }

  claim is_complete(lines, method, definitions) == is_complete(others, method, definitions)
  claim every last in -1..lines.size {
    steps_in(lines, last, method, definitions) == steps_in(others, last, method, definitions)
  }
}
