// The lemmas that checking.stet needs.
part of checking

spec fn steps_in(lines: [Line], last: Int, order: Order, definitions: Definitions) -> Steps {
  claim 0 <= result.count <= max(last, 0)

  if not 1 <= last < lines.size { return Steps { count: 0 } }
  added = if takes_step(lines[last - 1], lines[last], order, definitions) { 1 } else { 0 }
  Steps { count: steps_in(lines, last - 1, order, definitions).count + added }
}

proof fn is_reached(lines: [Line], last: Int, order: Order, definitions: Definitions) {
  require 0 <= last < lines.size,
    every at in 1..lines.size { follows(lines[at - 1], lines[at], order, definitions) }

  spec steps = steps_in(lines, last, order, definitions)
  claim after(steps.count, nameless(lines[0].term), order, definitions)
    == nameless(lines[last].term)

  if last > 0 { is_reached(lines, last - 1, order, definitions) }
}

proof fn steps_only_grow(
  lines: [Line],
  from: Int,
  to: Int,
  order: Order,
  definitions: Definitions,
) {
  require 0 <= from <= to < lines.size
  claim steps_in(lines, from, order, definitions).count
    <= steps_in(lines, to, order, definitions).count

  if from < to { steps_only_grow(lines, from, to - 1, order, definitions) }
}

// The order reaches the same expression after two different counts of steps.
proof fn coming_back_never_finishes(
  lines: [Line],
  earlier: Int,
  stepped: Int,
  order: Order,
  definitions: Definitions,
) {
  require 0 <= earlier < stepped < lines.size, not has_wrong_step(lines, order, definitions)
  require nameless(lines[earlier].term) == nameless(lines[lines.size - 1].term)
  require takes_step(lines[stepped - 1], lines[stepped], order, definitions)
  claim never_finishes(nameless(lines[0].term), order, definitions)

  last = lines.size - 1
  is_reached(lines, earlier, order, definitions)
  is_reached(lines, last, order, definitions)

  // The count goes up at `stepped`, and doesn't fall before or after it.
  steps_only_grow(lines, earlier, stepped - 1, order, definitions)
  steps_only_grow(lines, stepped, last, order, definitions)
  reduction.cycle_goes_on(
    nameless(lines[0].term),
    steps_in(lines, earlier, order, definitions).count,
    steps_in(lines, last, order, definitions).count,
    order,
    definitions,
  )
}
