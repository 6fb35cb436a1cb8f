// The lemmas that checking.stet needs.
part of checking

spec fn steps_in(lines: [Line], last: Int) -> Steps {
  claim result.count >= 0

  if not 1 <= last < lines.size { return Steps { count: 0 } }
  is_restated = nameless(lines[last].term) == nameless(lines[last - 1].term)
  Steps { count: steps_in(lines, last - 1).count + if is_restated { 0 } else { 1 } }
}

proof fn is_reached(lines: [Line], last: Int, order: Order, definitions: Definitions) {
  require 0 <= last < lines.size,
    every at in 1..lines.size { follows(lines[at - 1], lines[at], order, definitions) }
  claim after(steps_in(lines, last).count, nameless(lines[0].term), order, definitions)
    == nameless(lines[last].term)

  if last > 0 { is_reached(lines, last - 1, order, definitions) }
}
