// The proof that a reduction which comes back to an expression goes round for ever.
part of reduction

pub proof fn cycle_goes_on(
  start: Shape,
  first: Int,
  again: Int,
  order: Order,
  definitions: Definitions,
) {
  require 0 <= first < again, after(again, start, order, definitions) is not none
  require after(first, start, order, definitions) == after(again, start, order, definitions)
  claim after(first, start, order, definitions) is some(last)
    and Ending.repeats(again - first).is_true(last, order, definitions)
  claim never_finishes(start, order, definitions)

  steps_add_up(start, first, again - first, order, definitions)
  prove every steps: Steps { after(steps.count, start, order, definitions) is not none } by {
    reaches(steps.count, start, first, again, order, definitions)
  }

  reaches(first + 1, start, first, again, order, definitions)
}

proof fn reaches(
  count: Int,
  start: Shape,
  first: Int,
  again: Int,
  order: Order,
  definitions: Definitions,
) {
  require 0 <= first < again, after(again, start, order, definitions) is not none
  require after(first, start, order, definitions) == after(again, start, order, definitions)
  decreases max(count, 0)
  claim after(count, start, order, definitions) is not none

  if count <= 0 { return }
  if count <= again {
    steps_add_up(start, count, again - count, order, definitions)
  } else {
    reaches(count - again + first, start, first, again, order, definitions)
    steps_add_up(start, first, count - again, order, definitions)
    steps_add_up(start, again, count - again, order, definitions)
  }
}

pub proof fn steps_add_up(
  start: Shape,
  some_steps: Int,
  more: Int,
  order: Order,
  definitions: Definitions,
) {
  require some_steps >= 0, more >= 0
  claim after(some_steps + more, start, order, definitions)
    == if after(some_steps, start, order, definitions) is some(middle) {
      after(more, middle, order, definitions)
    } else {
      none
    }

  if more > 0 {
    steps_add_up(start, some_steps, more - 1, order, definitions)
  }
}
