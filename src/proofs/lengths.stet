// The proof that the return which lengths.stet finds is the first.
part of lengths

// A reduction that gets as far as `steps` can have ended sooner only by coming back. Then its last
// expression is a repeat too, and the shortest such period fits the earlier return as well.
proof fn endings_before(steps: Size, start: Shape, order: Order, definitions: Definitions) {
  require after(steps, start, order, definitions) is not none
  claim every count in 0..steps { goes_on_after(count, start, order, definitions) }
  claim every count in 0..steps + 1 {
    every earlier in 0..count {
      if is_repeat(earlier, count, start, order, definitions) {
        is_repeat(steps - count + earlier, steps, start, order, definitions)
      }
    }
  }

  prove every count in 0..steps { goes_on_after(count, start, order, definitions) } by {
    reduction.steps_add_up(start, count + 1, steps - count - 1, order, definitions)
  }

  prove every count in 0..steps + 1 {
    every earlier in 0..count {
      if is_repeat(earlier, count, start, order, definitions) {
        is_repeat(steps - count + earlier, steps, start, order, definitions)
      }
    }
  } by {
    repeats_again(earlier, count, steps - count, start, order, definitions)
  }
}

spec fn goes_on_after(count: Int, start: Shape, order: Order, definitions: Definitions) -> Bool {
  after(count, start, order, definitions) is some(shape)
    and step(shape, order, definitions) is :gives(_)
}

proof fn repeats_again(
  earlier: Int,
  later: Int,
  more: Int,
  start: Shape,
  order: Order,
  definitions: Definitions,
) {
  require earlier >= 0, later >= 0, more >= 0
  claim if is_repeat(earlier, later, start, order, definitions) {
    is_repeat(earlier + more, later + more, start, order, definitions)
  }

  reduction.steps_add_up(start, earlier, more, order, definitions)
  reduction.steps_add_up(start, later, more, order, definitions)
}

// An expression that comes back at all does so after any period that the reduction has.
proof fn period_fits(
  first: Size,
  gap: Size,
  other: Size,
  period: Size,
  start: Shape,
  order: Order,
  definitions: Definitions,
) {
  require gap >= 1, is_repeat(first, first + gap, start, order, definitions)
  require is_repeat(other, other + period, start, order, definitions)
  decreases other
  claim is_repeat(first, first + period, start, order, definitions)

  if other <= first {
    repeats_again(other, other + period, first - other, start, order, definitions)
    return
  }

  // One step back from `other` is the same as `gap - 1` steps on.
  repeats_again(other, other + period, gap - 1, start, order, definitions)
  repeats_again(first, first + gap, other - 1 - first, start, order, definitions)
  repeats_again(first, first + gap, other - 1 - first + period, start, order, definitions)
  period_fits(first, gap, other - 1, period, start, order, definitions)
}

proof fn every_return_has_period(
  other: Size,
  period: Size,
  start: Shape,
  order: Order,
  definitions: Definitions,
) {
  require is_repeat(other, other + period, start, order, definitions), other + period <= (1 << 56)
  claim every count in 0..other + period {
    every earlier in 0..count {
      if is_repeat(earlier, count, start, order, definitions) {
        is_repeat(earlier, earlier + period, start, order, definitions)
      }
    }
  } by {
    period_fits(earlier, count - earlier, other, period, start, order, definitions)
  }
}
