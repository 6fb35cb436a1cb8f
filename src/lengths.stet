// An exercise's length: its count of steps until it finishes, meets an error or first comes back.
part proofs/lengths

import ./definitions { Definitions }
import ./orders { Order, next_place, rewrite_at }
import ./reduction { Reduction }
import ./semantics { Steps, after, step }
import ./shapes { Shape, size_of }
import ./syntax { max_parts }
import ./terms { Term, nameless }

pub type Excess = too_long | too_large

pub fn length_of(start: Term, order: Order, definitions: Definitions, limit: Size) -> Size {
  proved require start.is_printable()
  spec shape = nameless(start)
  claim if succeeds {
    result <= limit and ends_after(result, shape, order, definitions)
  }

  claim if succeeds {
    every count in 0..result { not ends_after(count, shape, order, definitions) }
  }

  claim if fails Excess.too_long {
    every count in 0..limit + 1 { not ends_after(count, shape, order, definitions) }
  }

  claim if fails Excess.too_large {
    any steps: Steps {
      after(steps.count, shape, order, definitions) is some(last) and size_of(last) > max_parts
    }
  }

  var reduction = Reduction(start, order, definitions, limit)
  ending = reduction.finish()
  proof endings_before(reduction.steps, shape, order, definitions)
  match ending {
    :finished | :failed(_, _) => reduction.steps
    :too_large => {
      spec next = Steps { count: reduction.steps + 1 }
      prove after(next.count, shape, order, definitions) is some(last) and size_of(last) > max_parts
      fail Excess.too_large
    }
    // A reduction may go round a few times before it notices, or run out of steps first.
    :repeats(_) | :out_of_steps => {
      earlier = latest_visit(start, reduction.term, reduction.steps, order, definitions)
        else fail Excess.too_long
      period = reduction.steps - earlier
      proof every_return_has_period(earlier, period, shape, order, definitions)
      first_return(start, period, order, definitions)
    }
  }
}

// After this many steps there's no next expression, or it has come back to an earlier one.
pub spec fn ends_after(count: Int, start: Shape, order: Order, definitions: Definitions) -> Bool {
  after(count, start, order, definitions) is some(last)
    and (step(last, order, definitions) is not :gives(_)
      or any earlier in 0..count { is_repeat(earlier, count, start, order, definitions) })
}

spec fn is_repeat(
  earlier: Int,
  later: Int,
  start: Shape,
  order: Order,
  definitions: Definitions,
) -> Bool {
  after(earlier, start, order, definitions) == after(later, start, order, definitions)
}

// The greatest count below `steps` that leads to `last`. This and `first_return` take the steps
// again, as keeping a thousand large terms and comparing each pair would cost far more.
fn latest_visit(
  start: Term,
  last: Term,
  steps: Size,
  order: Order,
  definitions: Definitions,
) -> Size? {
  spec shape = nameless(start)
  claim if result is some(at) {
    at < steps and after(at, shape, order, definitions) == nameless(last)
  }

  claim every other in 0..steps {
    if after(other, shape, order, definitions) == nameless(last) {
      result is some(at) and other <= at
    }
  }

  var term = copy start, found: Size? = none
  for at in 0..steps {
    invariant after(at, shape, order, definitions) == nameless(term)

    if term.is_same_as(last) { found = at }
    advance(edit term, order, definitions)
  }

  found
}

// The least count of steps that gives the same expression as `period` fewer do.
fn first_return(start: Term, period: Size, order: Order, definitions: Definitions) -> Size {
  spec shape = nameless(start)
  claim result >= period and is_repeat(result - period, result, shape, order, definitions)
  claim every at in 0..result - period { not is_repeat(at, at + period, shape, order, definitions) }

  var behind = copy start, ahead = copy start, steps = period
  for at in 0..period {
    invariant after(at, shape, order, definitions) == nameless(ahead)

    advance(edit ahead, order, definitions)
  }

  while not ahead.is_same_as(behind) {
    invariant steps >= period and after(steps, shape, order, definitions) == nameless(ahead)
    invariant after(steps - period, shape, order, definitions) == nameless(behind)

    advance(edit ahead, order, definitions)
    advance(edit behind, order, definitions)
    steps += 1
  }

  steps
}

fn advance(edit term: Term, order: Order, definitions: Definitions) {
  claim step(nameless(old term), order, definitions) == :gives(nameless(term))

  place = next_place(term, order, definitions) else panic("this step has been taken before")
  next = rewrite_at(term, place, definitions) catch _ { panic("this step has been taken before") }
  term = next
}
