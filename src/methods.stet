// How far one line of work may go.
import ./definitions { Definitions }
import ./orders { Order, makes_call, next_place, rewrite_at }
import ./semantics { after, calls_in }
import ./shapes { Shape, size_of }
import ./syntax { max_parts }
import ./terms { Term, nameless }

// The most steps that an exercise may have.
pub const max_length = 1000

// How the work has to be done. A brief line may take several steps, if at most one is a call.
pub data Method { order: Order, is_brief: Bool = false }

// An exercise reaches all of its expressions within `max_length` steps, so no line needs more.
pub fn Method.most_steps(self) -> Int {
  if @is_brief { max_length } else { 1 }
}

// The fewest steps in which one line may go from `before` to `line`, or 0 if it may not.
pub fn Method.steps_to(self, before: Term, line: Term, definitions: Definitions) -> Int {
  proved require size_of(nameless(line)) <= max_parts
  spec from = nameless(before)
  spec to = nameless(line)
  claim result == @steps_between(from, to, definitions)

  var term = copy before, calls = 0
  for taken in 0..@most_steps() {
    invariant after(taken, from, @order, definitions) == nameless(term)
    invariant calls == if @is_brief { calls_in(taken, from, @order, definitions) } else { 0 }
    invariant every count in 1..taken + 1 { not @allows(count, from, to, definitions) }
    invariant if @is_brief { stays_small(taken, from, @order, definitions) }

    // So if this step can't be taken, no longer run is allowed either.
    prove every count in taken + 1..@most_steps() + 1 {
      calls_in(taken + 1, from, @order, definitions) <= calls_in(count, from, @order, definitions)
        and if after(count, from, @order, definitions) is not none {
          after(taken + 1, from, @order, definitions) is not none
        }
    }

    place = next_place(term, @order, definitions) else return 0
    if @is_brief and makes_call(term, place, definitions) { calls += 1 }
    if calls > 1 { return 0 }

    // No line can follow a fault, and no line that was read can equal a term that's too large.
    next = rewrite_at(term, place, definitions) catch _ { return 0 }
    if next.is_same_as(line) { return taken + 1 }
    if @is_brief and next.part_count() > max_parts { return 0 }
    term = next
  }

  0
}

// One line may go from `from` to `to` in this many steps.
pub spec fn Method.allows(
  self,
  count: Int,
  from: Shape,
  to: Shape,
  definitions: Definitions,
) -> Bool {
  1 <= count <= @most_steps()
    and after(count, from, @order, definitions) == to
    and (if @is_brief { calls_in(count, from, @order, definitions) <= 1 })
    and stays_small(count - 1, from, @order, definitions)
}

// The first `count` steps keep within the limit on size, as all of an exercise's do.
spec fn stays_small(count: Int, from: Shape, order: Order, definitions: Definitions) -> Bool {
  every at in 1..count + 1 {
    after(at, from, order, definitions) is some(passed) and size_of(passed) <= max_parts
  }
}

pub spec fn Method.steps_between(self, from: Shape, to: Shape, definitions: Definitions) -> Int {
  @fewest_steps(@most_steps(), from, to, definitions)
}

// The least count up to `limit` that the method allows, or 0 if there's none.
pub spec fn Method.fewest_steps(
  self,
  limit: Int,
  from: Shape,
  to: Shape,
  definitions: Definitions,
) -> Int {
  claim result == 0 or (result <= limit and @allows(result, from, to, definitions))
  claim every count in 1..limit + 1 {
    if @allows(count, from, to, definitions) { 1 <= result <= count }
  }

  if limit <= 0 { return 0 }
  fewer = @fewest_steps(limit - 1, from, to, definitions)
  if fewer == 0 and @allows(limit, from, to, definitions) { limit } else { fewer }
}
