// Puts an argument in place of a function's parameter. The claims on `substituted` and `moved` fix
// each result exactly, and `shapes.nothing_is_captured` shows that those capture nothing. A shape
// has no parameters' names, so the claims on `is_well_named` add that those can still be printed.
import ./shapes { moved, substituted }
import ./terms { Term, is_well_named, nameless }

// `body` is a function's body. The result stands outside that function, where the argument did.
pub fn substitute(body: Term, argument: Term) -> Term {
  claim nameless(result) == substituted(nameless(body), 0, [nameless(argument)])

  substitute_under(body, 0, argument)
}

// `term` is a part of the body that's inside `depth` more functions.
fn substitute_under(term: Term, depth: Size, argument: Term) -> Term {
  claim nameless(result) == substituted(nameless(term), depth, [nameless(argument)])
  claim if is_well_named(term) and is_well_named(argument) { is_well_named(result) }

  match term {
    :constant(_) | :free(_) => term
    :bound(index) if index < depth => term
    :bound(index) if index > depth => :bound(index - 1)
    :bound(_) => if depth == 0 { copy argument } else { move_under(argument, depth, own: 0) }
    :lambda(name, body) => terms.lambda(name, substitute_under(body, depth + 1, argument))
    :apply(a, b) =>
      terms.apply(substitute_under(a, depth, argument), substitute_under(b, depth, argument))
    :operation(operator, a, b) => terms.operation(
      operator,
      substitute_under(a, depth, argument),
      substitute_under(b, depth, argument),
    )
    :conditional(a, b, c) => terms.conditional(
      substitute_under(a, depth, argument),
      substitute_under(b, depth, argument),
      substitute_under(c, depth, argument),
    )
  }
}

// Adjusts a term for standing inside `count` more functions. The nearest `own` functions move with
// it.
fn move_under(term: Term, count: Size, own: Size) -> Term {
  claim nameless(result) == moved(nameless(term), count, own)
  claim if is_well_named(term) { is_well_named(result) }

  match term {
    :constant(_) | :free(_) => term
    :bound(index) => if index < own { term } else { :bound(index + count) }
    :lambda(name, body) => terms.lambda(name, move_under(body, count, own + 1))
    :apply(a, b) => terms.apply(move_under(a, count, own), move_under(b, count, own))
    :operation(operator, a, b) =>
      terms.operation(operator, move_under(a, count, own), move_under(b, count, own))
    :conditional(a, b, c) => terms.conditional(
      move_under(a, count, own),
      move_under(b, count, own),
      move_under(c, count, own),
    )
  }
}
