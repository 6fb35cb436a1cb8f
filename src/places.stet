// Names a place in a term, and reads or replaces what's there.
import ./semantics { Outcome, within }
import ./shapes { size_of }
import ./terms { Term, is_well_named, nameless }

// Each kind of term's parts are listed from left to right.
pub type Part = body | function | argument | left | right | condition | if_true | if_false

// The way from a term down to one of the terms inside it.
pub type Place = here | inside(part: Part, rest: Frozen<Place>)

pub fn inside(part: Part, take rest: Place) -> Place { :inside(part, Frozen.of(rest)) }

pub fn part_of(term: Term, part: Part) -> read Term? {
  // No part is left out, so a claim about every place covers the whole term.
  claim (result is not none) == match part {
    :body => term is :lambda(_, _)
    :function | :argument => term is :apply(_, _)
    :left | :right => term is :operation(_, _, _)
    :condition | :if_true | :if_false => term is :conditional(_, _, _)
  }

  match term {
    :lambda(_, body) if part == :body => body.value
    :apply(function, _) if part == :function => function.value
    :apply(_, argument) if part == :argument => argument.value
    :operation(_, left, _) if part == :left => left.value
    :operation(_, _, right) if part == :right => right.value
    :conditional(condition, _, _) if part == :condition => condition.value
    :conditional(_, if_true, _) if part == :if_true => if_true.value
    :conditional(_, _, if_false) if part == :if_false => if_false.value
    else => none
  }
}

pub fn get(term: Term, place: Place) -> Term? {
  claim result == subterm(term, place)
  claim if is_well_named(term) and result is some(found) { is_well_named(found) }

  :inside(part, rest) = place else return term
  get(try part_of(term, part), rest)
}

pub spec fn subterm(term: Term, place: Place) -> Term? {
  match place {
    :here => term
    :inside(part, rest) => subterm(try part_of(term, part), rest)
  }
}

// The term has to have that place.
pub fn put(term: Term, place: Place, take new: Term) -> Term {
  claim subterm(result, place) == old new
  claim differs_only_at(term, result, place)
  claim placed(term, place, :gives(nameless(old new))) == :gives(nameless(result))
  claim if is_well_named(term) and is_well_named(old new) { is_well_named(result) }

  :inside(part, rest) = place else return new
  match term {
    :lambda(name, a) if part == :body => terms.lambda(name, put(a, rest, new))
    :apply(a, b) if part == :function => terms.apply(put(a, rest, new), b)
    :apply(a, b) if part == :argument => terms.apply(a, put(b, rest, new))
    :operation(operator, a, b) if part == :left => terms.operation(operator, put(a, rest, new), b)
    :operation(operator, a, b) if part == :right => terms.operation(operator, a, put(b, rest, new))
    :conditional(a, b, c) if part == :condition => terms.conditional(put(a, rest, new), b, c)
    :conditional(a, b, c) if part == :if_true => terms.conditional(a, put(b, rest, new), c)
    :conditional(a, b, c) if part == :if_false => terms.conditional(a, b, put(c, rest, new))
    else => panic("the term has no such place")
  }
}

// What becomes of the term when what's at the place has this outcome.
pub spec fn placed(term: Term, place: Place, outcome: Outcome) -> Outcome {
  claim if outcome is :gives(new) {
    result is :gives(whole) and size_of(whole) >= size_of(new)
  } else {
    result == outcome
  }

  :inside(part, rest) = place else return outcome
  inner = part_of(term, part) else return outcome
  within(nameless(term), part, placed(inner, rest, outcome))
}

pub spec fn differs_only_at(a: Term, b: Term, place: Place) -> Bool {
  :inside(part, rest) = place else return true
  (if a is :operation(operator, _, _) { b is :operation(its, _, _) and its == operator })
    and (every other: Part { other == part or part_of(a, other) == part_of(b, other) })
    and part_of(a, part) is some(x)
    and part_of(b, part) is some(y)
    and differs_only_at(x, y, rest)
}
