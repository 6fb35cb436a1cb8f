// An expression as it's rewritten. A bound variable points at its function by position, so no
// choice of names can change what it means.
import ./arithmetic { Constant, Operator }
import ./shapes { Shape, has_name, size_of }
import ./syntax { max_parts }
import ./tokens { is_name }

pub type Term =
  | constant(Constant)
  | free(Text)   // a defined name, or an unknown
  | bound(Size)  // a de Bruijn index: 0 is the parameter of the nearest enclosing function
  | lambda(preferred_name: Text, body: Frozen<Term>)
  | apply(function: Frozen<Term>, argument: Frozen<Term>)
  | operation(operator: Operator, left: Frozen<Term>, right: Frozen<Term>)
  | conditional(condition: Frozen<Term>, if_true: Frozen<Term>, if_false: Frozen<Term>)

pub fn lambda(take preferred_name: Text, take body: Term) -> Term {
  :lambda(preferred_name, Frozen.of(body))
}

pub fn apply(take function: Term, take argument: Term) -> Term {
  :apply(Frozen.of(function), Frozen.of(argument))
}

pub fn operation(operator: Operator, take left: Term, take right: Term) -> Term {
  :operation(operator, Frozen.of(left), Frozen.of(right))
}

pub fn conditional(take condition: Term, take if_true: Term, take if_false: Term) -> Term {
  :conditional(Frozen.of(condition), Frozen.of(if_true), Frozen.of(if_false))
}

// A long number counts as one part for every three digits or so.
pub fn Term.part_count(self) -> Int {
  claim result == size_of(nameless(self))

  match self {
    :constant(:number(number)) => 1 + number.magnitude.bit_length() / 10
    :constant(:truth(_)) | :free(_) | :bound(_) => 1
    :lambda(_, body) => 1 + body.part_count()
    :apply(a, b) | :operation(_, a, b) => 1 + a.part_count() + b.part_count()
    :conditional(a, b, c) => 1 + a.part_count() + b.part_count() + c.part_count()
  }
}

// Visits the term and all that's inside it, in the order in which they're written.
pub fn Term.for_each(self, visit: fn(Term)) {
  visit(self)
  match self {
    :constant(_) | :free(_) | :bound(_) => {}
    :lambda(_, body) => body.for_each(visit)
    :apply(a, b) | :operation(_, a, b) => for part in [a, b] { part.for_each(visit) }
    :conditional(a, b, c) => for part in [a, b, c] { part.for_each(visit) }
  }
}

pub fn Term.parameter_names(self) -> List<Text> {
  var found = List<Text>()
  @for_each(part => if part is :lambda(name, _) { found.push(name) })
  found
}

// Adds them in the order in which they're written.
pub fn Term.add_free_names_to(self, edit set: Set<Text>) {
  claim every name: Text {
    set.has(name) == ((old set).has(name) or has_name(nameless(self), name))
  }

  claim set.size >= old set.size
  claim every at in 0..old set.size { set.key_at(at) == (old set).key_at(at) }

  match self {
    :constant(_) | :bound(_) => {}
    :free(name) => set.add(name)
    :lambda(_, body) => body.add_free_names_to(edit set)
    :apply(a, b) | :operation(_, a, b) => for part in [a, b] { part.add_free_names_to(edit set) }
    :conditional(a, b, c) => for part in [a, b, c] { part.add_free_names_to(edit set) }
  }
}

// Printing asks this at every function, so it builds no set as `add_free_names_to` would.
pub fn Term.has_free(self, name: Str) -> Bool {
  claim result == has_name(nameless(self), name)

  match self {
    :constant(_) | :bound(_) => false
    :free(its) => its == name
    :lambda(_, body) => body.has_free(name)
    :apply(a, b) | :operation(_, a, b) => a.has_free(name) or b.has_free(name)
    :conditional(a, b, c) => a.has_free(name) or b.has_free(name) or c.has_free(name)
  }
}

// Whether the two differ in nothing but their bound names. `==` compares those too.
pub fn Term.is_same_as(self, other: Term) -> Bool {
  claim result == (nameless(self) == nameless(other))

  proof if self is :constant(:number(a)) and other is :constant(:number(b)) { a.equals_by_value(b) }
  match self {
    :constant(_) | :free(_) | :bound(_) => self == other
    :lambda(_, a) => other is :lambda(_, x) and a.is_same_as(x)
    :apply(a, b) => other is :apply(x, y) and a.is_same_as(x) and b.is_same_as(y)
    :operation(operator, a, b) =>
      other is :operation(its, x, y) and its == operator and a.is_same_as(x) and b.is_same_as(y)
    :conditional(a, b, c) =>
      other is :conditional(x, y, z) and a.is_same_as(x) and b.is_same_as(y) and c.is_same_as(z)
  }
}

// The term with every parameter's name rubbed out.
pub spec fn nameless(term: Term) -> Shape {
  match term {
    :constant(:number(number)) => :number(number.value())
    :constant(:truth(truth)) => :truth(truth)
    :free(name) => :free(name)
    :bound(index) => :bound(index)
    :lambda(_, body) => :lambda(nameless(body))
    :apply(a, b) => :apply(nameless(a), nameless(b))
    :operation(operator, a, b) => :operation(operator, nameless(a), nameless(b))
    :conditional(a, b, c) => :conditional(nameless(a), nameless(b), nameless(c))
  }
}

// Each name in it is one that could be typed, and not a keyword.
pub spec fn is_well_named(term: Term) -> Bool {
  match term {
    :constant(_) | :bound(_) => true
    :free(name) => is_name(name)
    :lambda(name, body) => is_name(name) and is_well_named(body)
    :apply(a, b) | :operation(_, a, b) => is_well_named(a) and is_well_named(b)
    :conditional(a, b, c) => is_well_named(a) and is_well_named(b) and is_well_named(c)
  }
}

pub spec fn Term.is_printable(self) -> Bool {
  is_well_named(self) and size_of(nameless(self)) <= max_parts
}

// How often the term uses the parameter that's `index` functions outside it.
pub fn Term.count_bound(self, index: Int) -> Int {
  claim result == bound_uses(self, index)

  match self {
    :constant(_) | :free(_) => 0
    :bound(its) => if its == index { 1 } else { 0 }
    :lambda(_, body) => body.count_bound(index + 1)
    :apply(a, b) | :operation(_, a, b) => a.count_bound(index) + b.count_bound(index)
    :conditional(a, b, c) => a.count_bound(index) + b.count_bound(index) + c.count_bound(index)
  }
}

pub spec fn bound_uses(term: Term, index: Int) -> Int {
  claim result >= 0

  match term {
    :constant(_) | :free(_) => 0
    :bound(its) => if its == index { 1 } else { 0 }
    :lambda(_, body) => bound_uses(body, index + 1)
    :apply(a, b) | :operation(_, a, b) => bound_uses(a, index) + bound_uses(b, index)
    :conditional(a, b, c) => bound_uses(a, index) + bound_uses(b, index) + bound_uses(c, index)
  }
}
