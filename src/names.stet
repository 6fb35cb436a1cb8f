// Goes between an expression as it's written and the term that it means.
import ./shapes { function_count, has_name, is_closed, size_of }
import ./syntax { Syntax, has_good_names, node_count }
import ./terms { Term, bound_uses, is_well_named, nameless }
import ./tokens { is_name }

// The parameters of the enclosing functions, nearest first.
type Scope = top | inside(parameter: Text, outer: Frozen<Scope>)

fn Scope.enter(self, parameter: Str) -> Scope {
  claim result is :inside(nearest, outer) and nearest == parameter and outer.value == self

  :inside(parameter, Frozen.of(self))
}

fn Scope.find(self, name: Str) -> Size? {
  claim if result is some(index) { index == distance(self, name) } else { distance(self, name) < 0 }

  :inside(parameter, outer) = self else return none
  if parameter == name { 0 } else { (try outer.find(name)) + 1 }
}

spec fn depth(scope: Scope) -> Int {
  claim result >= 0

  if scope is :inside(_, outer) { 1 + depth(outer) } else { 0 }
}

// How many functions out the nearest parameter with this name is, or -1 if there's none.
spec fn distance(scope: Scope, name: Str) -> Int {
  claim result < depth(scope)

  :inside(parameter, outer) = scope else return -1
  if parameter == name { return 0 }
  if distance(outer, name) < 0 { -1 } else { distance(outer, name) + 1 }
}

// The rule of scope: a name means the nearest parameter that has it, and is free if none does.
spec fn means(written: Syntax, scope: Scope, term: Term) -> Bool {
  match written {
    :constant(constant) => term is :constant(its) and its == constant
    :name(name) if distance(scope, name) < 0 => term is :free(its) and its == name
    :name(name) => term is :bound(index) and index == distance(scope, name)
    :lambda(parameter, a) => term is :lambda(_, x) and means(a, scope.enter(parameter), x)
    :apply(a, b) => term is :apply(x, y) and means(a, scope, x) and means(b, scope, y)
    :operation(operator, a, b) => term is :operation(its, x, y)
      and its == operator
      and means(a, scope, x)
      and means(b, scope, y)
    :conditional(a, b, c) => term is :conditional(x, y, z)
      and means(a, scope, x)
      and means(b, scope, y)
      and means(c, scope, z)
  }
}

pub spec fn leading_parameters(written: Syntax) -> Int {
  claim result >= 0

  if written is :lambda(_, body) { 1 + leading_parameters(body) } else { 0 }
}

pub fn resolve(written: Syntax) -> Term {
  claim means(written, :top, result)
  claim is_closed(nameless(result), 0)
  claim function_count(nameless(result)) == leading_parameters(written)
  claim if has_good_names(written) { is_well_named(result) }

  resolve_in(written, :top)
}

fn resolve_in(written: Syntax, scope: Scope) -> Term {
  claim means(written, scope, result)
  claim is_closed(nameless(result), depth(scope))
  claim function_count(nameless(result)) == leading_parameters(written)
  claim if has_good_names(written) { is_well_named(result) }

  match written {
    :constant(constant) => :constant(constant)
    :name(name) => if scope.find(name) is some(index) { :bound(index) } else { :free(name) }
    :lambda(parameter, body) => terms.lambda(parameter, resolve_in(body, scope.enter(parameter)))
    :apply(a, b) => terms.apply(resolve_in(a, scope), resolve_in(b, scope))
    :operation(operator, a, b) =>
      terms.operation(operator, resolve_in(a, scope), resolve_in(b, scope))
    :conditional(a, b, c) =>
      terms.conditional(resolve_in(a, scope), resolve_in(b, scope), resolve_in(c, scope))
  }
}

// Each parameter keeps its preferred name, unless that would capture a variable in its body.
pub fn to_syntax(term: Term) -> Syntax {
  claim means(result, :top, term)
  claim if is_well_named(term) { has_good_names(result) }
  claim node_count(result) <= size_of(nameless(term))

  to_syntax_in(term, :top)
}

// The names that are printed mean just what the term did.
pub proof fn names_read_back(term: Term) {
  claim if to_syntax(term) returns written and resolve(written) returns reread {
    reread.is_same_as(term)
  }

  if to_syntax(term) returns written and resolve(written) returns reread {
    has_one_meaning(written, :top, term, reread)
  }
}

proof fn has_one_meaning(written: Syntax, scope: Scope, a: Term, b: Term) {
  require means(written, scope, a), means(written, scope, b)
  claim nameless(a) == nameless(b)
}

fn to_syntax_in(term: Term, scope: Scope) -> Syntax {
  proved require can_name(scope, term)
  claim means(result, scope, term)
  claim if is_well_named(term) and has_good_parameters(scope) { has_good_names(result) }
  claim node_count(result) <= size_of(nameless(term))

  match term {
    :constant(constant) => :constant(copy constant)
    :free(name) => :name(name)
    :bound(index) => :name(scope.parameter_at(index))
    :lambda(preferred_name, body) => {
      parameter = safe_name(preferred_name, body, scope)
      :lambda(parameter, to_syntax_in(body, scope.enter(parameter)))
    }
    :apply(a, b) => :apply(to_syntax_in(a, scope), to_syntax_in(b, scope))
    :operation(operator, a, b) =>
      :operation(operator, to_syntax_in(a, scope), to_syntax_in(b, scope))
    :conditional(a, b, c) =>
      :conditional(to_syntax_in(a, scope), to_syntax_in(b, scope), to_syntax_in(c, scope))
  }
}

spec fn has_good_parameters(scope: Scope) -> Bool {
  if scope is :inside(parameter, outer) {
    is_name(parameter) and has_good_parameters(outer)
  } else {
    true
  }
}

// No parameter in the scope hides a variable that the term uses.
spec fn can_name(scope: Scope, term: Term) -> Bool {
  (every name: Text {
    if has_name(nameless(term), name) { distance(scope, name) < 0 }
  })
    and every index: Size {
      if bound_uses(term, index) > 0 { not is_hidden(scope, index) }
    }
}

spec fn is_hidden(scope: Scope, index: Int) -> Bool {
  index > 0
    and scope is :inside(parameter, outer)
    and (distance(outer, parameter) == index - 1 or is_hidden(outer, index - 1))
}

fn Scope.parameter_at(self, index: Size) -> Text {
  claim is_hidden(self, index) or distance(self, result) == index
  claim if has_good_parameters(self) { is_name(result) }

  :inside(parameter, outer) = self else panic("a bound variable is outside its function")
  if index == 0 { parameter } else { outer.parameter_at(index - 1) }
}

fn Scope.add_parameters_to(self, edit set: Set<Text>) {
  :inside(parameter, outer) = self else return
  set.add(parameter)
  outer.add_parameters_to(edit set)
}

const digits = ascii_set("0123456789")

// If x would capture, takes the first of x1, x2 and so on that isn't in use around it or inside it.
fn safe_name(preferred_name: Str, body: Term, scope: Scope) -> Text {
  claim not would_capture(result, body, scope)
  claim if is_name(preferred_name) { is_name(result) }

  if not would_capture(preferred_name, body, scope) { return preferred_name }
  var in_use = Set.of(body.parameter_names())
  body.add_free_names_to(edit in_use)
  scope.add_parameters_to(edit in_use)

  var name = copy preferred_name, suffix = 0
  while in_use.has(name) or would_capture(name, body, scope) {
    suffix += 1
    name = "{preferred_name.trim_chars(digits)}{suffix}"
  }

  name
}

// Whether a function's body uses whatever `name` means just outside that function.
fn would_capture(name: Str, body: Term, scope: Scope) -> Bool {
  if scope.find(name) is some(index) {
    body.count_bound(index + 1) > 0
  } else {
    body.has_free(name)
  }
}
