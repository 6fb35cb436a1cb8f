// Goes between an expression as it's written and the term that it means.
import ./syntax { Syntax }
import ./terms { Term }

// The parameters of the enclosing functions, nearest first.
type Scope = top | inside(parameter: Text, outer: Frozen<Scope>)

fn Scope.enter(self, parameter: Str) -> Scope { :inside(parameter, Frozen.of(self)) }

fn Scope.find(self, name: Str) -> Size? {
  claim if result is some(index) { index == distance(self, name) } else { distance(self, name) < 0 }

  :inside(parameter, outer) = self else return none
  if parameter == name { 0 } else { (try outer.find(name)) + 1 }
}

// How many functions out the nearest parameter with this name is, or -1 if there's none.
spec fn distance(scope: Scope, name: Str) -> Int {
  :inside(parameter, outer) = scope else return -1
  if parameter == name { return 0 }
  if distance(outer, name) < 0 { -1 } else { distance(outer, name) + 1 }
}

// The rule of scope: a name means the nearest parameter that has it, and is free if none does.
spec fn means(written: Syntax, scope: Scope, term: Term) -> Bool {
  match written {
    :constant(constant) => term is :constant(its) and its == constant
    :name(name) if distance(scope, name) < 0 => term is :free(its) and its == name
    :name(name) => term is :bound(index) and index == distance(scope, name)
    :lambda(parameter, a) => term is :lambda(_, x) and means(a, scope.enter(parameter), x)
    :apply(a, b) => term is :apply(x, y) and means(a, scope, x) and means(b, scope, y)
    :operation(operator, a, b) => term is :operation(its, x, y)
      and its == operator
      and means(a, scope, x)
      and means(b, scope, y)
    :conditional(a, b, c) => term is :conditional(x, y, z)
      and means(a, scope, x)
      and means(b, scope, y)
      and means(c, scope, z)
  }
}

pub fn resolve(written: Syntax) -> Term {
  claim means(written, :top, result)

  resolve_in(written, :top)
}

fn resolve_in(written: Syntax, scope: Scope) -> Term {
  claim means(written, scope, result)

  match written {
    :constant(constant) => :constant(constant)
    :name(name) => if scope.find(name) is some(index) { :bound(index) } else { :free(name) }
    :lambda(parameter, body) => terms.lambda(parameter, resolve_in(body, scope.enter(parameter)))
    :apply(a, b) => terms.apply(resolve_in(a, scope), resolve_in(b, scope))
    :operation(operator, a, b) =>
      terms.operation(operator, resolve_in(a, scope), resolve_in(b, scope))
    :conditional(a, b, c) =>
      terms.conditional(resolve_in(a, scope), resolve_in(b, scope), resolve_in(c, scope))
  }
}
