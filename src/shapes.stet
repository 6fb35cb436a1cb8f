// What the claims say about substitution, in terms of expressions whose parameters have no names.
// Nothing here runs.
import ./arithmetic { Operator }

pub spec type Shape =
  | number(Int)
  | truth(Bool)
  | free(Text)
  | bound(Int)  // 0 is the parameter of the nearest enclosing function
  | lambda(body: Shape)
  | apply(function: Shape, argument: Shape)
  | operation(operator: Operator, left: Shape, right: Shape)
  | conditional(condition: Shape, if_true: Shape, if_false: Shape)

// A function's body, with arguments in place of its parameters, all at once. `arguments[0]` is for
// the innermost parameter. `shape` is a part of the body that's inside `depth` more functions.
pub spec fn substituted(shape: Shape, depth: Int, arguments: [Shape]) -> Shape {
  match shape {
    :number(_) | :truth(_) | :free(_) => shape
    :bound(index) if index < depth => shape
    :bound(index) if index < depth + arguments.size => moved(arguments[index - depth], depth, 0)
    :bound(index) => :bound(index - arguments.size)
    :lambda(body) => :lambda(substituted(body, depth + 1, arguments))
    :apply(a, b) => :apply(substituted(a, depth, arguments), substituted(b, depth, arguments))
    :operation(operator, a, b) =>
      :operation(operator, substituted(a, depth, arguments), substituted(b, depth, arguments))
    :conditional(a, b, c) => :conditional(
      substituted(a, depth, arguments),
      substituted(b, depth, arguments),
      substituted(c, depth, arguments),
    )
  }
}

// The same expression inside `count` more functions. The nearest `own` functions move with it.
pub spec fn moved(shape: Shape, count: Int, own: Int) -> Shape {
  claim if count == 0 { result == shape }

  match shape {
    :number(_) | :truth(_) | :free(_) => shape
    :bound(index) => if index < own { shape } else { :bound(index + count) }
    :lambda(body) => :lambda(moved(body, count, own + 1))
    :apply(a, b) => :apply(moved(a, count, own), moved(b, count, own))
    :operation(operator, a, b) => :operation(operator, moved(a, count, own), moved(b, count, own))
    :conditional(a, b, c) =>
      :conditional(moved(a, count, own), moved(b, count, own), moved(c, count, own))
  }
}

// What an expression stands for, given what each enclosing function's parameter stands for, nearest
// first. The values are copied in just as they are, so this has no renumbering to get wrong.
pub spec fn given(shape: Shape, own: Int, values: [Shape]) -> Shape {
  match shape {
    :number(_) | :truth(_) | :free(_) => shape
    :bound(index) => if index < own { shape } else { values.get(index - own) else :free("") }
    :lambda(body) => :lambda(given(body, own + 1, values))
    :apply(a, b) => :apply(given(a, own, values), given(b, own, values))
    :operation(operator, a, b) => :operation(operator, given(a, own, values), given(b, own, values))
    :conditional(a, b, c) =>
      :conditional(given(a, own, values), given(b, own, values), given(c, own, values))
  }
}

// Whatever the enclosing parameters stand for, the result stands for the body with each of its own
// parameters standing for what its argument did. So no variable changes its meaning.
pub proof fn nothing_is_captured(body: Shape, depth: Int, arguments: [Shape], outer: [Shape]) {
  require depth >= 0
  claim given(substituted(body, depth, arguments), depth, outer)
    == given(body, depth, arguments.map(argument => given(argument, 0, outer)) + outer)

  match body {
    :number(_) | :truth(_) | :free(_) => {}
    :bound(index) => if depth <= index < depth + arguments.size {
      moving_keeps_meaning(arguments[index - depth], depth, 0, outer)
    }
    :lambda(a) => nothing_is_captured(a, depth + 1, arguments, outer)
    :apply(a, b) | :operation(_, a, b) => {
      nothing_is_captured(a, depth, arguments, outer)
      nothing_is_captured(b, depth, arguments, outer)
    }
    :conditional(a, b, c) => {
      nothing_is_captured(a, depth, arguments, outer)
      nothing_is_captured(b, depth, arguments, outer)
      nothing_is_captured(c, depth, arguments, outer)
    }
  }
}

proof fn moving_keeps_meaning(shape: Shape, count: Int, own: Int, outer: [Shape]) {
  require count >= 0
  claim given(moved(shape, count, own), own + count, outer) == given(shape, own, outer)
}
