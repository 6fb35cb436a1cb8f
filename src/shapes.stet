// What the claims say about substitution, in terms of expressions whose parameters have no names.
// Nothing here runs.
import big { bit_size }
import ./arithmetic { Operator }

pub spec type Shape =
  | number(Int)
  | truth(Bool)
  | free(Text)
  | bound(Int)  // 0 is the parameter of the nearest enclosing function
  | lambda(body: Shape)
  | apply(function: Shape, argument: Shape)
  | operation(operator: Operator, left: Shape, right: Shape)
  | conditional(condition: Shape, if_true: Shape, if_false: Shape)

// How many parts it has. A long number counts as one for every three digits or so.
pub spec fn size_of(shape: Shape) -> Int {
  claim result >= 1

  match shape {
    :number(number) => 1 + bit_size(max(number, -number)) / 10
    :truth(_) | :free(_) | :bound(_) => 1
    :lambda(body) => 1 + size_of(body)
    :apply(a, b) | :operation(_, a, b) => 1 + size_of(a) + size_of(b)
    :conditional(a, b, c) => 1 + size_of(a) + size_of(b) + size_of(c)
  }
}

// How many functions it starts with, as `\x. \y. x` does with two.
pub spec fn function_count(shape: Shape) -> Int {
  claim result >= 0

  if shape is :lambda(body) { 1 + function_count(body) } else { 0 }
}

// It uses no parameter from outside it, but those of the nearest `own` functions.
pub spec fn is_closed(shape: Shape, own: Int) -> Bool {
  match shape {
    :number(_) | :truth(_) | :free(_) => true
    :bound(index) => index < own
    :lambda(body) => is_closed(body, own + 1)
    :apply(a, b) | :operation(_, a, b) => is_closed(a, own) and is_closed(b, own)
    :conditional(a, b, c) => is_closed(a, own) and is_closed(b, own) and is_closed(c, own)
  }
}

// It uses this defined name, or this unknown.
pub spec fn has_name(shape: Shape, name: Str) -> Bool {
  match shape {
    :number(_) | :truth(_) | :bound(_) => false
    :free(its) => its == name
    :lambda(body) => has_name(body, name)
    :apply(a, b) | :operation(_, a, b) => has_name(a, name) or has_name(b, name)
    :conditional(a, b, c) => has_name(a, name) or has_name(b, name) or has_name(c, name)
  }
}

// A function's body, with arguments in place of its parameters, all at once. `arguments[0]` is for
// the innermost parameter. `shape` is a part of the body that's inside `depth` more functions.
pub spec fn substituted(shape: Shape, depth: Int, arguments: [Shape]) -> Shape {
  claim if arguments.size == 0 { result == shape }

  match shape {
    :number(_) | :truth(_) | :free(_) => shape
    :bound(index) if index < depth => shape
    :bound(index) if index < depth + arguments.size => moved(arguments[index - depth], depth, 0)
    :bound(index) => :bound(index - arguments.size)
    :lambda(body) => :lambda(substituted(body, depth + 1, arguments))
    :apply(a, b) => :apply(substituted(a, depth, arguments), substituted(b, depth, arguments))
    :operation(operator, a, b) =>
      :operation(operator, substituted(a, depth, arguments), substituted(b, depth, arguments))
    :conditional(a, b, c) => :conditional(
      substituted(a, depth, arguments),
      substituted(b, depth, arguments),
      substituted(c, depth, arguments),
    )
  }
}

// The same expression inside `count` more functions. The nearest `own` functions move with it.
pub spec fn moved(shape: Shape, count: Int, own: Int) -> Shape {
  claim if count == 0 { result == shape }
  claim size_of(result) == size_of(shape)

  match shape {
    :number(_) | :truth(_) | :free(_) => shape
    :bound(index) => if index < own { shape } else { :bound(index + count) }
    :lambda(body) => :lambda(moved(body, count, own + 1))
    :apply(a, b) => :apply(moved(a, count, own), moved(b, count, own))
    :operation(operator, a, b) => :operation(operator, moved(a, count, own), moved(b, count, own))
    :conditional(a, b, c) =>
      :conditional(moved(a, count, own), moved(b, count, own), moved(c, count, own))
  }
}

// What an expression stands for, given what each enclosing function's parameter stands for, nearest
// first. The values are copied in just as they are, so this has no renumbering to get wrong.
pub spec fn given(shape: Shape, own: Int, values: [Shape]) -> Shape {
  match shape {
    :number(_) | :truth(_) | :free(_) => shape
    :bound(index) => if index < own { shape } else { values.get(index - own) else :free("") }
    :lambda(body) => :lambda(given(body, own + 1, values))
    :apply(a, b) => :apply(given(a, own, values), given(b, own, values))
    :operation(operator, a, b) => :operation(operator, given(a, own, values), given(b, own, values))
    :conditional(a, b, c) =>
      :conditional(given(a, own, values), given(b, own, values), given(c, own, values))
  }
}

// Whatever the enclosing parameters stand for, the result stands for the body with each of its own
// parameters standing for what its argument did. So no variable changes its meaning.
pub proof fn nothing_is_captured(body: Shape, depth: Int, arguments: [Shape], outer: [Shape]) {
  require depth >= 0
  claim given(substituted(body, depth, arguments), depth, outer)
    == given(body, depth, arguments.map(argument => given(argument, 0, outer)) + outer)

  match body {
    :number(_) | :truth(_) | :free(_) => {}
    :bound(index) => if depth <= index < depth + arguments.size {
      moving_keeps_meaning(arguments[index - depth], depth, 0, outer)
    }
    :lambda(a) => nothing_is_captured(a, depth + 1, arguments, outer)
    :apply(a, b) | :operation(_, a, b) => {
      nothing_is_captured(a, depth, arguments, outer)
      nothing_is_captured(b, depth, arguments, outer)
    }
    :conditional(a, b, c) => {
      nothing_is_captured(a, depth, arguments, outer)
      nothing_is_captured(b, depth, arguments, outer)
      nothing_is_captured(c, depth, arguments, outer)
    }
  }
}

proof fn moving_keeps_meaning(shape: Shape, count: Int, own: Int, outer: [Shape]) {
  require count >= 0
  claim given(moved(shape, count, own), own + count, outer) == given(shape, own, outer)
}

pub proof fn never_shrinks(body: Shape, depth: Int, arguments: [Shape]) {
  claim size_of(substituted(body, depth, arguments)) >= size_of(body)
  claim function_count(substituted(body, depth, arguments)) >= function_count(body)
}

// An argument is never substituted into the ones before it.
pub proof fn one_more_argument(body: Shape, depth: Int, last: Shape, earlier: [Shape]) {
  require depth >= 0
  claim substituted(substituted(body, depth + 1, earlier), depth, [last])
    == substituted(body, depth, [last] + earlier)

  match body {
    :number(_) | :truth(_) | :free(_) => {}
    :bound(index) => if depth < index <= depth + earlier.size {
      moved_is_skipped(earlier[index - depth - 1], depth, 0, last)
    }
    :lambda(a) => one_more_argument(a, depth + 1, last, earlier)
    :apply(a, b) | :operation(_, a, b) => {
      one_more_argument(a, depth, last, earlier)
      one_more_argument(b, depth, last, earlier)
    }
    :conditional(a, b, c) => {
      one_more_argument(a, depth, last, earlier)
      one_more_argument(b, depth, last, earlier)
      one_more_argument(c, depth, last, earlier)
    }
  }
}

proof fn moved_is_skipped(shape: Shape, count: Int, own: Int, argument: Shape) {
  require count >= 0
  claim substituted(moved(shape, count + 1, own), own + count, [argument])
    == moved(shape, count, own)
}

pub proof fn closed_sees_no_further(shape: Shape, own: Int, values: [Shape], further: [Shape]) {
  require is_closed(shape, own + values.size)
  claim given(shape, own, values + further) == given(shape, own, values)
}

pub proof fn adds_no_name(body: Shape, depth: Int, arguments: [Shape], name: Text) {
  require not has_name(body, name), every argument in arguments { not has_name(argument, name) }
  claim not has_name(substituted(body, depth, arguments), name)

  match body {
    :number(_) | :truth(_) | :free(_) => {}
    :bound(index) => if depth <= index < depth + arguments.size {
      moving_keeps_names(arguments[index - depth], depth, 0, name)
    }
    :lambda(a) => adds_no_name(a, depth + 1, arguments, name)
    :apply(a, b) | :operation(_, a, b) => {
      adds_no_name(a, depth, arguments, name)
      adds_no_name(b, depth, arguments, name)
    }
    :conditional(a, b, c) => {
      adds_no_name(a, depth, arguments, name)
      adds_no_name(b, depth, arguments, name)
      adds_no_name(c, depth, arguments, name)
    }
  }
}

proof fn moving_keeps_names(shape: Shape, count: Int, own: Int, name: Text) {
  claim has_name(moved(shape, count, own), name) == has_name(shape, name)
}
