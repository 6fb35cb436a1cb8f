// A textbook stepper to compare the real one with, which shares none of its rewriting. It works on
// names: before each step it gives every parameter a new one, so plain substitution is safe.
import ./arithmetic
import ./names
import ./orders { Order }
import ./parser { parse }
import ./printer { print }
import ./reduction { Reduction }
import ./samples
import ./syntax { Syntax }

data Stuck {}

fn map_parts(whole: Syntax, change: fn(Syntax) -> Syntax) -> Syntax {
  match whole {
    :constant(_) | :name(_) => whole
    :lambda(x, body) => :lambda(x, change(body))
    :apply(f, a) => :apply(change(f), change(a))
    :operation(operator, a, b) => :operation(operator, change(a), change(b))
    :conditional(c, a, b) => :conditional(change(c), change(a), change(b))
  }
}

fn replaced(whole: Syntax, name: Str, new: Syntax) -> Syntax {
  match whole {
    :name(x) if x == name => copy new
    :lambda(x, _) if x == name => whole
    else => map_parts(whole, part => replaced(part, name, new))
  }
}

fn renamed_apart(whole: Syntax, edit count: Int) -> Syntax {
  :lambda(x, body) = whole else return map_parts(whole, part => renamed_apart(part, edit count))
  count += 1
  fresh = "v{count}"
  :lambda(fresh, replaced(renamed_apart(body, edit count), x, :name(fresh)))
}

// Random expressions use two of the definitions: `first a b = a` and `two = 1 + 1`.
fn is_value(whole: Syntax) -> Bool {
  whole is :constant(_) | :lambda(_, _) | :name("first") | :apply(:name("first"), _)
}

fn step_at_top(whole: Syntax, order: Order) -> Syntax? {
  match whole {
    :apply(:lambda(x, body), a) => replaced(body, x, a)
    :apply(:constant(_), _) => fail Stuck {}
    :name("two") => parse("1 + 1")
    :apply(:apply(:name("first"), a), _) => a
    :apply(:name("first"), a) if order == :normal => :lambda("b", a)
    :name("first") if order == :normal => parse(`\a b. a`)
    :operation(operator, :constant(a), :constant(b)) =>
      :constant(arithmetic.calculate(operator, a, b) else fail Stuck {})
    :operation(_, a, b) if is_value(a) and is_value(b) => fail Stuck {}
    :conditional(:constant(:truth(truth)), a, b) => if truth { a } else { b }
    :conditional(c, _, _) if is_value(c) => fail Stuck {}
    else => none
  }
}

fn step_inside(whole: Syntax, order: Order) -> Syntax? {
  match whole {
    :constant(_) | :name(_) => none
    :lambda(x, body) => if order == :normal { :lambda(x, try step(body, order)) } else { none }
    :apply(f, a) => {
      if step(f, order) is some(next) { return :apply(next, a) }
      if order == :name { none } else { :apply(f, try step(a, order)) }
    }
    :operation(operator, a, b) => {
      if step(a, order) is some(next) { return :operation(operator, next, b) }
      :operation(operator, a, try step(b, order))
    }
    :conditional(c, a, b) => {
      if step(c, order) is some(next) { return :conditional(next, a, b) }
      if order != :normal { return none }
      if step(a, order) is some(next) { return :conditional(c, next, b) }
      :conditional(c, a, try step(b, order))
    }
  }
}

fn step(whole: Syntax, order: Order) -> Syntax? {
  if order == :value {
    return step_inside(whole, order) else step_at_top(whole, order)
  }

  step_at_top(whole, order) else step_inside(whole, order)
}

// The lines after `start`, at most `limit` of them, and whether the last one is an error.
pub fn lines_after(start: Syntax, order: Order, limit: Int) -> (List<Text>, Bool) {
  var lines = List<Text>(), current = start, count = 0
  while lines.size < limit {
    found = step(renamed_apart(current, edit count), order) catch Stuck {} { return (lines, true) }
    current = found else break
    lines.push(print(current))
  }

  (lines, false)
}

fn expect_same_steps(start: Syntax, order: Order) {
  definitions = samples.defined()
  limit = 8
  (lines, is_stuck) = lines_after(start, order, limit)
  var real = Reduction(names.resolve(start), order, definitions, limit)
  for line in lines {
    progress = real.advance()
    if progress is :ended(:repeats(_)) {
      expect lines.size == limit
      return
    }

    expect progress is :rewrote(_)
    expect samples.term(samples.show(real.term)).is_same_as(samples.term(line))
  }

  if is_stuck {
    expect real.advance() is :ended(:failed(_, _))
  } else if lines.size < limit {
    expect real.advance() == :ended(:finished)
  }
}

test "every step, and the ending, match the textbook's" (seed: u64, order: Order) {
  samples.for_each(seed, start => expect_same_steps(start, order))
}

test "so do those of self-application, which is seldom drawn" {
  text = each(
    `(\x. x x) (\y. y y)`,
    `(\f. (\x. f (x x)) (\x. f (x x))) (\y. x)`,
    `(\t. t t) (\f x. f (f x))`,
  )
  expect_same_steps(parse(text), each(Order.all))
}
