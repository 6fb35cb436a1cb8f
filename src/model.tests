// A textbook stepper to compare the real one with, which shares none of its rewriting. It works on
// names: before each step it gives every parameter a new one, so plain substitution is safe.
import ./arithmetic
import ./names
import ./orders { Order }
import ./parser { parse }
import ./printer { print }
import ./reduction { Reduction }
import ./samples { Equation, Exercise }
import ./syntax { Syntax, max_parts }
import ./terms { Term }

data Stuck {}

fn map_parts(whole: Syntax, change: fn(Syntax) -> Syntax) -> Syntax {
  match whole {
    :constant(_) | :name(_) => whole
    :lambda(x, body) => :lambda(x, change(body))
    :apply(f, a) => :apply(change(f), change(a))
    :operation(operator, a, b) => :operation(operator, change(a), change(b))
    :conditional(c, a, b) => :conditional(change(c), change(a), change(b))
  }
}

pub fn replaced(whole: Syntax, name: Str, new: Syntax) -> Syntax {
  match whole {
    :name(x) if x == name => copy new
    :lambda(x, _) if x == name => whole
    else => map_parts(whole, part => replaced(part, name, new))
  }
}

fn renamed_apart(whole: Syntax, prefix: Str, edit count: Int) -> Syntax {
  :lambda(x, body) =
    whole else return map_parts(whole, part => renamed_apart(part, prefix, edit count))
  count += 1
  fresh = "{prefix}{count}"
  :lambda(fresh, replaced(renamed_apart(body, prefix, edit count), x, :name(fresh)))
}

// The same expression, with a new name for each parameter.
pub fn renamed(text: Str) -> Text {
  var count = 0
  print(renamed_apart(parse(text), "u", edit count))
}

// A call of a defined name that has no more arguments than the definition has parameters.
data Call { equation: Equation, arguments: List<Syntax> }

fn call_of(whole: Syntax, equations: [Equation]) -> Call? {
  if whole is :name(name) {
    return Call { equation: try equations.first_where(each => each.name == name), arguments: [] }
  }

  :apply(f, a) = whole else return none
  var call = try call_of(f, equations)
  if not call.is_short() { return none }
  call.arguments.push(a)
  call
}

fn Call.is_short(self) -> Bool { @arguments.size < @equation.parameters.size }

// The definition's own names are renamed from w1 on, apart from the v1, v2… of the arguments.
fn Call.result(self) -> Syntax {
  var function = copy @equation.body, count = 0
  for parameter in reverse @equation.parameters { function = :lambda(parameter, function) }
  function = renamed_apart(function, "w", edit count)
  for argument in @arguments {
    :lambda(x, body) = copy function else panic("there's a function for each parameter")
    function = replaced(body, x, argument)
  }

  function
}

data Rules { order: Order, equations: List<Equation>, may_call: Bool = true }

fn Rules.is_value(self, whole: Syntax) -> Bool {
  whole is :constant(_) | :lambda(_, _)
    or (call_of(whole, @equations) is some(call) and call.is_short())
}

fn Rules.step_at_top(self, whole: Syntax) -> Syntax? {
  if call_of(whole, @equations) is some(call) {
    if call.is_short() and @order != :normal { return none }
    if not @may_call { fail Stuck {} }
    return call.result()
  }

  match whole {
    :apply(:lambda(x, body), a) if @may_call => replaced(body, x, a)
    :apply(:constant(_) | :lambda(_, _), _) => fail Stuck {}
    :operation(operator, :constant(a), :constant(b)) =>
      :constant(arithmetic.calculate(operator, a, b) else fail Stuck {})
    :operation(_, a, b) if @is_value(a) and @is_value(b) => fail Stuck {}
    :conditional(:constant(:truth(truth)), a, b) => if truth { a } else { b }
    :conditional(c, _, _) if @is_value(c) => fail Stuck {}
    else => none
  }
}

fn Rules.step_inside(self, whole: Syntax) -> Syntax? {
  match whole {
    :constant(_) | :name(_) => none
    :lambda(x, body) => if @order == :normal { :lambda(x, try @step(body)) } else { none }
    :apply(f, a) => {
      if @step(f) is some(next) { return :apply(next, a) }
      if @order == :name { none } else { :apply(f, try @step(a)) }
    }
    :operation(operator, a, b) => {
      if @step(a) is some(next) { return :operation(operator, next, b) }
      :operation(operator, a, try @step(b))
    }
    :conditional(c, a, b) => {
      if @step(c) is some(next) { return :conditional(next, a, b) }
      if @order != :normal { return none }
      if @step(a) is some(next) { return :conditional(c, next, b) }
      :conditional(c, a, try @step(b))
    }
  }
}

fn Rules.step(self, whole: Syntax) -> Syntax? {
  if @order == :value { return @step_inside(whole) else @step_at_top(whole) }

  @step_at_top(whole) else @step_inside(whole)
}

// What rewriting each part gives, whether or not any order would choose it.
fn Rules.rewrites(self, whole: Syntax) -> List<Syntax> {
  var found = List<Syntax>()
  if (@step_at_top(whole) catch Stuck {} { none }) is some(next) { found.push(next) }
  match whole {
    :constant(_) | :name(_) => {}
    :lambda(x, body) => for next in @rewrites(body) { found.push(:lambda(x, next)) }
    :apply(f, a) => {
      for next in @rewrites(f) { found.push(:apply(next, a)) }
      for next in @rewrites(a) { found.push(:apply(f, next)) }
    }
    :operation(operator, a, b) => {
      for next in @rewrites(a) { found.push(:operation(operator, next, b)) }
      for next in @rewrites(b) { found.push(:operation(operator, a, next)) }
    }
    :conditional(c, a, b) => {
      for next in @rewrites(c) { found.push(:conditional(next, a, b)) }
      for next in @rewrites(a) { found.push(:conditional(c, next, b)) }
      for next in @rewrites(b) { found.push(:conditional(c, a, next)) }
    }
  }

  found
}

// Every line that a student could get from the exercise's start by rewriting one part.
pub fn possible_lines(exercise: Exercise) -> List<Text> {
  rules = Rules { order: :normal, equations: exercise.equations }
  var count = 0
  rules.rewrites(renamed_apart(exercise.start, "v", edit count)).map(next => print(next))
}

// Why there's no next line.
pub type Stop = finished | failed | too_large | at_limit

// The lines after the exercise's start, at most `limit` of them.
pub fn lines_after(exercise: Exercise, order: Order, limit: Int) -> (List<Text>, Stop) {
  (steps, stop) = steps_after(exercise, order, limit)
  (steps.map(step => step.line), stop)
}

// The exercise's start, and then at most `limit` lines more.
pub fn lines_from_start(exercise: Exercise, order: Order, limit: Int) -> List<Text> {
  [print(exercise.start)] + lines_after(exercise, order, limit).0
}

// A step is a call if it can't be taken while calls are forbidden.
pub data Step { line: Text, is_call: Bool }

pub fn steps_after(exercise: Exercise, order: Order, limit: Int) -> (List<Step>, Stop) {
  rules = Rules { order, equations: exercise.equations }
  without_calls = Rules { ..rules, may_call: false }
  var steps = List<Step>(), current = copy exercise.start, count = 0
  while steps.size < limit {
    before = renamed_apart(current, "v", edit count)
    found = rules.step(before) catch Stuck {} { return (steps, :failed) }
    current = found else return (steps, :finished)
    if names.resolve(current).part_count() > max_parts { return (steps, :too_large) }
    is_call = (without_calls.step(before) catch Stuck {} { none }) is none
    steps.push(Step { line: print(current), is_call })
  }

  (steps, :at_limit)
}

// The count of steps until it stops or first comes back, or none if that's over a limit.
pub fn length_of(exercise: Exercise, order: Order, limit: Int) -> Int? {
  (lines, stop) = lines_after(exercise, order, limit + 1)
  var seen: List<Term> = [names.resolve(exercise.start)]
  for line in lines.first_items(limit) {
    term = samples.term(line)
    if seen.any(earlier => earlier.is_same_as(term)) { return seen.size }
    seen.push(term)
  }

  if stop is :finished | :failed { lines.size } else { none }
}

fn expect_same_steps(exercise: Exercise, order: Order) {
  limit = 8
  (lines, stop) = lines_after(exercise, order, limit)
  var real = Reduction(names.resolve(exercise.start), order, exercise.definitions, limit)
  for line in lines {
    progress = real.advance()
    if progress is :ended(:repeats(period)) {
      again = lines_after(exercise, order, real.steps + period).0[real.steps + period - 1]
      expect stop == :at_limit and samples.term(again).is_same_as(real.term)
      return
    }

    expect progress is :rewrote(_)
    expect samples.term(samples.show(real.term)).is_same_as(samples.term(line))
  }

  match stop {
    :finished => expect real.advance() == :ended(:finished)
    :failed => expect real.advance() is :ended(:failed(_, _))
    :too_large => expect real.advance() == :ended(:too_large)
    :at_limit => {}
  }
}

test "every step, and the ending, match the textbook's" (seed: u64, order: Order) {
  samples.for_each_exercise(seed, exercise => expect_same_steps(exercise, order))
}

test "so do those of self-application, which is seldom drawn" {
  text = each(
    `(\x. x x) (\y. y y)`,
    `(\f. (\x. f (x x)) (\x. f (x x))) (\y. x)`,
    `(\t. t t) (\f x. f (f x))`,
  )
  expect_same_steps(samples.exercise(parse(text)), each(Order.all))
}

test "so do those of calls that could capture" {
  text = each(
    `\y. addy y`,
    `(\y. addy y) 1`,
    `\x. compose x (first x)`,
    `\x y. flip y x`,
    `\f x y. flip y f x`,
    `\fact. twice fact (flip fact)`,
    `fact 1`,
  )
  expect_same_steps(samples.exercise(parse(text)), each(Order.all))
}
