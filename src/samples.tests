// Expressions and definitions for the other tests.
import big { Integer }
import random
import scan
import ./arithmetic { Operator }
import ./definitions { Definitions }
import ./expressions
import ./model
import ./parser
import ./printer
import ./syntax { Syntax }
import ./terms { Term }

// Drawn calls use these.
const program = """
  square x = x * x
  first a b = a
  two = 1 + 1
  twice f x = f (f x)
  loop = loop
  fact n = if n == 0 then 1 else n * fact (n - 1)
  addy x = x + y
  compose f g = \\x. f (g x)
  flip f x y = f y x
  """

// By value, `stay 1` comes back after one step, `spin 1` after two and `toggle 1` after four. `up`
// and `double` never come back.
const endless = """
  ping = pong
  pong = ping
  stay x = stay x
  spin n = spin (n + 0)
  toggle n = toggle (1 - n)
  up n = up (n + 1)
  double x = double (x + x)
  """

// Every definition that the tests share, so that each name has one meaning in all of them.
pub const course = "{program}\n{endless}"

pub fn defined() -> Definitions { Definitions.parse(course) }

pub fn term(text: Str) -> Term { expressions.parse(text) }

pub fn show(shown: Term) -> Text { expressions.show(shown) }

// Where reading fails, and why.
pub fn problem_in<T>(reading: fn() -> T fails scan.ParseError) -> Text {
  _ = reading() catch e { return "{e.line}:{e.column}: {e.message}" }
  "no problem"
}

// `name parameters = body`
pub data Equation { name: Text, parameters: List<Text>, body: Syntax }

// An expression, and its definitions both as they're written and as the stepper has read them.
pub data Exercise { start: Syntax, equations: List<Equation>, definitions: Definitions }

pub fn exercise(take start: Syntax, text: Str = program) -> Exercise {
  equations = text.lines().map(line => {
    (left, some(right)) = line.cut('=') else panic("each line is a definition")
    words = left.words().map(word => copy word)
    Equation { name: words[0], parameters: words[1..], body: parser.parse(right) }
  })

  Exercise { start, equations, definitions: Definitions.parse(text) }
}

// There are few names, so that they often clash.
const few_names: List<Text> = ["x", "y", "x1", "first", "two"]

// Calls `check` on many expressions, of all sizes up to a few dozen parts.
pub fn for_each<E>(seed: u64, check: fn(Syntax) fails E) {
  var rng = random.new(seed)
  for round in 0..40 { check(draw(edit rng, few_names, depth: 1 + round % 5)) }
}

// Calls `check` on those expressions, then on some that call anything in `program`, and then on
// some that call drawn definitions.
pub fn for_each_exercise<E>(seed: u64, check: fn(Exercise) fails E) {
  fixed = exercise(:name("y"))
  for_each(seed, start => check(Exercise { ..fixed, start }))

  var rng = random.new(seed)
  for round in 0..20 {
    start = draw_call(edit rng, fixed.equations.map(each => each.name), depth: round % 3)
    check(Exercise { ..fixed, start })
  }

  for_each_with_drawn_definitions(seed, (drawn, _) => check(drawn))
}

// Calls `check` on expressions that call drawn definitions, and on those definitions' text.
pub fn for_each_with_drawn_definitions<E>(seed: u64, check: fn(Exercise, Str) fails E) {
  var rng = random.new(seed)
  for round in 0..20 {
    text = drawn_names.map(name => draw_definition(edit rng, name)).join("\n")
    check(exercise(draw_call(edit rng, drawn_names, depth: round % 3), text), text)
  }
}

// Calls `check` on expressions that often have parts which come back, after one step or two.
pub fn for_each_with_loops<E>(seed: u64, check: fn(Exercise) fails E) {
  fixed = exercise(:name("y"), course)
  names: List<Text> = ["x", "y", "first", "loop", "stay", "ping", "omega"]
  omega = parser.parse(`(\x. x x) (\y. y y)`)
  var rng = random.new(seed)
  for round in 0..40 {
    drawn = draw(edit rng, names, depth: 1 + round % 3)
    check(Exercise { ..fixed, start: model.replaced(drawn, "omega", omega) })
  }
}

// Calls `check` on the exercises of both `for_each_exercise` and `for_each_with_loops`.
pub fn for_each_exercise_or_loop<E>(seed: u64, check: fn(Exercise) fails E) {
  for_each_exercise(seed, check)
  for_each_with_loops(seed, check)
}

// x1 is also the name that a renamed x would take.
const drawn_names: List<Text> = ["f", "g", "x1"]

// It has up to three parameters. Its body may hold functions, unknowns and recursive calls.
fn draw_definition(edit rng: random.Rng, name: Str) -> Text {
  var parameters: List<Text> = ["x", "y", "z", "g"]
  rng.shuffle(edit parameters)
  parameters.truncate(rng.below(4))
  body = draw(edit rng, parameters + ["x", "y"] + drawn_names, depth: 1 + rng.below(3))
  "{name} {parameters.join(" ")} = {printer.print(body)}"
}

// A call with up to four arguments. It's often inside functions, whose parameters have the names
// that the definitions use.
fn draw_call(edit rng: random.Rng, defined_names: List<Text>, depth: Int) -> Syntax {
  names = defined_names + ["x", "y", "x", "y"]
  var call = Syntax.name(pick(edit rng, defined_names))
  for _ in 0..rng.below(5) { call = :apply(call, draw(edit rng, names, depth)) }
  for _ in 0..rng.below(3) {
    call = :lambda(pick(edit rng, names), call)
    if rng.below(2) == 0 { call = :apply(call, draw(edit rng, names, depth)) }
  }

  call
}

fn pick(edit rng: random.Rng, names: [Text]) -> Text { names[rng.below(names.size)] }

fn draw(edit rng: random.Rng, names: [Text], depth: Int) -> Syntax {
  below = depth - 1
  match rng.below(if depth == 0 { 6 } else { 24 }) {
    0 => :constant(:truth(rng.below(2) == 0))
    1 | 2 => :constant(:number(Integer.from_int(rng.below(5) - 1)))
    3..=5 => :name(pick(edit rng, names))
    6..=9 => :lambda(pick(edit rng, names), draw(edit rng, names, below))
    10..=13 => :apply(draw(edit rng, names, below), draw(edit rng, names, below))
    14..=18 => :apply(
      :lambda(pick(edit rng, names), draw(edit rng, names, below)),
      draw(edit rng, names, below),
    )
    19..=21 => {
      operator = Operator.all[rng.below(Operator.all.size)]
      :operation(operator, draw(edit rng, names, below), draw(edit rng, names, below))
    }
    else => :conditional(
      draw(edit rng, names, below),
      draw(edit rng, names, below),
      draw(edit rng, names, below),
    )
  }
}
