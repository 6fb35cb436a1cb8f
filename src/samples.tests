// Expressions and definitions for the other tests.
import big { Integer }
import random
import ./arithmetic { Operator }
import ./definitions { Definitions }
import ./expressions
import ./syntax { Syntax }
import ./terms { Term }

pub const program = """
  square x = x * x
  first a b = a
  two = 1 + 1
  twice f x = f (f x)
  loop = loop
  fact n = if n == 0 then 1 else n * fact (n - 1)
  """

pub fn defined() -> Definitions { Definitions.parse(program) }

pub fn term(text: Str) -> Term { expressions.parse(text) }

pub fn show(shown: Term) -> Text { expressions.show(shown) }

// There are few names, so that they often clash.
const few_names: List<Text> = ["x", "y", "x1", "first", "two"]

// Calls `check` on many expressions, of all sizes up to a few dozen parts.
pub fn for_each<E>(seed: u64, check: fn(Syntax) fails E) {
  var rng = random.new(seed)
  for round in 0..40 { check(draw(edit rng, depth: 1 + round % 5)) }
}

fn draw_name(edit rng: random.Rng) -> Text { few_names[rng.below(few_names.size)] }

fn draw(edit rng: random.Rng, depth: Int) -> Syntax {
  below = depth - 1
  match rng.below(if depth == 0 { 6 } else { 24 }) {
    0 => :constant(:truth(rng.below(2) == 0))
    1 | 2 => :constant(:number(Integer.from_int(rng.below(5) - 1)))
    3..=5 => :name(draw_name(edit rng))
    6..=9 => :lambda(draw_name(edit rng), draw(edit rng, below))
    10..=13 => :apply(draw(edit rng, below), draw(edit rng, below))
    14..=18 => :apply(:lambda(draw_name(edit rng), draw(edit rng, below)), draw(edit rng, below))
    19..=21 => {
      operator = Operator.all[rng.below(Operator.all.size)]
      :operation(operator, draw(edit rng, below), draw(edit rng, below))
    }
    else => :conditional(draw(edit rng, below), draw(edit rng, below), draw(edit rng, below))
  }
}
