// An expression as it's written, in which a variable is only a name.
import ./arithmetic { Constant, Operator }
import ./tokens { is_name }

pub type Syntax =
  | constant(Constant)
  | name(Text)
  | lambda(parameter: Text, body: Syntax)
  | apply(function: Syntax, argument: Syntax)
  | operation(operator: Operator, left: Syntax, right: Syntax)
  | conditional(condition: Syntax, if_true: Syntax, if_false: Syntax)

// The most parts that an expression may have. Substitution can double an expression at each step,
// so without a limit a one-line mistake would use up the memory. It also keeps every recursion over
// an expression within the stack.
pub const max_parts = 10_000

// It counts every number as one part, so it's never more than its term's count.
pub spec fn node_count(written: Syntax) -> Int {
  claim result >= 1

  match written {
    :constant(_) | :name(_) => 1
    :lambda(_, body) => 1 + node_count(body)
    :apply(a, b) | :operation(_, a, b) => 1 + node_count(a) + node_count(b)
    :conditional(a, b, c) => 1 + node_count(a) + node_count(b) + node_count(c)
  }
}

// Each name in it is one that could be typed, and not a keyword.
pub spec fn has_good_names(written: Syntax) -> Bool {
  match written {
    :constant(_) => true
    :name(name) => is_name(name)
    :lambda(parameter, body) => is_name(parameter) and has_good_names(body)
    :apply(a, b) | :operation(_, a, b) => has_good_names(a) and has_good_names(b)
    :conditional(a, b, c) => has_good_names(a) and has_good_names(b) and has_good_names(c)
  }
}

pub spec fn Syntax.is_printable(self) -> Bool {
  has_good_names(self) and node_count(self) <= max_parts
}

// How tightly an expression holds together. The operators lie between these three.
pub type Level = Int where 0 <= it <= 5
pub const loosest: Level = 0
pub const application_level: Level = 4
pub const atom_level: Level = 5

pub table operator_level(operator: Operator) -> Level {
  :equal or :unequal or :less or :at_most or :greater or :at_least => 1
  :add or :subtract                  => 2
  :multiply or :divide or :remainder => 3
}
