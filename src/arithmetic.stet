// Numbers, truth values, and what the built-in operators do to them.
import big { Integer }
import ./semantics { calculated }
import ./terms { nameless }

// A number is a whole number of any size, so a factorial never overflows.
pub type Constant = number(Integer) | truth(Bool)

pub table Operator | symbol: Str {
  add              | "+"
  subtract         | "-"
  multiply         | "*"
  divide           | "/"
  remainder        | "%"
  equal            | "=="
  unequal          | "!="
  less             | "<"
  at_most          | "<="
  greater          | ">"
  at_least         | ">="
}

// Returns none for a division by zero, and for operands of the wrong kind.
pub fn calculate(operator: Operator, left: Constant, right: Constant) -> Constant? {
  match (left, right) {
    (:number(a), :number(b)) => calculate_numbers(operator, a, b)
    (:truth(a), :truth(b)) if operator == :equal => :truth(a == b)
    (:truth(a), :truth(b)) if operator == :unequal => :truth(a != b)
    else => none
  }
}

fn calculate_numbers(operator: Operator, a: Integer, b: Integer) -> Constant? {
  claim match calculated(operator, :number(a.value()), :number(b.value())) {
    :gives(shape) => result is some(answer) and nameless(:constant(answer)) == shape
    else => result is none
  }

  proof a.equals_by_value(b)
  proof if b.value() != 0 and a.div_rem_floor(b) returns some(division) {
    rounds_down(a.value(), b.value(), division.quotient.value(), division.remainder.value())
  }

  match operator {
    :add => :number(a.add(b))
    :subtract => :number(a.sub(b))
    :multiply => :number(a.mul(b))
    :divide => :number((try a.div_rem_floor(b)).quotient)
    :remainder => :number((try a.div_rem_floor(b)).remainder)
    :equal => :truth(a == b)
    :unequal => :truth(a != b)
    :less => :truth(a.compare(b) < 0)
    :at_most => :truth(a.compare(b) <= 0)
    :greater => :truth(a.compare(b) > 0)
    :at_least => :truth(a.compare(b) >= 0)
  }
}

proof fn rounds_down(a: Int, b: Int, quotient: Int, remainder: Int) {
  require quotient * b + remainder == a, 0 <= remainder < b or b < remainder <= 0
  claim quotient == a.floor_div(b)
}
