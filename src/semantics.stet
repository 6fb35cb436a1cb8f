// The rules of the language as a textbook gives them, which the stepper is proved to follow.
// Nothing here runs.
import ./arithmetic { Operator }
import ./definitions { Definitions }
import ./rewriting { Fault, Rule }
import ./shapes { Shape, substituted }

pub spec type Outcome = no_step | gives(Shape) | goes_wrong(Fault)

// A call that's short of arguments is a function.
pub spec fn is_value(shape: Shape, definitions: Definitions) -> Bool {
  shape is :number(_) | :truth(_) | :lambda(_)
    or (definitions.call_of(shape) is some(call) and call.missing > 0)
}

pub spec fn rule_of(shape: Shape, definitions: Definitions) -> Rule? {
  if definitions.call_of(shape) is some(call) {
    return if call.missing == 0 { :call } else { :unfold }
  }

  match shape {
    :apply(function, _) if is_value(function, definitions) => :substitute
    :operation(_, a, b) if is_value(a, definitions) and is_value(b, definitions) => :calculate
    :conditional(condition, _, _) if is_value(condition, definitions) => :choose
    else => none
  }
}

// What its rule makes of the whole expression.
pub spec fn outcome_of(shape: Shape, definitions: Definitions) -> Outcome {
  if rule_of(shape, definitions) is none { return :no_step }
  if definitions.call_of(shape) is some(call) {
    return :gives(substituted(call.body, 0, call.arguments))
  }

  match shape {
    :apply(:lambda(body), argument) => :gives(substituted(body, 0, [argument]))
    :apply(_, _) => :goes_wrong(:not_a_function)
    :operation(operator, a, b) => calculated(operator, a, b)
    :conditional(:truth(truth), a, b) => :gives(if truth { a } else { b })
    else => :goes_wrong(:not_a_condition)
  }
}

pub spec fn calculated(operator: Operator, left: Shape, right: Shape) -> Outcome {
  match (left, right) {
    (:number(_), :number(0)) if operator is :divide | :remainder => :goes_wrong(:division_by_zero)
    (:number(a), :number(b)) => :gives(match operator {
      :add => :number(a + b)
      :subtract => :number(a - b)
      :multiply => :number(a * b)
      :divide => :number(a.floor_div(b))
      :remainder => :number(a - a.floor_div(b) * b)
      :equal => :truth(a == b)
      :unequal => :truth(a != b)
      :less => :truth(a < b)
      :at_most => :truth(a <= b)
      :greater => :truth(a > b)
      :at_least => :truth(a >= b)
    })
    (:truth(a), :truth(b)) if operator == :equal => :gives(:truth(a == b))
    (:truth(a), :truth(b)) if operator == :unequal => :gives(:truth(a != b))
    else => :goes_wrong(if operator is :equal | :unequal { :incomparable } else { :wrong_operands })
  }
}
