// The rules of the language as a textbook gives them, which the stepper is proved to follow.
// Nothing here runs.
import ./arithmetic { Operator }
import ./definitions { Definitions }
import ./orders { Order }
import ./places { Part }
import ./rewriting { Fault, Rule }
import ./shapes { Shape, substituted }

pub spec type Outcome = no_step | gives(Shape) | goes_wrong(Fault)

// The one step that the order takes. By value it's the innermost, and otherwise the outermost.
pub spec fn step(shape: Shape, order: Order, definitions: Definitions) -> Outcome {
  inside: Outcome = match shape {
    :lambda(body) if order == :normal => within(shape, :body, step(body, order, definitions))
    :apply(function, _) if order == :name =>
      within(shape, :function, step(function, order, definitions))
    :apply(function, argument) => either(
      within(shape, :function, step(function, order, definitions)),
      within(shape, :argument, step(argument, order, definitions)),
    )
    :operation(_, left, right) => either(
      within(shape, :left, step(left, order, definitions)),
      within(shape, :right, step(right, order, definitions)),
    )
    :conditional(condition, if_true, if_false) if order == :normal => either(
      within(shape, :condition, step(condition, order, definitions)),
      either(
        within(shape, :if_true, step(if_true, order, definitions)),
        within(shape, :if_false, step(if_false, order, definitions)),
      ),
    )
    :conditional(condition, _, _) => within(shape, :condition, step(condition, order, definitions))
    else => :no_step
  }

  if order != :normal and rule_of(shape, definitions) == :unfold { return inside }
  whole = outcome_of(shape, definitions)
  if order == :value { either(inside, whole) } else { either(whole, inside) }
}

// The expression that this many steps lead to, or none if the reduction stops sooner.
pub spec fn after(count: Int, start: Shape, order: Order, definitions: Definitions) -> Shape? {
  if count <= 0 { return start }
  :gives(next) =
    step(try after(count - 1, start, order, definitions), order, definitions) else return none
  next
}

// The rule that the order's step uses.
pub spec fn next_rule(shape: Shape, order: Order, definitions: Definitions) -> Rule? {
  claim (result is none) == (step(shape, order, definitions) is :no_step)

  inside: Rule? = match shape {
    :lambda(body) if order == :normal => next_rule(body, order, definitions)
    :apply(function, _) if order == :name => next_rule(function, order, definitions)
    :apply(a, b) | :operation(_, a, b) =>
      next_rule(a, order, definitions) else next_rule(b, order, definitions)
    :conditional(a, b, c) if order == :normal => next_rule(a, order, definitions)
      else next_rule(b, order, definitions)
      else next_rule(c, order, definitions)
    :conditional(condition, _, _) => next_rule(condition, order, definitions)
    else => none
  }

  whole = rule_of(shape, definitions)
  if order != :normal and whole == :unfold { return inside }
  if order == :value { inside else whole } else { whole else inside }
}

// How many of the first `count` steps use a definition or substitute.
pub spec fn calls_in(count: Int, start: Shape, order: Order, definitions: Definitions) -> Int {
  if count <= 0 { return 0 }
  is_call = after(count - 1, start, order, definitions) is some(shape)
    and next_rule(shape, order, definitions) is some(:substitute | :call | :unfold)
  calls_in(count - 1, start, order, definitions) + if is_call { 1 } else { 0 }
}

pub spec data Steps { count: Int }

// There's always another step, and never an error.
pub spec fn never_finishes(start: Shape, order: Order, definitions: Definitions) -> Bool {
  every steps: Steps { after(steps.count, start, order, definitions) is not none }
}

spec fn either(first: Outcome, second: Outcome) -> Outcome {
  if first is :no_step { second } else { first }
}

// What becomes of an expression when one of its parts has this outcome.
pub spec fn within(shape: Shape, part: Part, outcome: Outcome) -> Outcome {
  :gives(new) = outcome else return outcome
  :gives(match (shape, part) {
    (:lambda(_), :body) => :lambda(new)
    (:apply(_, b), :function) => :apply(new, b)
    (:apply(a, _), :argument) => :apply(a, new)
    (:operation(operator, _, b), :left) => :operation(operator, new, b)
    (:operation(operator, a, _), :right) => :operation(operator, a, new)
    (:conditional(_, b, c), :condition) => :conditional(new, b, c)
    (:conditional(a, _, c), :if_true) => :conditional(a, new, c)
    (:conditional(a, b, _), :if_false) => :conditional(a, b, new)
    else => new
  })
}

// A call that's short of arguments is a function.
pub spec fn is_value(shape: Shape, definitions: Definitions) -> Bool {
  shape is :number(_) | :truth(_) | :lambda(_)
    or (definitions.call_of(shape) is some(call) and call.missing > 0)
}

pub spec fn rule_of(shape: Shape, definitions: Definitions) -> Rule? {
  if definitions.call_of(shape) is some(call) {
    return if call.missing == 0 { :call } else { :unfold }
  }

  match shape {
    :apply(function, _) if is_value(function, definitions) => :substitute
    :operation(_, a, b) if is_value(a, definitions) and is_value(b, definitions) => :calculate
    :conditional(condition, _, _) if is_value(condition, definitions) => :choose
    else => none
  }
}

// What its rule makes of the whole expression.
pub spec fn outcome_of(shape: Shape, definitions: Definitions) -> Outcome {
  claim (result is :no_step) == (rule_of(shape, definitions) is none)

  if rule_of(shape, definitions) is none { return :no_step }
  if definitions.call_of(shape) is some(call) {
    return :gives(substituted(call.body, 0, call.arguments))
  }

  match shape {
    :apply(:lambda(body), argument) => :gives(substituted(body, 0, [argument]))
    :apply(_, _) => :goes_wrong(:not_a_function)
    :operation(operator, a, b) => calculated(operator, a, b)
    :conditional(:truth(truth), a, b) => :gives(if truth { a } else { b })
    else => :goes_wrong(:not_a_condition)
  }
}

pub spec fn calculated(operator: Operator, left: Shape, right: Shape) -> Outcome {
  match (left, right) {
    (:number(_), :number(0)) if operator is :divide | :remainder => :goes_wrong(:division_by_zero)
    (:number(a), :number(b)) => :gives(match operator {
      :add => :number(a + b)
      :subtract => :number(a - b)
      :multiply => :number(a * b)
      :divide => :number(a.floor_div(b))
      :remainder => :number(a - a.floor_div(b) * b)
      :equal => :truth(a == b)
      :unequal => :truth(a != b)
      :less => :truth(a < b)
      :at_most => :truth(a <= b)
      :greater => :truth(a > b)
      :at_least => :truth(a >= b)
    })
    (:truth(a), :truth(b)) if operator == :equal => :gives(:truth(a == b))
    (:truth(a), :truth(b)) if operator == :unequal => :gives(:truth(a != b))
    else => :goes_wrong(if operator is :equal | :unequal { :incomparable } else { :wrong_operands })
  }
}
