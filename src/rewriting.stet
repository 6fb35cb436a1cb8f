// The rules that rewrite a term. Which part of a larger term to use them on is up to the order.
part proofs/rewriting

import ./arithmetic { Operator }
import ./definitions { Definitions }
import ./semantics { calculated, outcome_of, rule_of }
import ./shapes { Shape, function_count, given, size_of, substituted }
import ./substitution { substitute }
import ./syntax { max_parts }
import ./terms { Term, is_well_named, nameless }

pub type Rule =
  | substitute  // (\x. x * x) 3   becomes  3 * 3
  | call        // first 1 2       becomes  1
  | unfold      // first 1         becomes  \b. 1
  | calculate   // 1 + 2           becomes  3
  | choose      // if true then a else b  becomes  a

pub table Fault    | message: Str {
  division_by_zero | "a number can't be divided by zero"
  wrong_operands   | "this operator needs two numbers"
  incomparable     | "only two numbers or two truth values can be compared"
  not_a_function   | "only a function can be given an argument"
  not_a_condition  | "a condition has to be true or false"
}

// The result would have more than `max_parts` parts.
pub data TooLarge {}

// A term such as `1 / 0` has a rule too, which then fails. So an order meets an error only if it
// gets that far, and `first 1 (1 / 0)` fails by value but not by name.
pub fn rule_for(term: Term, definitions: Definitions) -> Rule? {
  claim result == rule_of(nameless(term), definitions)

  match term {
    :constant(_) | :bound(_) | :lambda(_, _) => none
    :apply(:lambda(_, _) | :constant(_), _) => :substitute
    :apply(_, _) | :free(_) => if (try definitions.missing_arguments(term)) == 0 {
      :call
    } else {
      :unfold
    }
    :operation(_, left, right) => if is_value(left, definitions) and is_value(right, definitions) {
      :calculate
    } else {
      none
    }
    :conditional(condition, _, _) => if is_value(condition, definitions) { :choose } else { none }
  }
}

// Whether the term is plainly a number, a truth value or a function.
fn is_value(term: Term, definitions: Definitions) -> Bool {
  term is :constant(_) | :lambda(_, _)
    or (definitions.missing_arguments(term) is some(missing) and missing > 0)
}

// `term` has to have a rule.
pub fn rewrite(term: Term, definitions: Definitions) -> Term fails Fault | TooLarge {
  spec outcome = outcome_of(nameless(term), definitions)
  claim if outcome is :gives(shape) {
    if succeeds { nameless(result) == shape } else { fails TooLarge and size_of(shape) > max_parts }
  }

  claim if outcome is :goes_wrong(fault) { fails Fault(its) and its == fault }

  match term {
    :free(_) | :apply(_, _) => make_call(term, definitions)
    :operation(operator, left, right) => operate(operator, left, right)
    :conditional(:constant(:truth(true)), if_true, _) => if_true.value
    :conditional(:constant(:truth(false)), _, if_false) => if_false.value
    :conditional(_, _, _) => fail Fault.not_a_condition
    :constant(_) | :bound(_) | :lambda(_, _) => panic("this term has no rule")
  }
}

// Whatever the parameters around a call stand for, its result stands for the definition's body with
// each parameter standing for what its argument did. The body itself sees none of those around.
pub proof fn calls_capture_nothing(call: Term, definitions: Definitions, around: [Shape]) {
  claim if definitions.call_of(nameless(call)) is some(found)
      and rewrite(call, definitions) returns answer {
    given(nameless(answer), 0, around)
      == given(found.body, 0, found.arguments.map(argument => given(argument, 0, around)))
  }

  if definitions.call_of(nameless(call)) is some(found) {
    shapes.nothing_is_captured(found.body, 0, found.arguments, around)
    shapes.closed_sees_no_further(
      found.body,
      0,
      found.arguments.map(argument => given(argument, 0, around)),
      around,
    )
  }
}

// Finds the function at the head of a call, and passes it each argument in turn.
fn make_call(call: Term, definitions: Definitions) -> Term fails Fault | TooLarge {
  claim if succeeds and is_well_named(call) { is_well_named(result) }
  claim if call is :lambda(_, _) | :constant(_) { succeeds and result == call }
  claim if call is :apply(:constant(_), _) { fails Fault.not_a_function }
  claim if call is :apply(:lambda(_, body), argument) {
    shape = substituted(nameless(body), 0, [nameless(argument)])
    if succeeds { nameless(result) == shape } else { fails TooLarge and size_of(shape) > max_parts }
  }

  claim if definitions.call_of(nameless(call)) is some(found) {
    shape = substituted(found.body, 0, found.arguments)
    if succeeds {
      nameless(result) == shape
    } else {
      fails TooLarge and size_of(shape) - found.missing > max_parts
    }
  }

  proof call_grows(nameless(call), definitions)
  if call is :free(name) {
    return definitions.term_for(name) else panic("an unknown has no rule")
  }

  :apply(function, argument) = call else return call
  :lambda(_, body) = make_call(function, definitions) else fail Fault.not_a_function

  // One substitution can square the size, so this is asked before making it.
  proof copies_count(body, 0, nameless(argument))
  if body.count_bound(0) * argument.part_count() > max_parts { fail TooLarge {} }
  substitute(body, argument)
}

fn operate(operator: Operator, left: Term, right: Term) -> Term fails Fault {
  spec outcome = calculated(operator, nameless(left), nameless(right))
  claim if outcome is :gives(shape) { succeeds and nameless(result) == shape }
  claim if outcome is :goes_wrong(fault) { fails fault }

  if left is :constant(a) and right is :constant(b) {
    if arithmetic.calculate(operator, a, b) is some(answer) { return :constant(answer) }
    if a is :number(_) and b is :number(_) { fail Fault.division_by_zero }
  }

  if operator is :equal | :unequal { fail Fault.incomparable }
  fail Fault.wrong_operands
}
