// Works out which common mistake explains a wrong step. It has no say in whether a step is wrong.
part slips

import ./definitions { Definitions }
import ./methods { Method }
import ./names
import ./orders { Order, enters, idle_place, makes_call, next_place, rewrite_at, uses_rule }
import ./places { Part, Place, part_of }
import ./printer
import ./reduction { Reduction }
import ./rewriting { Rule, rewrite, rule_for }
import ./syntax { Syntax }
import ./terms { Term }
import ./tokens

pub type Mistake =
  | inside_function
  | inside_branch
  | argument_too_soon
  | call_too_soon
  | inner_first
  | right_first
  | unfolded
  | several_steps(Int)
  | several_calls(Int)
  | captured
  | replaced_shadowed
  | missed_parameter
  | kept_parameter
  | swapped_arguments
  | parentheses
  | miscalculated
  | wrong_branch
  | dropped_context
  | changed_context

pub fn Mistake.advice(self) -> Text {
  match self {
    :inside_function => "You rewrote inside a function's body, which only normal order does."
    :inside_branch => "You rewrote inside a branch. A branch waits until it has been chosen."
    :argument_too_soon => "You evaluated an argument. By name, it's passed just as it is."
    :call_too_soon => "You made a call too soon. By value, its arguments are evaluated first."
    :inner_first => "You rewrote an inner part. In this order, the outermost goes first."
    :right_first => "You rewrote a part that's further right. The leftmost goes first."
    :unfolded => "You wrote a function out. Its call is one step, which takes all of its arguments."
    :several_steps(count) => "You took {count} steps at once. Write one on each line."
    :several_calls(count) => "You made {count} calls at once. Write one on each line."
    :captured => "A variable was captured by a parameter of the same name. Rename the parameter."
    :replaced_shadowed =>
      "You replaced a variable that belongs to an inner function with the same parameter."
    :missed_parameter => "You missed a use of a parameter. Every one has to be replaced."
    :kept_parameter => "You kept the function's parameter. A call leaves only the body."
    :swapped_arguments => "You passed the arguments in the wrong order."
    :parentheses =>
      "The grouping is wrong. What's substituted stays one unit, so check your parentheses."
    :miscalculated => "You chose the right place, but the calculation is wrong."
    :wrong_branch => "You chose the wrong branch."
    :dropped_context => "You wrote only the part that changes. Copy the rest around it."
    :changed_context => "The marked part is right, but you changed something else too."
  }
}

// How many steps ahead to look for a line that came too early.
const lookahead = 1000

// `written` is a wrong next line for `before`.
pub fn diagnose(before: Term, written: Term, method: Method, definitions: Definitions) -> Mistake? {
  proved require before.is_printable()

  misplaced_step(before, written, method.order, definitions)
    else skipped_ahead(before, written, method, definitions)
    else slip(before, written, method.order, definitions)
}

fn skipped_ahead(
  before: Term,
  written: Term,
  method: Method,
  definitions: Definitions,
) -> Mistake? {
  proved require before.is_printable()

  var reduction = Reduction(before, method.order, definitions, lookahead)
  var previous = copy before, calls = 0
  while reduction.advance() is :rewrote(place) {
    if method.is_brief and makes_call(previous, place, definitions) { calls += 1 }
    if reduction.term.is_same_as(written) {
      return if method.is_brief { :several_calls(calls) } else { :several_steps(reduction.steps) }
    }

    previous = reduction.term
  }

  none
}

// A rule was used properly, but at a place that the order doesn't choose.
fn misplaced_step(before: Term, written: Term, order: Order, definitions: Definitions) -> Mistake? {
  proved require before.is_printable()

  taken = try if written.is_same_as(before) {
    idle_place(before, definitions)
  } else {
    first_rewritten(before, written, definitions)
  }

  rewritten = rewrite_at(before, taken, definitions) catch _ { panic("it was rewritten just now") }
  if not rewritten.is_same_as(written) { return none }

  redex = places.get(before, taken) else panic("the term has no such place")
  rule = rule_for(redex, definitions) else panic("this term has no rule")
  match first_closed_part(taken, order) {
    some(:body) => :inside_function
    some(:argument) => :argument_too_soon
    some(_) => :inside_branch
    none if not uses_rule(order, rule) => :unfolded
    none => {
      required = next_place(before, order, definitions) else panic("the order may rewrite `taken`")
      out_of_turn(taken, required, rule)
    }
  }
}

// Follows the leftmost difference inward, to a place where a rule accounts for it.
fn first_rewritten(before: Term, after: Term, definitions: Definitions) -> Place? {
  if rule_for(before, definitions) is not none {
    fits = rewrite(before, definitions).is_same_as(after) catch _ { false }
    if fits { return :here }
  }

  for part in Part.all {
    if part_of(before, part) is some(a)
        and part_of(after, part) is some(b)
        and not a.is_same_as(b) {
      return places.inside(part, try first_rewritten(a, b, definitions))
    }
  }

  none
}

// The first part on the way to the place that the order never enters.
fn first_closed_part(place: Place, order: Order) -> Part? {
  :inside(part, rest) = place else return none
  if enters(order, part) { first_closed_part(rest, order) } else { part }
}

// The order may rewrite both places, but `required` comes first.
fn out_of_turn(taken: Place, required: Place, rule: Rule) -> Mistake {
  :inside(taken_part, taken_rest) = taken else return :call_too_soon
  match required {
    :here => if rule == :unfold and taken_part == :function { :unfolded } else { :inner_first }
    :inside(part, rest) => if part == taken_part {
      out_of_turn(taken_rest, rest, rule)
    } else {
      :right_first
    }
  }
}
