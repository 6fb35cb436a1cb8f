// The three evaluation orders, and the step that each takes.
import ./definitions { Definitions }
import ./places { Part, Place, differs_only_at, part_of, placed, subterm }
import ./rewriting { Fault, Rule, TooLarge, rewrite, rule_for }
import ./semantics { Outcome, next_rule, outcome_of, rule_of, step }
import ./shapes { size_of }
import ./syntax { max_parts }
import ./terms { Term, is_well_named, nameless }

pub table Order | title: Str        | parts_first: Bool {
  value         | "by value"        | true
  name          | "by name"         | false
  normal        | "in normal order" | false
}

// Whether the order looks for its next step in this part of a term.
pub table enters(order: Order, part: Part) -> Bool {
  _       | :function or :left or :right or :condition => true
  :value  | :argument => true
  :normal | _         => true
  _       | _         => false
}

// A function that's short of arguments is unfolded only in order to work inside its body.
pub fn uses_rule(order: Order, rule: Rule) -> Bool { rule != :unfold or enters(order, :body) }

pub fn next_place(term: Term, order: Order, definitions: Definitions) -> Place? {
  // It's the first of all the places that the order may rewrite, and none only if there are none.
  claim if result is some(place) { may_rewrite(order, term, place, definitions) }
  claim every other: Place {
    if may_rewrite(order, term, other, definitions) {
      result is some(place) and is_no_later(order, place, other)
    }
  }

  // Rewriting it is the textbook's step.
  spec outcome = step(nameless(term), order, definitions)
  claim (result is none) == (outcome is :no_step)
  claim if result is some(place) { outcome_at(term, place, definitions) == outcome }
  claim if result is some(place) {
    subterm(term, place) is some(redex)
      and rule_of(nameless(redex), definitions) == next_rule(nameless(term), order, definitions)
  }

  is_ready = rule_for(term, definitions) is some(rule) and uses_rule(order, rule)
  if is_ready and not order.parts_first { return :here }

  for at, part in Part.all {
    invariant every other: Place {
      if other is :inside(its, _) and Int(its) < at {
        not may_rewrite(order, term, other, definitions)
      }
    }

    invariant every earlier: Part {
      if Int(earlier) < at and enters(order, earlier) and part_of(term, earlier) is some(inner) {
        step(nameless(inner), order, definitions) is :no_step
      }
    }

    if enters(order, part)
        and part_of(term, part) is some(inner)
        and next_place(inner, order, definitions) is some(rest) {
      return places.inside(part, rest)
    }
  }

  if is_ready { :here } else { none }
}

// Normal order may rewrite anywhere. The others leave alone a function's body, a conditional's
// branches and a call that's short of arguments. By name also leaves every argument alone.
spec fn may_rewrite(order: Order, term: Term, place: Place, definitions: Definitions) -> Bool {
  :inside(part, rest) = place
    else return rule_of(nameless(term), definitions) is some(rule)
      and (order == :normal or rule != :unfold)
  if part is :body | :if_true | :if_false and order != :normal { return false }
  if part == :argument and order == :name { return false }
  part_of(term, part) is some(inner) and may_rewrite(order, inner, rest, definitions)
}

// Left comes before right. Inner comes before outer by value, and after it in the other orders.
spec fn is_no_later(order: Order, a: Place, b: Place) -> Bool {
  :inside(a_part, a_rest) = a else return b is :here or order != :value
  :inside(b_part, b_rest) = b else return order == :value
  if a_part == b_part { is_no_later(order, a_rest, b_rest) } else { Int(a_part) < Int(b_part) }
}

pub spec fn outcome_at(term: Term, place: Place, definitions: Definitions) -> Outcome {
  redex = subterm(term, place) else return :no_step
  placed(term, place, outcome_of(nameless(redex), definitions))
}

// What's at the place has to have a rule.
pub fn rewrite_at(term: Term, place: Place, definitions: Definitions) -> Term {
  // That place is rewritten, and nothing else changes.
  claim if succeeds {
    subterm(term, place) is some(redex) and subterm(result, place) == rewrite(redex, definitions)
  }

  claim if succeeds { differs_only_at(term, result, place) }
  claim if succeeds and is_well_named(term) { is_well_named(result) }

  spec outcome = outcome_at(term, place, definitions)
  claim if outcome is :gives(shape) {
    if succeeds { nameless(result) == shape } else { fails TooLarge and size_of(shape) > max_parts }
  }

  claim if outcome is :goes_wrong(fault) { fails Fault(its) and its == fault }

  redex = places.get(term, place) else panic("the term has no such place")
  places.put(term, place, rewrite(redex, definitions))
}

pub type Outlook = finished | fails_with(Fault) | goes_on

// What the order's next step would do. One whose result would be too large is still a step, and
// not an error.
pub fn outlook(term: Term, order: Order, definitions: Definitions) -> Outlook {
  claim result == match step(nameless(term), order, definitions) {
    :no_step => Outlook.finished
    :goes_wrong(fault) => :fails_with(fault)
    :gives(_) => :goes_on
  }

  place = next_place(term, order, definitions) else return :finished
  _ = rewrite_at(term, place, definitions) catch e {
    return match e {
      Fault(fault) => :fails_with(fault)
      TooLarge(_) => :goes_on
    }
  }

  :goes_on
}

// Whether rewriting the place uses a definition or substitutes.
pub fn makes_call(term: Term, place: Place, definitions: Definitions) -> Bool {
  redex = places.get(term, place) else panic("the term has no such place")
  rule_for(redex, definitions) is some(:substitute | :call | :unfold)
}

// The leftmost place, anywhere in the term, at which rewriting gives the same expression again.
pub fn idle_place(term: Term, definitions: Definitions) -> Place? {
  proved require size_of(nameless(term)) <= max_parts
  claim if result is some(place) { is_idle(term, place, definitions) }
  claim every other: Place {
    if is_idle(term, other, definitions) {
      result is some(place) and is_no_later(:normal, place, other)
    }
  }

  // Unfolding turns a call into a function, and would be slow to try at each of many arguments.
  if rule_for(term, definitions) is some(rule)
      and rule != :unfold
      and (rewrite(term, definitions).is_same_as(term) catch _ { false }) {
    return :here
  }

  for at, part in Part.all {
    invariant every other: Place {
      if other is :inside(its, _) and Int(its) < at { not is_idle(term, other, definitions) }
    }

    if part_of(term, part) is some(inner) and idle_place(inner, definitions) is some(rest) {
      return places.inside(part, rest)
    }
  }

  none
}

pub spec fn is_idle(term: Term, place: Place, definitions: Definitions) -> Bool {
  outcome_at(term, place, definitions) == :gives(nameless(term))
}
