// Mistakes in a step that's at the right place. Most are found by making the same mistake.
part of mistakes

fn slip(before: Term, written: Term, order: Order, definitions: Definitions) -> Mistake? {
  place = try next_place(before, order, definitions)
  expected = rewrite_at(before, place, definitions) catch _ { return none }
  if rebound(expected).is_same_as(written) { return :captured }
  if differs_in_parentheses(expected, written) { return :parentheses }

  (some(redex), some(answer)) = (places.get(before, place), places.get(expected, place))
    else panic("both have the place that was rewritten")
  around = parameters_around(before, place)
  if answer.is_same_as(written) or answer.is_same_as(rebound(written, around)) {
    return :dropped_context
  }

  attempt = try places.get(written, place)
  if attempt.is_same_as(answer) { return :changed_context }
  if not places.put(before, place, attempt).is_same_as(written) { return none }

  match redex {
    :operation(_, _, _) if attempt is :constant(_) => :miscalculated
    :conditional(_, a, b) if attempt.is_same_as(a) or attempt.is_same_as(b) => :wrong_branch
    :apply(_, _) => slip_in_call(redex, answer, attempt, around, definitions)
    else => none
  }
}

// The parameters of the functions that the place is inside, outermost first.
fn parameters_around(term: Term, place: Place) -> List<Text> {
  :inside(part, rest) = place else return []
  var found = parameters_around(part_of(term, part) else panic("the term has no such place"), rest)
  if term is :lambda(name, _) { found.insert(0, name) }
  found
}

fn slip_in_call(
  call: Term,
  answer: Term,
  attempt: Term,
  around: [Text],
  definitions: Definitions,
) -> Mistake? {
  (function, arguments) = take_apart(call, definitions)
  parameters = function.parameter_names()[..arguments.size]

  // A name that's left behind falls to an enclosing function, unless the student renamed that one.
  for scope in [around, []] {
    if called(function, parameters.map(name => rebound(:free(name), scope))) is some(unreplaced)
        and is_mix(answer, unreplaced, attempt) {
      return :missed_parameter
    }
  }

  if called(rebound(function, unhidden: arguments.size), arguments) is some(all_replaced)
      and is_mix(answer, all_replaced, attempt) {
    return :replaced_shadowed
  }

  if gives(function, arguments.reversed(), attempt) { return :swapped_arguments }
  if attempt is :lambda(_, _) and gives(attempt, arguments[..1], answer) { return :kept_parameter }

  none
}

// A call's function, with any definition looked up, and its arguments.
fn take_apart(call: Term, definitions: Definitions) -> (Term, List<Term>) {
  var head = copy call, arguments = List<Term>()
  while head is :apply(function, argument) {
    arguments.push(argument.value)
    head = copy function.value
  }

  if head is :free(name) {
    head = definitions.term_for(name) else panic("an unknown has no rule")
  }

  (head, arguments.reversed())
}

// It's none if the result is too large.
fn called(function: Term, arguments: [Term]) -> Term? {
  var call = copy function
  for argument in arguments { call = terms.apply(call, argument) }
  rewrite(call, Definitions.empty()) catch _ { return none }
}

fn gives(function: Term, arguments: [Term], wanted: Term) -> Bool {
  called(function, arguments) is some(found) and found.is_same_as(wanted)
}

// `answer` and `slipped` differ only where one of them has a variable. This asks whether `attempt`
// follows one or the other at each of those places, and both everywhere else.
fn is_mix(answer: Term, slipped: Term, attempt: Term) -> Bool {
  if answer is :free(_) | :bound(_) or slipped is :free(_) | :bound(_) {
    return attempt.is_same_as(answer) or attempt.is_same_as(slipped)
  }

  have_same_top = match (answer, attempt) {
    (:lambda(_, _), :lambda(_, _)) | (:apply(_, _), :apply(_, _)) => true
    (:conditional(_, _, _), :conditional(_, _, _)) => true
    (:operation(a, _, _), :operation(b, _, _)) => a == b
    else => answer == attempt
  }

  have_same_top and Part.all.all(part => {
    a = part_of(answer, part) else return true
    part_of(slipped, part) is some(b) and part_of(attempt, part) is some(c) and is_mix(a, b, c)
  })
}

// Binds each variable again by its name alone, as if no parameter had been renamed. The outermost
// `unhidden` parameters keep their names even inside functions that have the same ones.
fn rebound(term: Term, around: [Text] = [], unhidden: Size = 0) -> Term {
  var scope = copy around
  rebound_in(term, unhidden, edit scope)
}

// `scope` has the enclosing parameters, outermost first.
fn rebound_in(term: Term, unhidden: Size, edit scope: List<Text>) -> Term {
  match term {
    :free(name) => return variable_named(name, unhidden, scope) else term
    :bound(index) if index < scope.size =>
      return variable_named(scope[scope.size - 1 - index], unhidden, scope) else term
    :lambda(name, _) => scope.push(name)
    else => {}
  }

  var changed = copy term
  for part in Part.all {
    inner = part_of(term, part) else continue
    changed =
      places.put(changed, places.inside(part, :here), rebound_in(inner, unhidden, edit scope))
  }

  if term is :lambda(_, _) { _ = scope.pop() }
  changed
}

fn variable_named(name: Str, unhidden: Size, scope: [Text]) -> Term? {
  at = scope.first_items(unhidden).find_where(parameter => parameter == name)
    else try scope.find_last_where(parameter => parameter == name)
  :bound(scope.size - 1 - at)
}

// Losing parentheses can change what a name refers to, so this compares text. The student's line is
// spelled with the right line's bound names for that.
fn differs_in_parentheses(expected: Term, written: Term) -> Bool {
  right = names.to_syntax(expected)
  var unused = names.resolve(right).parameter_names().reversed(), scope = List<Text>()
  theirs = respelled(written, edit unused, edit scope) else return false
  theirs != right and without_parentheses(theirs) == without_parentheses(right)
}

// Gives each parameter in turn the last unused name, even one that captures. It's none if they run
// out.
fn respelled(term: Term, edit unused: List<Text>, edit scope: List<Text>) -> Syntax? {
  if term is :lambda(_, _) { scope.push(try unused.pop()) }
  var parts = List<Syntax>()
  for part in Part.all {
    inner = part_of(term, part) else continue
    parts.push(try respelled(inner, edit unused, edit scope))
  }

  match term {
    :constant(constant) => :constant(constant)
    :free(name) => :name(name)
    :bound(index) => :name(scope[scope.size - 1 - index])
    :lambda(_, _) => :lambda(scope.remove(scope.size - 1), parts.remove(0))
    :apply(_, _) => :apply(parts.remove(0), parts.remove(0))
    :operation(operator, _, _) => :operation(operator, parts.remove(0), parts.remove(0))
    :conditional(_, _, _) => :conditional(parts.remove(0), parts.remove(0), parts.remove(0))
  }
}

// A minus looks the same whether it's a sign or subtracts, as `f (-1)` turns into `f - 1`.
fn without_parentheses(written: Syntax) -> Text {
  kept = printer.to_tokens(written).filter(token => token is not :symbol(:open | :close))
  tokens.join(kept).replace("- ", "-")
}
