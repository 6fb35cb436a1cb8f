import ./model
import ./names
import ./samples { defined, term }

// The student's choice of bound names never changes which mistake is named.
fn mistake(order: Order, before: Str, written: Str) -> Mistake? {
  found = diagnose(term(before), term(written), Method { order }, defined())
  expect diagnose(term(before), term(model.renamed(written)), Method { order }, defined()) == found
  found
}

test "a step where the order never goes" {
  order = each(Order.value, Order.name)
  expect mistake(order, `\x. 1 + 2`, `\y. 3`) == :inside_function
  expect mistake(order, `(\x. 1 + 2) 4`, `(\x. 3) 4`) == :inside_function
  expect mistake(order, "if true then 1 else 1 + 2", "if true then 1 else 3") == :inside_branch
  expect mistake(:name, "square (1 + 2)", "square 3") == :argument_too_soon
}

test "a step out of turn" {
  expect mistake(:value, "square (1 + 2)", "(1 + 2) * (1 + 2)") == :call_too_soon
  expect mistake(:value, "first 1 (1 / 0)", "1") == :call_too_soon
  expect mistake(:normal, "square (1 + 2)", "square 3") == :inner_first
  expect mistake(each(Order.all), "(1 + 2) * (1 + 2)", "(1 + 2) * 3") == :right_first
}

test "a repeated line gets the advice for the leftmost part that gives it" {
  for (order, line, expected) in [
    (Order.name, `first (stay 1) \x. loop`, Mistake.argument_too_soon),
    (:value, `first (\x. loop) (1 + 2) (stay 1)`, :inside_function),
    (:value, `stay (1 + 2) (\x. loop)`, :call_too_soon),
    (:value, `1 / 0 + stay (\x. loop)`, :right_first),
    (:name, "if true then loop else f loop", :inside_branch),
    (:normal, "first 1 loop", :inner_first),
  ] {
    expect diagnose(term(line), term(line), Method { order }, defined()) == expected
  }
}

test "a step gets the same advice whether or not it changes the line" (seed: u64, order: Order) {
  definitions = defined()
  samples.for_each(seed, body => {
    changing = samples.exercise(model.replaced(body, "y", :name("ping")), samples.course)
    line = printer.print(changing.start)
    (left, some(right)) = line.cut_text("ping") else return

    // Some other part gives the same line, so a loop might not be the leftmost.
    if model.possible_lines(changing).any(next => term(next).is_same_as(term(line))) { return }

    repeated = term(line.replace("ping", "loop"))
    expect diagnose(repeated, repeated, Method { order }, definitions)
      == diagnose(term(line), term("{left}pong{right}"), Method { order }, definitions)
  })
}

test "a function written out in place of its call" {
  expect mistake(each(Order.all), "square 3", `(\x. x * x) 3`) == :unfolded
}

test "several steps on one line" {
  expect mistake(:name, "(1 + 2) * (1 + 2)", "3 * 3") == :several_steps(2)
  expect mistake(:value, "fact 3", "6") == :several_steps(18)
}

test "several calls on one line of brief work" {
  brief = Method { order: :value, is_brief: true }
  expect diagnose(term("fact 3"), term("6"), brief, defined()) == :several_calls(4)
  expect diagnose(term("square (1 + 2)"), term("square 4"), brief, defined()) == :miscalculated
}

test "brief work is told the textbook's count of calls" (seed: u64, order: Order) {
  samples.for_each_exercise(seed, exercise => {
    var earlier = List<Term>(), calls = 0
    for step in model.steps_after(exercise, order, limit: 5).0 {
      if step.is_call { calls += 1 }
      line = term(step.line)
      if earlier.any(each => each.is_same_as(line)) { return }
      brief = Method { order, is_brief: true }
      expect skipped_ahead(names.resolve(exercise.start), line, brief, exercise.definitions)
        == :several_calls(calls)
      earlier.push(line)
    }
  })
}

test "a captured variable, whatever the student calls it" {
  expect mistake(:name, `(\x y. x y) y`, each(`\y. y y`, `\z. z z`)) == :captured
  expect mistake(:normal, `\y. (\x y. x + y) y`, `\y y. y + y`) == :captured
  expect mistake(:normal, "first b", `\b. b`) == :captured
}

test "other slips in substituting" {
  expect mistake(:name, `(\x. x + (\x. x) 1) 2`, `2 + (\x. 2) 1`) == :replaced_shadowed
  expect mistake(:name, "1 + square 3", each("1 + 3 * x", "1 + x * x")) == :missed_parameter
  expect mistake(:name, `(\x. x + 1) 2`, `\x. 2 + 1`) == :kept_parameter
  expect mistake(:name, "first 1 2", "2") == :swapped_arguments
  expect mistake(:name, "square (1 + 2)", "1 + 2 * 1 + 2") == :parentheses
  expect mistake(:name, "twice square 3", "square square 3") == :parentheses
  expect mistake(:name, "two * 3", "1 + 1 * 3") == :parentheses
}

test "a slip in substituting isn't named unless it was made" {
  expect mistake(:name, "first 1 b", "b") == :swapped_arguments
  expect mistake(:name, `(\x. \x. x) x`, `\y. x`) == :replaced_shadowed
  expect mistake(:name, `(\x. 1 + x) 2`, "x + 2") is none
  expect mistake(:name, `(\x. \y. \y. y) 2`, `\y. \z. y`) is none
}

// Changes each name in turn in the result of `call a b`, where `call x y = body`. Just two changes
// are slips in substituting: a use that's left as it was, and a shadowed one that's replaced.
fn expect_just_real_slips(body: Syntax, around: Str) {
  definitions = Definitions.parse("call x y = {printer.print(body)}")
  before = term(around + "call a b")
  original = printer.to_tokens(body)
  right = printer.to_tokens(model.replaced(model.replaced(body, "x", :name("a")), "y", :name("b")))
  for at, token in original {
    :name(name) = token else continue
    for new in ["x", "y", "a", "b"] {
      var changed = copy right
      changed[at] = :name(new)
      written = term(around + tokens.join(changed))
      if written.is_same_as(term(around + tokens.join(right))) { continue }

      is_use = at == 0 or original[at - 1] != :symbol(:lambda)
      is_argument = (name == "x" and new == "a") or (name == "y" and new == "b")
      found = slip(before, written, :normal, definitions)
      expect (found == :missed_parameter) == (new == name)
      expect (found == :replaced_shadowed) == (is_use and is_argument)
    }
  }
}

test "a missed or shadowed variable is named exactly when that's the slip" (seed: u64) {
  around = each("", `\x. `, `\a y x b. `)
  samples.for_each(seed, body => expect_just_real_slips(body, around))
}

test "lost parentheses, with the student's own bound names or around a negative number" {
  expect mistake(:name, `(\x y. x * y) (y + 2)`, `\z. y + 2 * z`) == :parentheses
  expect mistake(:value, "square (0 - 1)", "square -1") == :parentheses
}

// Each way to leave out one pair of parentheses.
fn with_a_pair_lost(line: Str) -> List<Text> {
  var found = List<Text>(), opened = List<Size>()
  for at, byte in line.bytes {
    if byte == '(' { opened.push(at) }
    if byte == ')' and opened.pop() is some(start) {
      found.push("{line[..start]}{line[start + 1..at]}{line[at + 1..]}")
    }
  }

  found
}

test "any lost pair of parentheses is named, with any bound names" (seed: u64, order: Order) {
  samples.for_each_exercise(seed, exercise => {
    definitions = exercise.definitions
    before = names.resolve(exercise.start)
    var reduction = Reduction(before, order, definitions, max_steps: 1)
    if reduction.advance() is not :rewrote(_) { return }

    right = samples.show(reduction.term)
    for line in with_a_pair_lost(right) + with_a_pair_lost(model.renamed(right)) {
      if term(line).is_same_as(reduction.term) { continue }
      expect slip(before, term(line), order, definitions) == :parentheses
      expect slip(before, term(model.renamed(line)), order, definitions) == :parentheses
    }
  })
}

test "slips in calculating, choosing and copying" {
  expect mistake(:value, "square (1 + 2)", "square 4") == :miscalculated
  expect mistake(:value, "1 < 2", "false") == :miscalculated
  expect mistake(:value, "if false then 1 else 2", "1") == :wrong_branch
  expect mistake(:value, "square (1 + 2)", "3") == :dropped_context
  expect mistake(:value, "(1 + 2) * 5", "3 * 6") == :changed_context
}

test "slips inside a function's body" {
  expect mistake(:normal, `\x. square (x + 1)`, `\x. (x + 1) * x`) == :missed_parameter
  expect mistake(:normal, `\x. square x`, "x * x") == :dropped_context
}

test "a step's result alone is named, whatever functions were around it" (seed: u64) {
  around = each(`\x. `, `\y x y. `, `\x1. y \two. `)
  samples.for_each(seed, body => {
    before = term("{around}if true then {printer.print(body)} else 0")
    expect slip(before, names.resolve(body), :normal, Definitions.empty()) == :dropped_context
  })
}

test "no pair of lines crashes the search" (seed: u64, order: Order) {
  definitions = defined()
  var before = term("two")
  samples.for_each(seed, written => {
    _ = diagnose(before, names.resolve(written), Method { order }, definitions)
    before = names.resolve(written)
  })
}

test "a line that nothing explains gets no guess" {
  expect mistake(:value, each("square 3", "loop", "fact (-1)"), "banana") is none
}

test "another order's step always has an explanation" (seed: u64, order: Order, other: Order) {
  samples.for_each_exercise(seed, exercise => {
    start = names.resolve(exercise.start)
    [line] = model.lines_after(exercise, other, limit: 1).0 else return
    right_lines = model.lines_after(exercise, order, limit: 1).0
    if right_lines.any(right => term(right).is_same_as(term(line))) { return }
    if start.is_same_as(term(line)) { return }
    expect diagnose(start, term(line), Method { order }, exercise.definitions) is not none
  })
}
