import ./names
import ./places
import ./samples { defined, show, term }

fn reduced(text: Str, order: Order, max_steps: Size = 1000) -> (Text, Int, Ending) {
  definitions = defined()
  var reduction = Reduction(term(text), order, definitions, max_steps)
  ending = reduction.finish()
  (show(reduction.term), reduction.steps, ending)
}

test "by name repeats the work of an argument that's used twice" {
  expect reduced("square (1 + 2)", :value) == ("9", 3, :finished)
  expect reduced("square (1 + 2)", :name) == ("9", 4, :finished)
  expect reduced("fact 25", each(Order.all), 5000).0 == "15511210043330985984000000"
}

test "by value does the work of an argument that isn't used" {
  expect reduced(each("first 1 loop", "first 1 (1 / 0)"), :name) == ("1", 1, :finished)
  expect reduced("first 1 loop", :value) == ("first 1 loop", 1, :repeats(1))
  expect reduced("first 1 (1 / 0)", :value).2
    == :failed(:division_by_zero, places.inside(:argument, :here))
}

test "a cycle is noticed, even if it starts late" {
  expect reduced(`fact 3 + (\x. if 1 < 2 then x x else 0) (\y. if 1 < 2 then y y else 0)`, :value).2
    == :repeats(3)
}

test "the limit on steps is exact" {
  expect reduced("1 + 2 + 3", :value, max_steps: 2) == ("6", 2, :finished)
  expect reduced("1 + 2 + 3", :value, max_steps: 1) == ("3 + 3", 1, :out_of_steps)
}

test "an expression or a number that keeps doubling is stopped" {
  expect reduced(`(\f. f f 2) (\f x. f f (x * x))`, each(Order.all)).2 == :too_large
}

test "the final answer is the same, whichever order starts the work" (seed: u64) {
  samples.for_each_exercise(seed, exercise => {
    definitions = exercise.definitions
    start = names.resolve(exercise.start)
    var answers = List<Term>()
    for order in Order.all {
      var first = Reduction(start, order, definitions, max_steps: 100)
      _ = first.finish()
      var rest = Reduction(first.term, :normal, definitions, max_steps: 100)
      if rest.finish() == :finished { answers.push(rest.term) }
    }

    expect answers.all(answer => answer.is_same_as(answers[0]))
  })
}
