import ./model
import ./names
import ./samples { defined, term }

test "a length ends at the answer, an error or the first return" {
  expect length_of(term("9"), :value, defined(), 0) == 0
  expect length_of(term("square (1 + 2)"), :name, defined(), 4) == 4
  expect length_of(term("1 / (1 - 1)"), :value, defined(), 1) == 1
  expect length_of(term("first 1 loop"), :value, defined(), each(1, 1000)) == 1
  expect length_of(term("square (1 + 2)"), :name, defined(), 3) fails :too_long
}

test "a first return is found exactly, however near the limit it is" {
  lead = each(0..6)
  size = each(1..6)
  definitions = Definitions.parse("""
    wait n = if n == 0 then round 0 else wait (n - 1)
    round n = round ((n + 1) % {size})
    """)
  length = 4 * lead + 3 + 3 * size
  start = term("wait {lead}")
  for limit in [length, length + 1, 1000] {
    expect length_of(start, :value, definitions, limit) == length
  }

  expect length_of(start, :value, definitions, length - 1) fails :too_long
}

test "an exercise that outgrows the limit on size has no length" {
  expect length_of(term("double y"), :name, defined(), 1000) fails :too_large
}

test "a length is what comparing each pair of the textbook's lines gives" (
  seed: u64,
  order: Order,
) {
  samples.for_each_exercise_or_loop(seed, exercise => expect_textbook_length(exercise, order))
}

fn expect_textbook_length(exercise: samples.Exercise, order: Order) {
  limit = 6
  found: Int? = length_of(
    names.resolve(exercise.start),
    order,
    exercise.definitions,
    limit,
  ) catch _ {
    none
  }

  expect found == model.length_of(exercise, order, limit)
}
