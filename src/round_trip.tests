import ./orders { Order }
import ./reduction { Reduction }
import ./samples

test "every line of a reduction reads back" (seed: u64, order: Order) {
  samples.for_each_exercise(seed, exercise => {
    var reduction = Reduction(names.resolve(exercise.start), order, exercise.definitions, 5)
    while reduction.advance() is :rewrote(_) { expect term_reads_back(reduction.term) }
  })
}

test "so do renamed parameters that are close to keywords or numbers" {
  name = each("if1", "true2", "_", "'", "_1", "'0'", "x007")
  body = terms.apply(:free(name), :bound(0))
  expect term_reads_back(terms.lambda(name, body))
}

test "so do the terms that have the most words or parentheses for their size" {
  text = each(`\x. `.repeat(max_parts - 1) + "-1", "(-1) (".repeat(4999) + "-1" + ")".repeat(4999))
  expect term_reads_back(samples.term(text))
}
