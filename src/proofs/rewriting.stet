// The lemmas that rewriting.stet needs.
part of rewriting

// Passing the arguments one at a time gives what passing them together does, and each one after the
// first takes away no more than the function that it's passed to.
proof fn call_grows(call: Shape, definitions: Definitions) {
  claim if definitions.call_of(call) is some(found) {
    shape = substituted(found.body, 0, found.arguments)
    function_count(shape) >= found.missing
      and if call is :apply(function, argument) {
        definitions.call_of(function) is some(inner)
          and substituted(inner.body, 0, inner.arguments) is :lambda(body)
          and substituted(body, 0, [argument]) == shape
          and size_of(shape) >= size_of(body)
          and function_count(body) >= found.missing
      } else {
        shape == found.body
      }
  }

  if definitions.call_of(call) is some(found)
      and call is :apply(function, argument)
      and definitions.call_of(function) is some(inner) {
    shapes.one_more_argument(found.body, 0, argument, inner.arguments)
    shapes.never_shrinks(substituted(found.body, 1, inner.arguments), 0, [argument])
  }
}

proof fn copies_count(body: Term, depth: Int, argument: Shape) {
  claim size_of(substituted(nameless(body), depth, [argument]))
    >= terms.bound_uses(body, depth) * size_of(argument) + function_count(nameless(body))
}
