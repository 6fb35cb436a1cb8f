import ./names
import ./orders { Order, next_place }
import ./parser { parse }
import ./samples

test "needless parentheses are dropped" {
  expect print(parse("((f x) (y)) + ((a * b))")) == "f x y + a * b"
  expect print(parse(`(\x y. (if (x) then (-1) else (y)))`)) == `\x. \y. if x then -1 else y`
}

test "the others are kept" {
  text = each(
    "a - (b - c)",
    "(a + b) * c",
    "f (g x) (-1)",
    "1 - (-1)",
    "(a < b) == c",
    `(\x. x) (\y. y)`,
    "(if a then b else c) + 1",
  )
  expect print(parse(text)) == text
}

test "a printed expression reads back the same" (seed: u64) {
  samples.for_each(seed, expression => { expect parse(print(expression)) == expression })
}

test "the mark is on the right one of two equal parts" {
  marked = print_marked(parse("(1 + 2) * (1 + 2)"), places.inside(:right, :here))
  expect marked == Marked { text: "(1 + 2) * (1 + 2)", start: 11, end: 16 }
}

test "replacing the marked text replaces just what's at the place" (seed: u64, order: Order) {
  definitions = samples.defined()
  samples.for_each(seed, expression => {
    term = names.resolve(expression)
    place = next_place(term, order, definitions) else return
    Marked { text, start, end } = print_marked(expression, place)
    expect text == print(expression)
    expect samples.term("{text[..start]}hole{text[end..]}")
      == places.put(term, place, :free("hole"))
  })
}
