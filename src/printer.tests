import ./parser { parse }
import ./samples

test "needless parentheses are dropped" {
  expect print(parse("((f x) (y)) + ((a * b))")) == "f x y + a * b"
  expect print(parse(`(\x y. (if (x) then (-1) else (y)))`)) == `\x. \y. if x then -1 else y`
}

test "the others are kept" {
  text = each(
    "a - (b - c)",
    "(a + b) * c",
    "f (g x) (-1)",
    "1 - (-1)",
    "(a < b) == c",
    `(\x. x) (\y. y)`,
    "(if a then b else c) + 1",
  )
  expect print(parse(text)) == text
}

test "a printed expression reads back the same" (seed: u64) {
  samples.for_each(seed, expression => { expect parse(print(expression)) == expression })
}
