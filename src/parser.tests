import ./samples { problem_in }

fn problem(text: Str) -> Text { problem_in(() => parse(text)) }

test "each kind of expression" {
  expect parse(`\x. f x`) == :lambda("x", :apply(:name("f"), :name("x")))
  expect parse("if true then a - b else c") == :conditional(
    :constant(:truth(true)),
    :operation(:subtract, :name("a"), :name("b")),
    :name("c"),
  )
}

test "calls bind tightest, then products, sums and comparisons, all from the left" {
  expect parse("f x y") == parse("(f x) y")
  expect parse("a - b + c") == parse("(a - b) + c")
  expect parse("a / b * c % d") == parse("((a / b) * c) % d")
  expect parse("a + f x * g y <= b - c") == parse("(a + ((f x) * (g y))) <= (b - c)")
  expect parse("a - (b - c)") != parse("a - b - c")
}

test "a function or a conditional reaches as far as it can" {
  expect parse(`\x y. x y + 1`) == parse(`\x. (\y. ((x y) + 1))`)
  expect parse(`f \x. x y`) == parse(`f (\x. (x y))`)
  expect parse("2 * if a then b else c + 1") == parse("2 * (if a then b else (c + 1))")
}

test "an error says where, and what was expected" {
  expect problem("") == "1:1: expected an expression"
  expect problem("1 + * 2") == "1:5: expected an expression"
  expect problem("(1 + 2  # unclosed") == "1:6: expected `)` after this"
  expect problem("1 + 2)") == "1:6: expected the end of the expression"
  expect problem(`\if. 1`) == "1:2: expected a parameter's name"
  expect problem(`\x (x)`) == "1:4: expected `.`"
  expect problem("if a else b") == "1:6: expected `then`"
  expect problem("if a then b") == "1:11: expected `else` after this"
}

test "the deepest nesting fits on the stack, and deeper is refused" {
  opening = each("(", `\x. `, `(\x. `, "(if ", "f (", "1 + (")
  expect problem(opening.repeat(max_parts)).ends_with("expected an expression after this")
  expect problem(opening.repeat(max_parts + 1)) == "1:1: this expression has more than 10,000 parts"
}

test "no list of tokens crashes the parser" (items: List<Token>) {
  _ = parse_tokens(items) catch e { expect e.at <= items.size }
}
