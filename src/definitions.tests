import ./samples { problem_in, term }

fn problem(text: Str) -> Text { problem_in(() => Definitions.parse(text)) }

test "definitions may have comments and indented lines" {
  definitions = Definitions.parse("# two\r\nmax a b =\r\n  if a < b\n\n\tthen b else a\none = 1")
  expect definitions.term_for("max") == term(`\a b. if a < b then b else a`)
  expect definitions.term_for("one") == term("1")
  expect definitions.term_for("a") is none
}

test "a call needs an argument for each parameter on the left of the =" {
  definitions = Definitions.parse("first a b = a\nid = \\x. x")
  calls = ["first", "first 1", "first 1 2", "first 1 2 3", "id", "id 1", "other"]
  expect calls.map(call => definitions.missing_arguments(term(call)))
    == [2, 1, 0, none, 0, none, none]
}

test "an error says where it is" {
  expect problem("") == "no problem"
  expect problem("f x = x\nf 3") == "2:1: expected a definition, such as `square x = x * x`"
  expect problem("f = 1\nf = 2") == "2:1: `f` is already defined"
  expect problem("f 0 = 1") == "1:3: expected a parameter's name"
  expect problem("f x x = 1") == "1:5: `x` is already a parameter"
  expect problem("f x =\ng = 1") == "1:5: expected an expression after this"
  expect problem("f" + " x".repeat(max_parts) + " = 1") == "1:1: `f` has too many parameters"
}

test "a term's own unknowns come first, then those of the definitions that it leads to" {
  definitions = Definitions.parse("""
    spare = other
    even n = if true then odd n else typo y
    odd spare = even (lost spare typo)
    """)
  expect definitions.reachable_unknowns(term(`even z (\spare. spare) y z`))
    == ["z", "y", "typo", "lost"]
}
