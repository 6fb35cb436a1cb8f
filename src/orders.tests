import ./samples { defined, show, term }

// The next line by value, by name and in normal order.
fn next_lines(text: Str) -> List<Text> {
  Order.all.map(order => {
    place = next_place(term(text), order, defined()) else return "done"
    show(rewrite_at(term(text), place, defined()))
  })
}

test "only by value evaluates arguments before the call, from the left" {
  expect next_lines("square (1 + 2)") == ["square 3", "(1 + 2) * (1 + 2)", "(1 + 2) * (1 + 2)"]
  expect next_lines("first two two") == ["first (1 + 1) two", "two", "two"]
}

test "only normal order goes inside a function or a branch" {
  expect next_lines(`\x. 1 + 2`) == ["done", "done", `\x. 3`]
  expect next_lines("first 1") == ["done", "done", `\b. 1`]
  expect next_lines("if y then two else two") == ["done", "done", "if y then 1 + 1 else two"]
}

test "by name never touches an argument" {
  expect next_lines("y two") == ["y (1 + 1)", "done", "y (1 + 1)"]
  expect next_lines("first two") == ["first (1 + 1)", "done", `\b. two`]
}

test "every order evaluates operands and conditions" {
  expect next_lines("two + two").all(line => line == "1 + 1 + two")
  expect next_lines("y + two").all(line => line == "y + (1 + 1)")
  expect next_lines("if 1 < 2 then two else 0").all(line => line == "if true then two else 0")
}

test "a parameter doesn't capture a name that a definition brings in" {
  definitions = Definitions.parse("one = 1\nalias = one")
  start = term(`\one. alias + one`)
  place = next_place(start, :normal, definitions) else panic("alias is defined")
  expect show(rewrite_at(start, place, definitions)) == `\one1. one + one1`
}

test "the outlook is that of the order's next step, even if its result is too large" {
  expect outlook(term("first 1 (1 / 0)"), :value, defined()) == :fails_with(:division_by_zero)
  expect outlook(term("first 1 (1 / 0)"), :name, defined()) == :goes_on
  expect outlook(term(`\x. 1 / 0`), :name, defined()) == :finished
  expect outlook(term(`(\x. x x x) (` + " y".repeat(2000) + ")"), :name, defined()) == :goes_on
}
