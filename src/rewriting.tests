import ./samples { defined, show, term }

fn rewritten(text: Str) -> Text {
  rule = rule_for(term(text), defined()) else return "no rule"
  "{rule.name}: {show(rewrite(term(text), defined()))}"
}

test "each rule" {
  expect rewritten(`(\x. x * x) 3`) == "substitute: 3 * 3"
  expect rewritten("two") == "call: 1 + 1"
  expect rewritten("twice square") == `unfold: \x. square (square x)`
  expect rewritten("1 - 3") == "calculate: -2"
  expect rewritten("if true then a else b") == "choose: a"
  expect rewritten("if false then a else b") == "choose: b"
}

test "a call's arguments aren't substituted into each other" {
  expect rewritten("first b 2") == "call: b"
  expect rewritten("twice x f") == "call: x (x f)"
  expect rewritten("first b") == `unfold: \b1. b`
}

test "a term has no rule until its parts are ready" {
  text = each("y", "y 1", "y + 1", "two + 1", "first 1 2 3", "if 1 < 2 then a else b", `\x. 1 + 1`)
  expect rewritten(text) == "no rule"
}

test "each fault" {
  expect rewritten(each("1 / 0", "1 % 0")) fails Fault.division_by_zero
  expect rewritten(each("true + 1", "1 < square", `(\x. x) / 0`)) fails Fault.wrong_operands
  expect rewritten("true == 1") fails Fault.incomparable
  expect rewritten("3 4") fails Fault.not_a_function
  expect rewritten("if 0 then a else b") fails Fault.not_a_condition
}

test "a huge result is refused before it's built" {
  expect rewritten("(\\x y.{" x".repeat(2000)}) ({" a".repeat(2000)})") fails TooLarge {}
}
