import ./samples { defined, term }

fn compared(text: Str) -> List<Text> {
  compare(term(text), defined(), 100).lines().map(line => copy line)
}

test "an order that doesn't finish can't win" {
  expect compared("first two (1 / 0)") == [
    "order   steps  result",
    "value       2  # failed, as a number can't be divided by zero",
    "name        3  2",
    "normal      3  2",
    "",
    "Fewest steps to finish: name, normal.",
  ]
  expect compared("loop").last() == "No order finished."
}

test "different results are pointed out" {
  expect compared(`(\a b. a + 1) two`) == [
    "order   steps  result",
    `value       3  \b. 2 + 1`,
    `name        1  \b. two + 1`,
    `normal      4  \b. 3`,
    "",
    "Fewest steps to finish: name. The results differ, because the orders stop at different points.",
  ]
}

test "a name with no definition is pointed out once" {
  expect compared("sqare two").filter(line => line.starts_with("#")) == ["# Not defined: sqare."]
}
