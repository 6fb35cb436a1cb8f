fn respaced(text: Str) -> Text { join(split(text).items) }

test "spacing, comments and other spellings make no difference" {
  expect respaced("( λx'->x'*2 )  007 # a comment") == `(\x'. x' * 2) 7`
  expect respaced("if a/=b then True else iffy") == "if a != b then true else iffy"
}

test "a comment runs to the end of its line, and blanks may surround it" {
  expect respaced("# a\r b\n#\n \t\u{c}\r\nf # c # d\n\n  # λ\nx#e") == "f x"
  expect split(each("a\u{b}b", "a\u{a0}b")) fails scan.ParseError { column: 2, .. }
}

test "words keep their spelling, and lose the blanks and comments between them" {
  expect split(" λx y->(007\t/=\u{c}-1) # a\n True#b").words()
    == ["λ", "x", "y", "->", "(", "007", "/=", "-1", ")", "True"]
}

test "a minus is a sign only where it can't subtract" {
  expect respaced("n -1") == "n - 1"
  expect respaced("(n)-1") == "(n) - 1"
  expect respaced("-1--2*-3") == "-1 - -2 * -3"
}

test "each operator and symbol reads back" {
  operator = each(Operator.all)
  symbol = each(Symbol.all)
  tokens: List<Token> = [:operator(operator), :symbol(symbol), :operator(operator)]
  expect split(join(tokens)).items == tokens
}

test "what isn't a token is refused, with its position" {
  expect split("λx. x ^ 2") fails scan.ParseError { column: 7, .. }
  expect split("1 + 2x") fails scan.ParseError {
    column: 5,
    message: "a name can't start with a digit",
    ..,
  }

  expect split("1.5") fails scan.ParseError { column: 1, message: "a number has to be whole", .. }
}
