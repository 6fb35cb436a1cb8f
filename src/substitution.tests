import ./names
import ./parser
import ./printer

// Makes the call in `text`, which may be inside some functions.
fn called(text: Str) -> Text {
  printer.print(names.to_syntax(call(names.resolve(parser.parse(text)))))
}

fn call(term: Term) -> Term {
  match term {
    :lambda(name, body) => terms.lambda(name, call(body))
    :apply(:lambda(_, body), argument) => substitute(body, argument)
    else => panic("not a call")
  }
}

test "every use of the parameter is replaced, but not an inner one of the same name" {
  expect called(`(\x. x * x) (1 + 2)`) == "(1 + 2) * (1 + 2)"
  expect called(`(\x. if x then x else \x. x) a`) == `if a then a else \x. x`
}

test "a free variable stays free" {
  expect called(`(\x y. x y) y`) == `\y1. y y1`
  expect called(`(\x y. x y y1) y`) == `\y2. y y2 y1`
  expect called(`(\x y1. x y1) y1`) == `\y2. y1 y2`
}

test "an enclosing function's parameter stays that function's" {
  expect called(`\y. (\x y. x y) y`) == `\y. \y1. y y1`
  expect called(`\y z. (\x y. x y z) (\w. w y)`) == `\y. \z. \y1. (\w. w y) y1 z`
}

test "nothing is renamed without need" {
  expect called(`(\x y y1. x y y1) y`) == `\y2. \y1. y y2 y1`
  expect called(`(\x y. y) y`) == `\y. y`
  expect called(`(\x y. x) (\y. y)`) == `\y. \y. y`
}
