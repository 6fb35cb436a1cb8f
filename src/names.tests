import ./parser { parse }
import ./printer { print }
import ./samples

fn are_same(a: Str, b: Str) -> Bool { resolve(parse(a)).is_same_as(resolve(parse(b))) }

test "bound names make no difference" {
  expect are_same(`\x. x + z`, `\y. y + z`)
  expect are_same(`\x y. x y`, `\y x. y x`)
  expect are_same(`\x x. x`, `\a b. b`)
}

test "free names do, and so does which function binds a name" {
  expect not are_same(`\x. y`, `\x. z`)
  expect not are_same(`\x. y`, `\y. y`)
  expect not are_same(`\x x. x`, `\a b. a`)
  expect not are_same("a + b", "a - b")
}

test "names that capture nothing are kept" (seed: u64) {
  samples.for_each(seed, written => { expect to_syntax(resolve(written)) == written })
}

test "a parameter is renamed if it would hide a free variable or an outer parameter" {
  body = terms.apply(terms.apply(:free("x"), :free("x1")), :bound(0))
  expect print(to_syntax(terms.lambda("x", body))) == `\x2. x x1 x2`

  inner = terms.lambda("x", terms.apply(:bound(1), :bound(0)))
  expect print(to_syntax(terms.lambda("x", inner))) == `\x. \x1. x x1`
}
