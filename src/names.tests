import ./parser { parse }

fn are_same(a: Str, b: Str) -> Bool { resolve(parse(a)).is_same_as(resolve(parse(b))) }

test "bound names make no difference" {
  expect are_same(`\x. x + z`, `\y. y + z`)
  expect are_same(`\x y. x y`, `\y x. y x`)
  expect are_same(`\x x. x`, `\a b. b`)
}

test "free names do, and so does which function binds a name" {
  expect not are_same(`\x. y`, `\x. z`)
  expect not are_same(`\x. y`, `\y. y`)
  expect not are_same(`\x x. x`, `\a b. a`)
  expect not are_same("a + b", "a - b")
}
