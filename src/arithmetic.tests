fn number(value: Int) -> Constant { :number(Integer.from_int(value)) }

test "each operator agrees with machine arithmetic on small numbers" {
  a = each(-3..=3)
  b = each(-3..=3)
  operator = each(Operator.all)
  expected: Constant? = match operator {
    :add => number(a + b)
    :subtract => number(a - b)
    :multiply => number(a * b)
    :divide => if b == 0 { none } else { number(a.floor_div(b)) }
    :remainder => if b == 0 { none } else { number(a.floor_mod(b)) }
    :equal => :truth(a == b)
    :unequal => :truth(a != b)
    :less => :truth(a < b)
    :at_most => :truth(a <= b)
    :greater => :truth(a > b)
    :at_least => :truth(a >= b)
  }

  expect calculate(operator, number(a), number(b)) == expected
}

test "numbers don't overflow" {
  product = calculate(:multiply, number(1 << 62), number(1 << 62))
  expect product is :number(n) and n.decimal() == "21267647932558653966460912964485513216"
}

test "truth values can only be compared for equality, with each other" {
  expect calculate(:equal, :truth(true), :truth(false)) == :truth(false)
  expect calculate(:unequal, :truth(true), :truth(false)) == :truth(true)
  expect calculate(:less, :truth(false), :truth(true)) is none
  expect calculate(each(Operator.all), :truth(true), number(1)) is none
}
