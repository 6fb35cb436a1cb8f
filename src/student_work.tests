import ./samples
import ./syntax { max_parts }

fn is_copy(before: Str, line: Str) -> Bool { read_work("{before}\n{line}").lines[1].is_copy }

test "a copy has the same words, whatever its spacing, arrow and comments" {
  line = `(\x yz. f 7 -1 != true)`
  expect is_copy(line, each(line, `→ ( \ x  yz .f 7 - 1!=true )# again`, "\n# again\n={line}"))
  expect is_copy("-> {line} # once", line)

  // Each of these is still the same expression.
  (from, to) = each(
    ("x yz", "xy z"),
    ("x yz", `x. \yz`),
    ("f 7", "(f 7)"),
    (`\`, "λ"),
    (".", " ->"),
    ("7", "007"),
    ("!=", "/="),
    ("true", "True"),
  )
  expect samples.term(line.replace(from, to)).is_same_as(samples.term(line))
  expect not is_copy(line, line.replace(from, to))
}

fn problem(text: Str) -> Text {
  samples.problem_in(() => if read_work(text).error is some(error) { fail error })
}

test "columns count from the start of a shared line" {
  expect problem("1\n λx.x → 2 ⇒ 3 * -> 4") == "2:15: expected an expression after this"
  expect problem("1 →  = 2") == "1:6: expected an expression"
  expect problem("1 =\n -> \n2") == "2:4: expected an expression"
  expect problem("1 =\n -> # so \n2") == "2:9: expected an expression"
}

test "the expressions before an unreadable one on its line still count" {
  work = read_work("1 + 1 =\n2 = (2) = {each("?", "= 2", "(2 = 2)")} = 2\n2")
  expect work.lines.map(line => line.number) == [1, 2, 2] and work.error?.line == 2
}

test "the limit on size is for each expression, and not for its line" {
  largest = `\x. `.repeat(max_parts - 1) + "x"
  expect problem("{largest} = {largest}") == "no problem"
  expect problem("1 = λy. {largest}") == "1:5: this expression has more than 10,000 parts"
}
