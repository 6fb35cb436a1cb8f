import ./arithmetic { Operator }
import ./parser
import ./printer
import ./samples

fn texts(line: Str) -> List<Text> { split(line).map(each => copy each.text.trim_end()) }

fn any_arrow() -> Str { each("->", "→", "=>", "⇒", "=") }

test "a line is split at any arrows, with or without spaces" {
  gap = each("", " \t")
  expect texts(["1-2", any_arrow(), "-1", any_arrow(), "x'"].join(gap)) == ["1-2", "-1", "x'"]
  expect texts("(1 + 2 {any_arrow()} 3) * 3") == ["(1 + 2", "3) * 3"]
}

test "an arrow may start a line, or end it after an expression" {
  expect texts(" {any_arrow()} 1 {any_arrow()}{each("", " ", "# more")}") == ["1"]
}

test "an arrow alone, or two together, leave an empty stretch" {
  expect texts(" {any_arrow()} ") == [""]
  expect texts("{any_arrow()} {any_arrow()}") == [""]
  expect texts("1 {any_arrow()} {any_arrow()}") == ["1", ""]
  expect texts(each("1 -> = 2", "1 ==> 2", "1=>=2", "1→⇒2")) == ["1", "", "2"]
  expect texts("== 2") == ["", "2"]
}

test "a comment runs to the end of its line" {
  expect texts(each("", " \t", " # 1 = 2")) == []
  expect texts("1 = 2 # = 3 -> 4") == ["1", "2 # = 3 -> 4"]
}

test "no operator has an arrow in it" {
  sign = each(Operator.all.map(operator => copy operator.symbol) + ["/="])
  expect texts("1{sign}-2{any_arrow()}a {sign} b") == ["1{sign}-2", "a {sign} b"]
}

test "only the -> that ends a function's parameters is part of the function" {
  function = each(`\x -> x`, "λx y'->x", `\x. x`, `\x -> \y -> y`, `\x. λy -> y`, `(\x->x) y`)
  expect texts("{function} -> {function}->z") == [function, function, "z"]
  expect texts("λx {each("→", "=>", "⇒", "=")} x") == ["λx", "x"]
}

test "a stretch starts at its first word, or at the arrow that's there instead" {
  expect split(" λx.x →  = 2").map(each => each.start) == [1, 12, 14]
}

test "no drawn expression is split, however its functions are spelled" (seed: u64) {
  samples.for_each(seed, drawn => {
    printed = printer.print(drawn)
    for text in [copy printed, printed.replace(".", " ->"), printed.replace(". ", "->")] {
      expect parser.parse(text) == drawn
      expect texts("{text}={text} -> {text}") == [text, text, text]
    }
  })
}

test "no short text that reads as one expression is split" {
  signs = ["", "x", "1", " ", "-", ">", "<", "=", "!", "/", "λx", "."]
  first = each(signs)
  for second in signs {
    for third in signs {
      for fourth in signs {
        text = "x {first}{second}{third}{fourth}1"
        _ = parser.parse(text) catch _ { continue }
        expect texts(text) == [text]
      }
    }
  }
}
