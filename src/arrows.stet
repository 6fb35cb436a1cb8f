// Finds the arrows in a student's work.
import scan
import ./tokens { blanks, skip_to_token, spellings_where }

// What should be one expression, and the offset in its line at which it starts.
pub data Stretch { start: Size, text: Str }

// An arrow may start the line, or end it after an expression. Anywhere else, an expression that's
// left out gives an empty stretch, which can't be read.
pub fn split(line: Str) -> List<Stretch> {
  var input = scan.new(line.trim_end()), stretches = List<Stretch>()
  if not skip_to_token(edit input) { return stretches }
  if eat_arrow(edit input) { _ = skip_to_token(edit input) }
  loop {
    start = input.offset()
    skip_expression(edit input)
    stretches.push(Stretch { start, text: input.text_since(start) })
    if not eat_arrow(edit input) or not skip_to_token(edit input) { return stretches }
  }
}

// What follows the arrow that starts the line, or none if the line doesn't start with one.
pub fn after_arrow(line: Str) -> Str? {
  var input = scan.new(line)
  if skip_to_token(edit input) and eat_arrow(edit input) { input.rest } else { none }
}

// Whether the line has nothing but arrows, blanks and a comment.
pub fn has_only_arrows(line: Str) -> Bool {
  var input = scan.new(line)
  while skip_to_token(edit input) {
    if not eat_arrow(edit input) { return false }
  }

  true
}

// `=>` comes before the `=` that it starts with.
const arrows: List<Text> = ["->", "→", "=>", "⇒", "="]

fn eat_arrow(edit input: scan.Scanner) -> Bool { eat_any(edit input, arrows) }

fn eat_any(edit input: scan.Scanner, signs: [Text]) -> Bool {
  for sign in signs {
    if input.eat(sign) { return true }
  }

  false
}

const lambdas = spellings_where(token => token is :symbol(:lambda))
const dots = spellings_where(token => token is :symbol(:dot))

// The operators that have an arrow in them, such as `<=`.
const lookalikes = spellings_where(token => token is :operator(_))
  .filter(sign => arrows.any(arrow => sign.contains(arrow)))

// Most of an expression is made of these, which need no closer look.
const ordinary = ascii_set_where(c => blanks.has(c) or c.is_letter() or c is '0'..='9' | '(' | ')')

// Stops at the next arrow, or else at the end of the line. The `=` in a comparison isn't an arrow,
// and nor is the `->` that ends a function's parameters. This can't use `tokens.split`, which
// refuses the whole line for one bad character, when the expressions before that one still count.
fn skip_expression(edit input: scan.Scanner) {
  var is_in_parameters = false
  loop {
    input.skip_while(ordinary)
    if not skip_to_token(edit input) { return }
    if eat_any(edit input, lambdas) {
      is_in_parameters = true
    } else if is_in_parameters and eat_any(edit input, dots) {
      is_in_parameters = false
    } else if not eat_lookalike(edit input) {
      if arrows.any(arrow => input.rest.starts_with(arrow)) { return }
      _ = input.next()
    }
  }
}

// No expression has `==>` in it, so that's two arrows.
fn eat_lookalike(edit input: scan.Scanner) -> Bool {
  not input.rest.starts_with("==>") and eat_any(edit input, lookalikes)
}
