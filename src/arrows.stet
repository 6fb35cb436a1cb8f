// Finds the arrows in a student's work.
import scan
import ./spacing { byte_order_mark }
import ./tokens { blanks, skip_to_token }

// What should be one expression, and the offset in its line at which it starts.
pub data Stretch { start: Size, text: Str }

// An arrow may start the line, or end it after an expression. Anywhere else, an expression that's
// left out gives an empty stretch, which can't be read.
pub fn split(line: Str) -> List<Stretch> {
  var input = scan.new(line.trim_end()), stretches = List<Stretch>()
  if not skip_to_token(edit input) { return stretches }
  if eat_arrow(edit input) { _ = skip_to_token(edit input) }
  loop {
    start = input.offset()
    skip_expression(edit input)
    stretches.push(Stretch { start, text: input.text_since(start) })
    if not eat_arrow(edit input) or not skip_to_token(edit input) { return stretches }
  }
}

// If an arrow comes before the work's first expression, writes `start` out before that arrow.
pub fn follow_on_from(start: Str, work: Str) -> Text {
  // Splitting the work into lines would drop a byte order mark too.
  var input = scan.new(work.trim_prefix(byte_order_mark))
  _ = skip_to_token(edit input)
  before = input.text_since(0)
  if not eat_arrow(edit input) { return work }
  rest = input.rest
  while skip_to_token(edit input) {
    // The spaces keep two arrows, as in `==`, from becoming a comparison.
    if not eat_arrow(edit input) { return "{before}{start} = {rest}" }
  }

  work
}

// `=>` comes before the `=` that it starts with.
const arrows: List<Text> = ["->", "→", "=>", "⇒", "="]

fn eat_arrow(edit input: scan.Scanner) -> Bool {
  arrow = arrows.first_where(each => input.rest.starts_with(each)) else return false
  input.eat(arrow)
}

// Most of an expression is made of these, which need no closer look.
const ordinary = ascii_set_where(c => blanks.has(c) or c.is_letter() or c is '0'..='9' | '(' | ')')

// Stops at the next arrow, or else at the end of the line. The `=` in a comparison isn't an arrow,
// and nor is the `->` that ends a function's parameters.
fn skip_expression(edit input: scan.Scanner) {
  var is_in_parameters = false
  loop {
    input.skip_while(ordinary)
    if not skip_to_token(edit input) { return }
    if input.eat(`\`) or input.eat("λ") {
      is_in_parameters = true
    } else if is_in_parameters and (input.eat(".") or input.eat("->")) {
      is_in_parameters = false
    } else if not eat_comparison(edit input) {
      if arrows.any(arrow => input.rest.starts_with(arrow)) { return }
      _ = input.next()
    }
  }
}

const comparisons: List<Text> = ["==", "!=", "/=", "<=", ">="]

// No expression has `==>` in it, so that's two arrows.
fn eat_comparison(edit input: scan.Scanner) -> Bool {
  sign = comparisons.first_where(each => input.rest.starts_with(each)) else return false
  not input.rest.starts_with("==>") and input.eat(sign)
}
