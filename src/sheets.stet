// Exercise sheets, with lines such as `[2] value 6 brief: fact 2`.
import scan
import ./definitions { Definitions }
import ./expressions
import ./lengths { length_of }
import ./methods { Method, max_length }
import ./orders { Order }
import ./syntax { max_parts }
import ./terms { Term }
import ./tokens { before_comment, skip_to_token }

pub type Points = Int where 1 <= it <= 100

pub type Exercise {
  pub readonly line_number: Int,
  pub readonly method: Method,
  pub readonly points: Points,
  pub readonly start: Term,
  pub readonly start_text: Text,  // the sheet's words, to tell a plain copy by
  pub readonly length: Size,
}
  claim @start.is_printable()

// The exercises by their labels, in the sheet's order.
pub data Sheet { exercises: Map<Text, Exercise> = Map() }

const word_bytes = ascii_set_where(c => c is 'a'..='z' | 'A'..='Z' | '0'..='9')

// Fails at the first faulty line.
pub fn Sheet.parse(text: Str, definitions: Definitions) -> Sheet {
  var sheet = Sheet {}
  for index, line in text.lines() {
    var input = scan.new(line)
    if not skip_to_token(edit input) { continue }
    sheet.add(edit input, index + 1, definitions) catch e {
      fail scan.ParseError { ..e, line: index + 1 }
    }
  }

  if sheet.exercises.is_empty() { fail scan.new("").error("the sheet has no exercise") }
  sheet
}

fn Sheet.add(edit self, edit input: scan.Scanner, line_number: Int, definitions: Definitions) {
  label_at = input.offset()
  label = read_label(edit input)
    else fail input.error_at(label_at, "expected a label of letters and digits, such as `[1a]`")
  if @exercises.has(label) {
    fail input.error_at(label_at, "`[{label}]` is already an exercise")
  }

  (order_at, order_name) = read_word(edit input)
  order = Order.from_name(order_name)
    else fail input.error_at(order_at, "expected `value`, `name` or `normal`")
  (points_at, digits) = read_word(edit input)
  points = points_in(digits) else fail input.error_at(points_at, "expected 1 to 100 points")
  _ = skip_to_token(edit input)
  method = Method { order, is_brief: input.eat_keyword("brief", word_bytes) }
  if not (skip_to_token(edit input) and input.eat(":")) { fail input.error("expected `:`") }

  start = expressions.parse(input.rest) catch e {
    fail input.error_at(input.offset() + e.offset, e.message)
  }

  _ = skip_to_token(edit input)
  length = length_of(start, order, definitions, max_length) catch e {
    fail input.error(match e {
      :too_long => "this exercise is longer than {max_length.with_commas()} steps"
      :too_large => "this exercise grows to more than {max_parts.with_commas()} parts"
    })
  }

  start_text = before_comment(input.rest)
  @exercises[label] = Exercise { line_number, method, points, start, start_text, length }
}

fn read_label(edit input: scan.Scanner) -> Text? {
  if not input.eat("[") { return none }
  label = input.eat_while(word_bytes)
  if not label.is_empty() and input.eat("]") { label } else { none }
}

// The next word, which may be empty, and where it starts.
fn read_word(edit input: scan.Scanner) -> (Size, Text) {
  _ = skip_to_token(edit input)
  word = input.eat_while(word_bytes)
  (input.offset() - word.size, word)
}

fn points_in(digits: Str) -> Points? { Points.of(try digits.parse_digits(10)) }
