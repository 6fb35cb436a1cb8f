// Reads tokens as an expression.
import scan
import ./grammar
import ./syntax { Syntax, has_good_names, loosest, max_parts, operator_level }
import ./tokens { Symbol, Token, Tokens, has_only_good_names }

// An expression, and the index of the token after it.
data Parsed { expression: Syntax, end: Size }

spec fn agrees(parsed: Parsed, items: [Token], reading: grammar.Reading?) -> Bool {
  parsed.end <= items.size
    and reading is some(found)
    and found.expression == parsed.expression
    and found.rest == items[parsed.end..]
    and if has_only_good_names(items) { has_good_names(parsed.expression) }
}

data Unexpected { at: Size, wanted: Text }

pub const too_large: Text = "this expression has more than {max_parts.with_commas()} parts"

pub fn parse(text: Str) -> Syntax {
  source = tokens.split(text)
  parse_range(source, 0, source.items.size)
}

// Reads the tokens from `start` up to `end` as one expression.
pub fn parse_range(source: Tokens, start: Size, end: Size) -> Syntax fails scan.ParseError {
  claim if succeeds { has_good_names(result) }

  items = source.items[start..end]
  if is_too_large(items) { fail source.error_at(start, too_large) }

  parse_tokens(items) catch e {
    if e.at < items.size or end == 0 { fail source.error_at(start + e.at, "expected {e.wanted}") }
    fail source.error_at(end - 1, "expected {e.wanted} after this")
  }
}

// This is asked before parsing, to limit how deep the parser goes.
fn is_too_large(items: [Token]) -> Bool {
  claim result == not is_short_enough(items)

  items.count(token => token is :constant(_) | :name(_) | :symbol(:if_word)) > max_parts
    or items.count(token => token is :symbol(:open)) > max_parts
}

pub spec fn is_short_enough(items: [Token]) -> Bool {
  word_count(items) <= max_parts and open_count(items) <= max_parts
}

pub spec fn word_count(items: [Token]) -> Int {
  items.count(token => token is :constant(_) | :name(_) | :symbol(:if_word))
}

pub spec fn open_count(items: [Token]) -> Int { items.count(token => token is :symbol(:open)) }

pub fn parse_tokens(items: [Token]) -> Syntax {
  claim if succeeds { grammar.whole(items) == result } else { grammar.whole(items) is none }

  parsed = parse_expression(items, 0, loosest)
  if parsed.end < items.size {
    fail Unexpected { at: parsed.end, wanted: "the end of the expression" }
  }

  parsed.expression
}

// Stops at the first operator that's looser than `level`.
fn parse_expression(items: [Token], start: Size, level: Int) -> Parsed {
  require start <= items.size
  spec reading = grammar.expression(items[start..], level)
  claim if succeeds { agrees(result, items, reading) } else { reading is none }

  var left = parse_operand(items, start)
  while items.get(left.end) is some(next) {
    invariant reading == grammar.extended(left.expression, items[left.end..], level)
    invariant if has_only_good_names(items) { has_good_names(left.expression) }

    if starts_operand(next) {
      argument = parse_operand(items, left.end)
      left = Parsed { expression: :apply(left.expression, argument.expression), end: argument.end }
    } else if next is :operator(operator) and operator_level(operator) >= level {
      right = parse_expression(items, left.end + 1, operator_level(operator) + 1)
      left = Parsed {
        expression: :operation(operator, left.expression, right.expression),
        end: right.end,
      }
    } else {
      break
    }
  }

  left
}

fn starts_operand(token: Token) -> Bool {
  token is :constant(_) | :name(_) | :symbol(:open | :lambda | :if_word)
}

// A function or a conditional reaches as far to the right as it can.
fn parse_operand(items: [Token], at: Size) -> Parsed {
  require at <= items.size
  spec reading = grammar.operand(items[at..])
  claim if succeeds { agrees(result, items, reading) } else { reading is none }

  match items.get(at) {
    some(:constant(constant)) => Parsed { expression: :constant(constant), end: at + 1 }
    some(:name(name)) => Parsed { expression: :name(name), end: at + 1 }
    some(:symbol(:lambda)) => parse_lambda(items, at + 1)
    some(:symbol(:if_word)) => parse_conditional(items, at + 1)
    some(:symbol(:open)) => {
      inner = parse_expression(items, at + 1, loosest)
      Parsed { end: skip(items, inner.end, :close), expression: inner.expression }
    }
    else => fail Unexpected { at, wanted: "an expression" }
  }
}

// Reads what follows the backslash. `\x y. e` is short for `\x. \y. e`.
fn parse_lambda(items: [Token], at: Size) -> Parsed {
  require at <= items.size
  spec reading = grammar.lambda(items[at..])
  claim if succeeds { agrees(result, items, reading) } else { reading is none }

  some(:name(parameter)) = items.get(at) else fail Unexpected { at, wanted: "a parameter's name" }
  body = if items.get(at + 1) is some(:name(_)) {
    parse_lambda(items, at + 1)
  } else {
    parse_expression(items, skip(items, at + 1, :dot), loosest)
  }

  Parsed { expression: :lambda(parameter, body.expression), end: body.end }
}

// Reads what follows the `if`.
fn parse_conditional(items: [Token], at: Size) -> Parsed {
  require at <= items.size
  spec reading = grammar.conditional(items[at..])
  claim if succeeds { agrees(result, items, reading) } else { reading is none }

  condition = parse_expression(items, at, loosest)
  if_true = parse_expression(items, skip(items, condition.end, :then_word), loosest)
  if_false = parse_expression(items, skip(items, if_true.end, :else_word), loosest)
  Parsed {
    expression: :conditional(condition.expression, if_true.expression, if_false.expression),
    end: if_false.end,
  }
}

fn skip(items: [Token], at: Size, symbol: Symbol) -> Size {
  if items.get(at) is some(:symbol(found)) and found == symbol { return at + 1 }
  fail Unexpected { at, wanted: "`{symbol.spelling}`" }
}
