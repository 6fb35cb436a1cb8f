// The grammar that the parser is proved to follow. Nothing here runs.
import ./syntax { Syntax, loosest, operator_level }
import ./tokens { Symbol, Token }

pub spec data Reading { expression: Syntax, rest: List<Token> }

pub spec fn whole(items: [Token]) -> Syntax? {
  reading = try expression(items, loosest)
  if reading.rest.size == 0 { reading.expression } else { none }
}

pub spec fn expression(items: [Token], level: Int) -> Reading? {
  decreases (items.size, 1)
  claim if result is some(reading) { reading.rest.size < items.size }

  first = try operand(items)
  extended(first.expression, first.rest, level)
}

pub spec fn begins_operand(token: Token) -> Bool {
  token is :constant(_) | :name(_) | :symbol(:open | :lambda | :if_word)
}

// Adds to `left` the arguments that follow it, and the operators of at least `level`.
pub spec fn extended(left: Syntax, items: [Token], level: Int) -> Reading? {
  decreases (items.size, 1)
  claim if result is some(reading) { reading.rest.size <= items.size }

  if items.size > 0 and begins_operand(items[0]) {
    argument = try operand(items)
    return extended(:apply(left, argument.expression), argument.rest, level)
  }

  if items.size > 0 and items[0] is :operator(operator) and operator_level(operator) >= level {
    right = try expression(items[1..], operator_level(operator) + 1)
    return extended(:operation(operator, left, right.expression), right.rest, level)
  }

  Reading { expression: left, rest: items }
}

pub spec fn operand(items: [Token]) -> Reading? {
  decreases (items.size, 0)
  claim if result is some(reading) { reading.rest.size < items.size }

  if items.size == 0 { return none }
  rest = items[1..]
  match items[0] {
    :constant(constant) => Reading { expression: :constant(constant), rest }
    :name(name) => Reading { expression: :name(name), rest }
    :symbol(:lambda) => lambda(rest)
    :symbol(:if_word) => conditional(rest)
    :symbol(:open) => closed_by(rest, :close)
    else => none
  }
}

pub spec fn lambda(items: [Token]) -> Reading? {
  decreases (items.size, 0)
  claim if result is some(reading) { reading.rest.size < items.size }

  if items.size < 2 { return none }
  :name(parameter) = items[0] else return none
  body = try match items[1] {
    :name(_) => lambda(items[1..])
    :symbol(:dot) => expression(items[2..], loosest)
    else => none
  }

  Reading { expression: :lambda(parameter, body.expression), rest: body.rest }
}

pub spec fn conditional(items: [Token]) -> Reading? {
  decreases (items.size, 3)
  claim if result is some(reading) { reading.rest.size < items.size }

  condition = try closed_by(items, :then_word)
  if_true = try closed_by(condition.rest, :else_word)
  if_false = try expression(if_true.rest, loosest)
  Reading {
    expression: :conditional(condition.expression, if_true.expression, if_false.expression),
    rest: if_false.rest,
  }
}

// An expression, and then `symbol`.
pub spec fn closed_by(items: [Token], symbol: Symbol) -> Reading? {
  decreases (items.size, 2)
  claim if result is some(reading) { reading.rest.size < items.size }

  inner = try expression(items, loosest)
  if inner.rest.size == 0 or inner.rest[0] != :symbol(symbol) { return none }
  Reading { expression: inner.expression, rest: inner.rest[1..] }
}
