// Writes an expression with the parentheses that it needs.
import ./arithmetic { Operator }
import ./syntax { Level, Syntax, application_level, atom_level, loosest, operator_level }
import ./tokens { Token }

pub fn print(expression: Syntax) -> Text { tokens.join(to_tokens(expression)) }

pub fn to_tokens(expression: Syntax) -> List<Token> {
  claim result == spelled(expression, loosest)

  var out = List<Token>()
  write(edit out, expression, loosest)
  out
}

pub fn level_of(expression: Syntax) -> Level {
  match expression {
    :constant(:number(number)) if number.negative => loosest  // `f -1` would be a subtraction.
    :constant(_) | :name(_) => atom_level
    :lambda(_, _) | :conditional(_, _, _) => loosest
    :apply(_, _) => application_level
    :operation(operator, _, _) => operator_level(operator)
  }
}

// `(a < b) == c` would read back without its parentheses, but a person would take it for a chain.
pub fn left_level(operator: Operator) -> Level {
  max(operator_level(operator), operator_level(:add))
}

// The expression is put in parentheses if it's looser than `level`.
fn write(edit out: List<Token>, expression: Syntax, level: Int) {
  claim out == old out + spelled(expression, level)

  needs_parentheses = level_of(expression) < level
  if needs_parentheses { out.push(:symbol(:open)) }

  match expression {
    :constant(constant) => out.push(:constant(constant))
    :name(name) => out.push(:name(name))
    :lambda(parameter, body) => {
      out.append([:symbol(:lambda), :name(parameter), :symbol(:dot)])
      write(edit out, body, loosest)
    }
    :apply(function, argument) => {
      write(edit out, function, application_level)
      write(edit out, argument, atom_level)
    }
    :operation(operator, left, right) => {
      write(edit out, left, left_level(operator))
      out.push(:operator(operator))
      write(edit out, right, operator_level(operator) + 1)
    }
    :conditional(condition, if_true, if_false) => {
      out.push(:symbol(:if_word))
      write(edit out, condition, loosest)
      out.push(:symbol(:then_word))
      write(edit out, if_true, loosest)
      out.push(:symbol(:else_word))
      write(edit out, if_false, loosest)
    }
  }

  if needs_parentheses { out.push(:symbol(:close)) }
}

// The tokens of an expression, in a position that needs `level`.
pub spec fn spelled(expression: Syntax, level: Int) -> [Token] {
  bare: [Token] = match expression {
    :constant(constant) => [:constant(constant)]
    :name(name) => [:name(name)]
    :lambda(parameter, body) =>
      [Token.symbol(:lambda), :name(parameter), :symbol(:dot)] + spelled(body, loosest)
    :apply(function, argument) =>
      spelled(function, application_level) + spelled(argument, atom_level)
    :operation(operator, left, right) => spelled(left, left_level(operator))
      + [:operator(operator)]
      + spelled(right, operator_level(operator) + 1)
    :conditional(condition, if_true, if_false) => [Token.symbol(:if_word)]
      + spelled(condition, loosest)
      + [:symbol(:then_word)]
      + spelled(if_true, loosest)
      + [:symbol(:else_word)]
      + spelled(if_false, loosest)
  }

  if level_of(expression) < level { [Token.symbol(:open)] + bare + [:symbol(:close)] } else { bare }
}
