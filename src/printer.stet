// Writes an expression with the parentheses that it needs.
import ./arithmetic { Operator }
import ./places { Part, Place }
import ./syntax { Level, Syntax, application_level, atom_level, loosest, operator_level }
import ./tokens { Token }

// Only what's proved to read back in may be printed.
pub fn print(expression: Syntax) -> Text {
  proved require expression.is_printable()

  tokens.join(to_tokens(expression))
}

pub fn to_tokens(expression: Syntax) -> List<Token> {
  claim result == spelled(expression, loosest)

  var out = Output {}
  write(edit out, expression, loosest, none)
  out.items
}

// A printed expression, of which `text[start..end]` is marked.
pub data Marked { text: Text, start: Size, end: Size }

// Marks what's at the place, without any parentheses around it.
pub fn print_marked(expression: Syntax, place: Place) -> Marked {
  proved require expression.is_printable()
  claim result.text == print(expression)

  var out = Output {}
  write(edit out, expression, loosest, place)
  (first, after) = out.marked else panic("the expression has no such place")
  end = tokens.join(out.items[..after]).size
  Marked {
    text: tokens.join(out.items),
    start: end - tokens.join(out.items[first..after]).size,
    end,
  }
}

data Output { items: List<Token> = [], marked: (Size, Size)? = none }

// Where the mark is within this part, if it's there at all.
fn within(mark: Place?, part: Part) -> Place? {
  if mark is some(:inside(its, rest)) and its == part { rest.value } else { none }
}

pub fn level_of(expression: Syntax) -> Level {
  match expression {
    :constant(:number(number)) if number.negative => loosest  // `f -1` would be a subtraction.
    :constant(_) | :name(_) => atom_level
    :lambda(_, _) | :conditional(_, _, _) => loosest
    :apply(_, _) => application_level
    :operation(operator, _, _) => operator_level(operator)
  }
}

// `(a < b) == c` would read back without its parentheses, but a person would take it for a chain.
pub fn left_level(operator: Operator) -> Level {
  max(operator_level(operator), operator_level(:add))
}

// The expression is put in parentheses if it's looser than `level`.
fn write(edit out: Output, expression: Syntax, level: Int, mark: Place?) {
  claim out.items == old out.items + spelled(expression, level)

  needs_parentheses = level_of(expression) < level
  if needs_parentheses { out.items.push(:symbol(:open)) }
  first = out.items.size

  match expression {
    :constant(constant) => out.items.push(:constant(constant))
    :name(name) => out.items.push(:name(name))
    :lambda(parameter, body) => {
      out.items.append([:symbol(:lambda), :name(parameter), :symbol(:dot)])
      write(edit out, body, loosest, within(mark, :body))
    }
    :apply(function, argument) => {
      write(edit out, function, application_level, within(mark, :function))
      write(edit out, argument, atom_level, within(mark, :argument))
    }
    :operation(operator, left, right) => {
      write(edit out, left, left_level(operator), within(mark, :left))
      out.items.push(:operator(operator))
      write(edit out, right, operator_level(operator) + 1, within(mark, :right))
    }
    :conditional(condition, if_true, if_false) => {
      out.items.push(:symbol(:if_word))
      write(edit out, condition, loosest, within(mark, :condition))
      out.items.push(:symbol(:then_word))
      write(edit out, if_true, loosest, within(mark, :if_true))
      out.items.push(:symbol(:else_word))
      write(edit out, if_false, loosest, within(mark, :if_false))
    }
  }

  if mark is some(:here) { out.marked = (first, out.items.size) }
  if needs_parentheses { out.items.push(:symbol(:close)) }
}

// The tokens of an expression, in a position that needs `level`.
pub spec fn spelled(expression: Syntax, level: Int) -> [Token] {
  bare: [Token] = match expression {
    :constant(constant) => [:constant(constant)]
    :name(name) => [:name(name)]
    :lambda(parameter, body) =>
      [Token.symbol(:lambda), :name(parameter), :symbol(:dot)] + spelled(body, loosest)
    :apply(function, argument) =>
      spelled(function, application_level) + spelled(argument, atom_level)
    :operation(operator, left, right) => spelled(left, left_level(operator))
      + [:operator(operator)]
      + spelled(right, operator_level(operator) + 1)
    :conditional(condition, if_true, if_false) => [Token.symbol(:if_word)]
      + spelled(condition, loosest)
      + [:symbol(:then_word)]
      + spelled(if_true, loosest)
      + [:symbol(:else_word)]
      + spelled(if_false, loosest)
  }

  if level_of(expression) < level { [Token.symbol(:open)] + bare + [:symbol(:close)] } else { bare }
}
