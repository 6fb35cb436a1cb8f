// The proof that what's printed reads back in as the same expression.
import ./expressions
import ./grammar { Reading, begins_operand, expression, extended, operand }
import ./names
import ./parser { is_short_enough, open_count, word_count }
import ./printer { left_level, level_of, spelled }
import ./syntax {
  Syntax, application_level, atom_level, has_good_names, loosest, max_parts, node_count,
  operator_level,
}
import ./terms { Term }
import ./tokens { Token, can_follow, is_splittable }

// It's a function and not a lemma, so that the proof can follow its calls. No command runs it.
pub fn term_reads_back(term: Term) -> Bool {
  proved require term.is_printable()
  claim succeeds and result

  text = expressions.show(term)
  proof if names.to_syntax(term) returns written { text_reads_back(written) }
  proof names.names_read_back(term)
  expressions.parse(text).is_same_as(term)
}

pub proof fn text_reads_back(written: Syntax) {
  require written.is_printable()
  claim parser.parse(printer.print(written)) == written

  tokens_stay_apart(written, loosest)
  passes_the_limit(written)
  tokens_read_back(written)
}

// No name is a keyword, no minus sign follows an operand, and no dot follows a number.
proof fn tokens_stay_apart(written: Syntax, level: Int) {
  require has_good_names(written)

  spec items = spelled(written, level)
  claim items.size > 0 and is_splittable(items) and items[0] != :symbol(:dot)
  claim if level > loosest and items[0] is :constant(:number(number)) { not number.negative }

  match written {
    :constant(_) | :name(_) => {}
    :lambda(_, body) => tokens_stay_apart(body, loosest)
    :apply(function, argument) => {
      tokens_stay_apart(function, application_level)
      tokens_stay_apart(argument, atom_level)
    }
    :operation(operator, left, right) => {
      tokens_stay_apart(left, left_level(operator))
      tokens_stay_apart(right, operator_level(operator) + 1)
    }
    :conditional(condition, if_true, if_false) => {
      tokens_stay_apart(condition, loosest)
      tokens_stay_apart(if_true, loosest)
      tokens_stay_apart(if_false, loosest)
    }
  }
}

// The printer's parentheses are enough for the parser.
pub proof fn tokens_read_back(written: Syntax) {
  claim parser.parse_tokens(printer.to_tokens(written)) == written

  reads_back(written, loosest, [], loosest)
}

// The parser counts tokens and not parts, but it finds no more of them.
pub proof fn passes_the_limit(written: Syntax) {
  require node_count(written) <= max_parts
  claim is_short_enough(spelled(written, loosest))

  has_few_tokens(written, loosest)
}

proof fn has_few_tokens(written: Syntax, level: Int) {
  claim word_count(spelled(written, level)) <= node_count(written)
  claim open_count(spelled(written, level)) <= node_count(written)

  match written {
    :constant(_) | :name(_) => {}
    :lambda(_, body) => has_few_tokens(body, loosest)
    :apply(function, argument) => {
      has_few_tokens(function, application_level)
      has_few_tokens(argument, atom_level)
    }
    :operation(operator, left, right) => {
      has_few_tokens(left, left_level(operator))
      has_few_tokens(right, operator_level(operator) + 1)
    }
    :conditional(condition, if_true, if_false) => {
      has_few_tokens(condition, loosest)
      has_few_tokens(if_true, loosest)
      has_few_tokens(if_false, loosest)
    }
  }
}

// How tightly the first of these tokens would hold on to an expression before it.
spec fn pull(items: [Token]) -> Int {
  if items.size == 0 { return loosest }
  if begins_operand(items[0]) { return application_level }
  if items[0] is :operator(operator) { operator_level(operator) } else { loosest }
}

spec fn height(written: Syntax) -> Int {
  claim result >= 0

  match written {
    :constant(_) | :name(_) => 0
    :lambda(_, body) => 1 + height(body)
    :apply(a, b) | :operation(_, a, b) => 1 + max(height(a), height(b))
    :conditional(a, b, c) => 1 + max(height(a), max(height(b), height(c)))
  }
}

// If what follows doesn't pull too hard, the parser reads the expression whole and goes on from it.
proof fn reads_back(written: Syntax, position: Int, rest: [Token], level: Int) {
  require level <= position, pull(rest) <= position <= atom_level
  decreases (height(written), position)
  claim expression(spelled(written, position) + rest, level) == extended(written, rest, level)
  claim if position == atom_level {
    operand(spelled(written, position) + rest) == Reading { expression: written, rest }
  }

  if level_of(written) < position {
    after = [Token.symbol(:close)] + rest
    reads_back(written, loosest, after, loosest)
    return
  }

  match written {
    :constant(_) | :name(_) => {}
    :lambda(_, body) => reads_back(body, loosest, rest, loosest)
    :apply(function, argument) => {
      after = spelled(argument, atom_level) + rest
      reads_back(argument, atom_level, rest, level)
      reads_back(function, application_level, after, level)
    }
    :operation(operator, left, right) => {
      right_level = operator_level(operator) + 1
      after = [Token.operator(operator)] + (spelled(right, right_level) + rest)
      reads_back(right, right_level, rest, right_level)
      reads_back(left, left_level(operator), after, level)
    }
    :conditional(condition, if_true, if_false) => {
      third = spelled(if_false, loosest) + rest
      second = spelled(if_true, loosest) + ([Token.symbol(:else_word)] + third)
      reads_back(if_false, loosest, rest, loosest)
      reads_back(if_true, loosest, [Token.symbol(:else_word)] + third, loosest)
      reads_back(condition, loosest, [Token.symbol(:then_word)] + second, loosest)
    }
  }
}
