// Goes all the way between text and a term.
import ./names
import ./parser
import ./printer
import ./syntax { max_parts }
import ./terms { Term }
import ./tokens

pub fn parse(text: Str) -> Term {
  claim if succeeds { result.is_printable() }

  term = names.resolve(parser.parse(text))
  if term.part_count() > max_parts { fail tokens.split(text).error_at(0, parser.too_large) }
  term
}

pub fn show(term: Term) -> Text {
  proved require term.is_printable()

  printer.print(names.to_syntax(term))
}
