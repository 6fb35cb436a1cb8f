// The word `error`, with which a student says that a reduction fails.
import ./definitions { Definitions }
import ./orders { Order, outlook }
import ./semantics { step }
import ./student_work { Line, Work }
import ./terms { Term, nameless }

// Wherever `error` comes straight after an expression that fails, restates that expression instead.
pub fn restate_errors(take written: Work, order: Order, definitions: Definitions) -> Work {
  proved require every line in written.lines { line.term.is_printable() }
  claim result.lines == as_meant(written.lines, order, definitions)
  claim result.error == written.error
  claim every line in result.lines { line.term.is_printable() }

  var work = written
  for at in 1..work.lines.size {
    if not is_error_word(work.lines[at].term) { continue }
    before = work.lines[at - 1].term
    if outlook(before, order, definitions) is :fails_with(_) {
      work.lines[at] = Line { number: work.lines[at].number, term: before, is_copy: false }
    }
  }

  work
}

fn is_error_word(term: Term) -> Bool { term is :free("error" | "Error") }

pub spec fn as_meant(lines: [Line], order: Order, definitions: Definitions) -> [Line] {
  range_list(0, lines.size).map(at => meant_at(lines, at, order, definitions))
}

// The word stands for the failing expression, even for another `error` that follows it.
spec fn meant_at(lines: [Line], at: Int, order: Order, definitions: Definitions) -> Line {
  require 0 <= at < lines.size

  if at == 0 or nameless(lines[at].term) is not :free("error" | "Error") { return lines[at] }
  before = meant_at(lines, at - 1, order, definitions)
  if step(nameless(before.term), order, definitions) is not :goes_wrong(_) { return lines[at] }
  Line { ..lines[at], term: before.term, is_copy: false }
}
