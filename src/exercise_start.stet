// Work that's marked starts from its exercise, which is put before it as a line of its own. That
// isn't needed if the student has copied it out, with no arrow before the copy.
import ./arrows
import ./sheets { Exercise }
import ./student_work { Line, Work, read_lines }
import ./terms { Term, nameless }
import ./tokens { before_comment }

// `first_number` is the number that the first of `lines` has in its file.
pub fn read_from(exercise: Exercise, lines: [Str], first_number: Int) -> Work {
  claim every line in result.lines { line.term.is_printable() }
  claim starts_from(exercise.start, result)
  claim if first_arrow(lines) returns none and read_lines(lines, first_number) returns written {
    result.lines == lines_from(exercise.start, written) and result.error == written.error
  }

  Arrow { at, is_alone } =
    first_arrow(lines) else return work_from(exercise.start, read_lines(lines, first_number))

  // The exercise counts as written before the arrow, in the sheet's words. So the arrow may be
  // alone on its line, and what follows may be a plain copy.
  from = if is_alone { at + 1 } else { at }
  read_lines(lines[from..], first_number + from, [line_for(exercise.start)], exercise.start_text)
}

// `at` is the index of its line.
data Arrow { at: Size, is_alone: Bool }

// The arrow that comes before the work's first expression.
fn first_arrow(lines: [Str]) -> Arrow? {
  // Arrows that lead to nothing are read as `check` would read them, and so are unreadable.
  if lines.all(arrows.has_only_arrows) { return none }

  at = try lines.find_where(line => not before_comment(line).is_empty())
  rest = try arrows.after_arrow(lines[at])
  Arrow { at, is_alone: before_comment(rest).is_empty() }
}

// Puts the exercise before the work, unless it's the first line already or nothing was written.
pub fn work_from(start: Term, take written: Work) -> Work {
  claim result.lines == lines_from(start, old written) and result.error == (old written).error

  if written.lines.is_empty() and written.error is none { return written }
  if written.lines.first() is some(first) and first.term.is_same_as(start) { return written }
  Work { ..written, lines: [line_for(start)] + written.lines }
}

// No report names the first line of marked work, so it needs no real number.
fn line_for(start: Term) -> Line { Line { number: 0, term: start, is_copy: false } }

spec fn lines_from(start: Term, written: Work) -> [Line] {
  if starts_from(start, written) { return written.lines }
  [Line { number: 0, term: start, is_copy: false }] + written.lines
}

// Its first line is the exercise, or else nothing at all was written.
pub spec fn starts_from(start: Term, work: Work) -> Bool {
  if work.lines.size == 0 { return work.error is none }
  nameless(work.lines[0].term) == nameless(start)
}
