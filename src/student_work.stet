// Reads a student's work, which is a row of expressions.
import scan
import ./arrows
import ./expressions
import ./terms { Term }
import ./tokens

// One expression of the work. It's judged as a line of its own, even if it shares one in the file.
pub data Line {
  number: Int,  // of the file's line that holds it
  term: Term,
  is_copy: Bool,  // It repeats the line before word for word.
}

// The expressions, up to the first that can't be read.
pub data Work { lines: List<Line> = [], error: scan.ParseError? = none }

pub fn read_work(text: Str) -> Work {
  claim every line in result.lines { line.term.is_printable() }

  read_lines(text.lines(), first_number: 1)
}

// `first_number` is the number that the first of `lines` has in its file. They may go on from some
// `earlier` expressions, the last of which was typed as `earlier_text`.
pub fn read_lines(
  lines: [Str],
  first_number: Int,
  earlier: List<Line> = [],
  earlier_text: Str = "",
) -> Work {
  proved require every line in earlier { line.term.is_printable() }
  claim every line in result.lines { line.term.is_printable() }
  claim if not earlier.is_empty() { result.lines.first() == earlier.first() }

  var work = Work { lines: earlier }, previous = earlier_text
  for index, line in lines {
    number = first_number + index
    for stretch in arrows.split(line) {
      term = expressions.parse(stretch.text) catch e {
        column = line[..stretch.start].char_count() + e.column
        return Work { ..work, error: scan.ParseError { ..e, line: number, column } }
      }

      is_copy = work.lines.last() is some(before)
        and before.term.is_same_as(term)
        and words_of(previous) == words_of(stretch.text)
      work.lines.push(Line { number, term, is_copy })
      previous = stretch.text
    }
  }

  work
}

fn words_of(expression: Str) -> List<Text> {
  tokens.split(expression).words() catch _ { panic("it has been parsed already") }
}
