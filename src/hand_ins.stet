// A student's file, which has the work for a whole sheet.
import ./definitions { Definitions }
import ./exercise_start
import ./marking { Mark }
import ./sheets { Sheet }
import ./student_work { Work }

pub data HandIn {
  marks: List<Mark>,   // one for each exercise, in the sheet's order
  skipped: List<Int>,  // the line that each piece of skipped work begins on
}

pub fn HandIn.points(self) -> Int { @marks.sum(each => each.points) }

pub fn mark(text: Str, sheet: Sheet, definitions: Definitions) -> HandIn {
  Pieces { by_label, skipped } = split(text, sheet)
  marks = sheet.exercises.map((label, exercise) => {
    work = if by_label.get(label) is some(piece) {
      exercise_start.read_from(exercise, piece.text.lines(), piece.first_number)
    } else {
      Work {}
    }

    marking.mark(exercise, work, definitions)
  })

  HandIn { marks, skipped }
}

// The text starts just after the label and its colon, if any, on the line with this number.
data Piece { first_number: Int, text: Text }
data Pieces { by_label: Map<Text, Piece> = Map(), skipped: List<Int> = [] }

fn split(text: Str, sheet: Sheet) -> Pieces {
  lines = text.lines()
  var pieces = Pieces {}
  for at, line in lines {
    (label, rest) = (after_bracket(line) else continue).cut(']')
    if rest is some(first) and sheet.exercises.has(label) and not pieces.by_label.has(label) {
      later = lines[at + 1..]
      end = later.find_where(each => after_bracket(each) is not none) else later.size
      pieces.by_label[label] = Piece {
        first_number: at + 1,
        text: "{first.trim_prefix(":")}\n{later[..end].join("\n")}",
      }
    } else {
      pieces.skipped.push(at + 1)
    }
  }

  pieces
}

// It's none unless the line begins a piece of work.
fn after_bracket(line: Str) -> Str? { line.trim_start().strip_prefix("[") }
