// What the `mark` command prints.
import csv
import ./hand_ins { HandIn }
import ./marking { Verdict }
import ./sheets { Sheet }

pub fn report(name: Str, hand_in: HandIn, sheet: Sheet) -> Text {
  exercises = sheet.exercises.entry_list()
  var lines: List<Text> = ["{name}: {hand_in.points()}/{exercises.sum(each => each.value.points)}"]
  for at, exercise in exercises {
    mark = hand_in.marks[at]
    lines.push("  [{exercise.key}] {mark.points}/{exercise.value.points} {describe(mark.verdict)}")
  }

  for number in hand_in.skipped { lines.push("  skipped from line {number}") }
  lines.join("\n")
}

fn describe(verdict: Verdict) -> Text {
  match verdict {
    :right => "right"
    :wrong(number, some(mistake)) => "wrong at line {number}: {mistake.advice()}"
    :wrong(number, none) => "wrong at line {number}"
    :unfinished => "unfinished"
    :unreadable(number) => "unreadable at line {number}"
    :missing => "missing"
  }
}

pub fn csv_header(sheet: Sheet) -> Text { csv_line("file", sheet.exercises.keys(), "total") }

pub fn csv_row(name: Str, hand_in: HandIn) -> Text {
  csv_line(name, hand_in.marks.map(mark => "{mark.points}"), "{hand_in.points()}")
}

fn csv_line(file: Str, exercises: [Text], total: Str) -> Text {
  var writer = csv.Writer.for_programs(',', line_ending: :lf)
  writer.write_cell(file)
  for cell in exercises { writer.write_cell(cell) }
  writer.write_cell(total)
  writer.take_text().trim_suffix("\n")
}
