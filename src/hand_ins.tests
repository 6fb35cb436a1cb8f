import ./marking { Verdict }
import ./samples { defined }

fn marked(lines: [Str]) -> HandIn {
  sheet = Sheet.parse("[1] value 4: square 3\n[1a] name 6: two * 3", defined())
  mark(lines.join("\n"), sheet, defined())
}

fn verdicts(lines: [Str]) -> List<Verdict> { marked(lines).marks.map(each => each.verdict) }

test "work begins at its label, in any order, and keeps the file's line numbers" {
  expect verdicts(["Ann [1]", " \t[1a] -> (1 + 1) * 3", "", "5 * 3", "[1]3 * 3", "9"])
    == [:right, :wrong(4, :miscalculated)]
  expect verdicts(["", "[1] [1a]", "# [1a]"]) == [:unreadable(2), :missing]
}

test "any other line that starts with a bracket begins skipped work" {
  header = each("[1]", "  [2] 9", "[1A]", "[ 1a ]", "[1a", "[]", "[")
  expect marked(["[1] 3 * 3", header, "9", header]) == HandIn {
    marks: [Mark { points: 2, verdict: :unfinished }, Mark { points: 0, verdict: :missing }],
    skipped: [2, 4],
  }
}

test "a label's first use counts even if it has no work" {
  expect verdicts(["[1] # later", "[1] 3 * 3", "9"]) == [:missing, :missing]
}

test "one colon straight after a label is ignored" {
  expect verdicts([each("[1]: 3 * 3", "[1]:3 * 3", "[1]: = 3 * 3", "[1]:\n3 * 3"), "9", "[1a]:"])
    == [:right, :missing]
  expect verdicts([each("[1] : 3 * 3", "[1]:: 3 * 3"), "9", "[1a]", ": (1 + 1) * 3"])
    == [:unreadable(1), :unreadable(4)]
}

test "a first arrow may end its line, but can't be doubled or be all the work" {
  expect verdicts(["[1] = # that is", each("3 * 3", "-> 3 * 3"), "9"]) == [:right, :missing]
  expect verdicts([each("[1] == 3 * 3", "[1] = = 3 * 3", "[1] = # 9", "[1] =\n=")])
    == [:unreadable(1), :missing]
  expect verdicts(["[1]", "=", each("= ==", "= # 9", "")]) == [:unreadable(2), :missing]
  expect verdicts(["[1] =", "=", "3 * 3"]) == [:unreadable(2), :missing]
}

test "a first step is a plain copy only if it has the sheet's own words" {
  sheet = Sheet.parse("[1] name 1: (first 01) loop", defined())
  arrow = each(" =", ":⇒", "\u{feff}->")
  expect mark("[1]{arrow} ( first 01 )loop = 1", sheet, defined()).points() == 0
  expect mark("[1]{arrow} first 1 loop = 1", sheet, defined()).points() == 1
}

table Header      | text: Str {
  other           | "[1a]"
  other_with_work | " [1a] 9"
  unknown         | "[2]"
  broken          | "[1"
}

table Written | text: Str {
  exercise    | "square 3"
  step        | "= 3 * 3"
  answer      | "9"
  others_step | "(1 + 1) * 3"
  unreadable  | "(3 *"
  blank       | ""
}

fn written(lines: [Written]) -> Text { lines.map(line => line.text).join("\n") }

fn under_headers(pieces: [(Header, List<Written>)]) -> Text {
  pieces.map(((header, lines)) => "{header.text}\n{written(lines)}").join("\n")
}

test "no other work changes an exercise's points" (
  before: List<(Header, List<Written>)>,
  after: List<(Header, List<Written>)>,
  again: List<Written>,
) {
  for (own, points) in [
    ("", 0),
    ("square 3", 0),
    ("3 * 3", 2),
    ("3 * 3\n9", 4),
    ("3 * 3\n9\n(", 3),
  ] {
    lines = [under_headers(before), "[1] {own}", under_headers(after), "[1] {written(again)}"]
    expect marked([lines.join("\n")]).marks[0].points == points
  }
}
