import ./samples { defined, problem_in, term }

fn parsed(text: Str) -> Sheet { Sheet.parse(text, defined()) }

fn problem(text: Str) -> Text { problem_in(() => parsed(text)) }

test "a sheet has an exercise on each line, besides blank lines and comments" {
  sheet = parsed("# Week 3\n[z9] name 100: square (1 + 2)  # a: b\n \n\t[A]value  1 brief :fact 2")
  expect sheet.exercises.keys() == ["z9", "A"]
  expect sheet.exercises.values() == [
    Exercise {
      line_number: 2,
      method: Method { order: :name },
      points: 100,
      start: term("square (1 + 2)"),
      start_text: "square (1 + 2)",
      length: 4,
    },
    Exercise {
      line_number: 4,
      method: Method { order: :value, is_brief: true },
      points: 1,
      start: term("fact 2"),
      start_text: "fact 2",
      length: 13,
    },
  ]
}

test problem {
  ""                              => "1:1: the sheet has no exercise"
  "\n# [1] name 1: 1"             => "1:1: the sheet has no exercise"
  "[1] need 1: 1"                 => "1:5: expected `value`, `name` or `normal`"
  "[1] name 1 1"                  => "1:12: expected `:`"
  "[1] name # 1: 1"               => "1:16: expected 1 to 100 points"
  "[1] name 1 # brief: 1"         => "1:22: expected `:`"
  "[1] name 1 brief # : 1"        => "1:23: expected `:`"
  "[1] name 1 briefly: 1"         => "1:12: expected `:`"
  "[1] name 1: λx. )"             => "1:17: expected an expression"
  "[1] name 1:"                   => "1:12: expected an expression"
  "[1] name 1: 1\n [1] name 1: 2" => "2:2: `[1]` is already an exercise"
  "[a] name 1: 1\n[A] name 1: y"  => "no problem"
  "[1] name 1: double y"          => "1:13: this exercise grows to more than 10,000 parts"
}

test "a label has only ASCII letters and digits" {
  label = each("", "1", "[]", "[1", "[ 1]", "[1.2]", "[a_b]", "[é]")
  expect problem("{label}name 1: 1")
    == "1:1: expected a label of letters and digits, such as `[1a]`"
}

test "points go from 1 to 100" {
  points = each("", "0", "101", "-1", "+1", "4brief", "brief 4", "99999999999999999999")
  expect problem("[1] name {points}: 1") == "1:10: expected 1 to 100 points"
}

test "an exercise may have 1,000 steps, and no more" {
  expect parsed("[1] value 1: 0{" + 1".repeat(1000)}").exercises.get("1")?.length == 1000
  expect problem("[1] value 1: 0{" + 1".repeat(1001)}")
    == "1:14: this exercise is longer than 1,000 steps"
}

test "the first faulty line is given, whatever is wrong with it" {
  faults = ["[2] value 1: up 0", "[1] name 1: 1", "[3] name 1: ("]
  expect problem("[1] name 1: 1\n{each(faults)}\n{each(faults)}").starts_with("2:")
}
