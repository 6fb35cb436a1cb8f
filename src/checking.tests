import ./listing
import ./model
import ./samples { defined }
import ./syntax { max_parts }

pub fn checked(order: Order, lines: [Str]) -> Report { check(lines.join("\n"), order, defined()) }

test "arrows, comments, parentheses and bound names are the student's choice" {
  lines = ["# Exercise 1", `(\x y. x y) y`, "", ` = (\x z. x z) y  # rename`, "→ λw. (y w)"]
  expect checked(:name, lines) == Report {
    grade: :complete,
    text: "No mistakes in 1 step by name, and the reduction is finished.\n# Not defined: y.",
  }
}

test "work may end at an error, and is unfinished if it stops sooner" {
  expect checked(:value, ["1 / (1 - 1)"]).grade == :unfinished
  expect checked(:value, ["1 / (1 - 1)", "1 / 0"]).grade == :complete
  expect checked(:value, ["square 3", "3 * 3"]).text
    == "No mistakes in 1 step by value, but the last line can still be rewritten."
}

test "a line that the order's step gives shows a loop, however it's written" {
  report =
    checked(:value, each(["loop", "loop"], [`(\x. x x) \x. x x`, `(λy. y y) (λz. z z)`])).text
  expect report.ends_with("the reduction never finishes, as it has come back to line 1.")
}

test "restating a line on a loop's way round hides nothing, and adds no step" {
  lines = ["(ping)", "ping", "pong", "pong", "ping", "ping"]
  expect checked(:name, lines).text
    == "No mistakes in 2 steps by name, and the reduction never finishes, as it has come back to "
      + "line 1."
}

test "work that could go on is complete just if it has come back" (seed: u64, order: Order) {
  samples.for_each_with_loops(seed, exercise => {
    lines = model.lines_from_start(exercise, order, limit: 6)

    // Each earlier line is followed by a comment and a restatement. The model's last may be the
    // end.
    var earlier_text = ""
    for at, line in lines[..lines.size - 1] {
      report = check(earlier_text + line, order, exercise.definitions)
      last = samples.term(line)
      if lines[..at].find_where(each => samples.term(each).is_same_as(last)) is some(earliest) {
        expect report.grade == :complete
        expect report.text.contains("finishes, as it has come back to line {3 * earliest + 1}.")
      } else {
        expect report.grade == :unfinished and not report.text.contains("never")
      }

      earlier_text.add("{line}\n# that is\n({line})\n")
    }
  })
}

test "nothing may follow the end, or an error" {
  expect checked(:value, ["1", "2"]).text.contains("no next line: the reduction finished.")
  expect checked(:value, [each("1 / 0", "3 4", "if 1 then 2 else 3"), "0"]).text
    .contains("no next line: the reduction failed")
}

test "the first wrong step is reported, whatever follows it" {
  report = checked(:value, ["square (1 + 2)", "", "square 3", "3 + 3", "7", "("])
  expect report.grade == :wrong
  expect report.text.starts_with("Line 4 is the first wrong step by value.")
}

test "a right step to the largest expression is accepted" {
  definitions = Definitions.parse(`thrice a b = \z w. a a a`)
  big = `(\y.` + " y".repeat(1666) + ")"
  next = `\z. \w. ` + big.repeat(3)
  expect samples.term(next).part_count() == max_parts
  call = each("(\\x z w. x x x) {big}", "thrice {big} 0")
  expect check("{call}\n{next}", :name, definitions).grade == :complete
}

test "an unreadable line is an error at its own position" {
  expect checked(:value, ["two", " → 1 + ?"]) fails scan.ParseError { line: 2, column: 8, .. }
  expect checked(:value, ["# nothing"]) fails scan.ParseError { .. }
}

test "the textbook's steps pass, and a spoiled one is found" (seed: u64, order: Order) {
  // Naming each mistake looks 1,000 steps ahead, which is slow on a definition that keeps growing.
  set_time_limit(120s)
  samples.for_each_exercise(seed, exercise => {
    definitions = exercise.definitions
    var lines = model.lines_from_start(exercise, order, limit: 5)
    expect check(lines.join("\n"), order, definitions).grade != :wrong

    for at in reverse 1..lines.size {
      lines[at] += " + stray"
      expect check(lines.join("\n"), order, definitions).text.starts_with("Line {at + 1} is")
    }
  })
}

test "check says the same if all the work is on one line" (seed: u64, order: Order) {
  samples.for_each_with_loops(seed, exercise => {
    lines = model.lines_from_start(exercise, order, limit: 3)
    for last in [lines[lines.size - 1], lines[0]] {
      apart = check((lines + [last]).join("\n"), order, exercise.definitions)
      var report = apart.text
      for number in 2..=lines.size + 1 {
        report = report.replace("Line {number} ", "Line 1 ").replace("line {number}.", "line 1.")
      }

      expect check((lines + [last]).join(" = "), order, exercise.definitions)
        == Report { grade: apart.grade, text: report }
    }
  })
}

test "a rewrite of any part passes just if it gives the order's step" (seed: u64, order: Order) {
  samples.for_each_with_loops(seed, exercise => {
    first = printer.print(exercise.start)
    start = samples.term(first)
    right = model.lines_after(exercise, order, limit: 1).0
    for possible in model.possible_lines(exercise) {
      written = samples.term(possible)
      line = if written.is_same_as(start) { first } else { possible }
      is_right = right.any(each => samples.term(each).is_same_as(written))
      expect (check("{first}\n{line}", order, exercise.definitions).grade != :wrong) == is_right
    }
  })
}

test "any restatement passes, but for a copy that a rewrite gives" (seed: u64, order: Order) {
  samples.for_each_with_loops(seed, exercise => {
    first = printer.print(exercise.start)
    start = samples.term(first)
    may_copy = not model.possible_lines(exercise).any(line => samples.term(line).is_same_as(start))
    for line in [copy first, "({first})", model.renamed(first), first.replace(`\`, "λ")] {
      if line == first and not may_copy { continue }
      expect check("{first}\n{line}", order, exercise.definitions).grade != :wrong
    }
  })
}

test "a report gives this order's mark, next line and advice" (seed: u64, order: Order) {
  samples.for_each_exercise(seed, exercise => {
    definitions = exercise.definitions
    start = names.resolve(exercise.start)
    [right] = model.lines_after(exercise, order, limit: 1).0 else return
    var listed = List<Text>()
    _ = listing.list_steps(
      Reduction(start, order, definitions, 1),
      :plain,
      line => listed.push(line),
    )

    for other in Order.all {
      [line] = model.lines_after(exercise, other, limit: 1).0 else continue
      written = samples.term(line)
      if written.is_same_as(samples.term(right)) or written.is_same_as(start) { continue }

      report = check("{show(start)}\n{line}", order, definitions).text
      [_, _, from, mark, _, theirs, _, next, advice, ..] = report.lines() else panic("too short")
      expect report.lines().size == 9 + notes_of_step(show(start), definitions).size
      expect from == listed[0] and mark == listed[1] and theirs == "-> {line}"
      expect samples.term(next.trim_prefix("-> ")).is_same_as(samples.term(right))
      expect mistakes.diagnose(start, written, Method { order }, definitions)?.advice() == advice
    }
  })
}

// What `step` prints below its ending, if it stops at this line.
fn notes_of_step(line: Str, definitions: Definitions) -> List<Text> {
  var listed = List<Text>()
  reduction = Reduction(samples.term(line), :value, definitions, max_steps: 0)
  _ = listing.list_steps(reduction, :plain, each => listed.push(each))
  listed.filter(each => each.starts_with("# Not defined"))
}

test "every report ends as step would at the last right line" (seed: u64, order: Order) {
  samples.for_each_with_loops(seed, exercise => {
    lines = model.lines_from_start(exercise, order, limit: 2)
    notes = notes_of_step(lines[lines.size - 1], exercise.definitions)
    for wrong_lines in ["", "\nstray\nanother"] {
      report = check(lines.join("\n") + wrong_lines, order, exercise.definitions).text.lines()
      expect report.count(line => line.contains("Not defined")) == notes.size
      expect report.last_items(notes.size).join("\n") == notes.join("\n")
    }
  })
}

test "a printed reduction reads back as right work" (seed: u64, order: Order) {
  samples.for_each_exercise(seed, exercise => {
    var text = ""
    reduction = Reduction(names.resolve(exercise.start), order, exercise.definitions, max_steps: 5)
    ending = listing.list_steps(reduction, :plain, line => text.add("{line}\n"))

    // `step` may reach its limit before it notices that it has come back.
    var terms = model.lines_from_start(exercise, order, limit: 5).map(line => samples.term(line))
    last = terms.remove(terms.size - 1)
    is_complete = ending is :finished | :failed(_, _) or terms.any(each => each.is_same_as(last))
    expected: Grade = if is_complete { :complete } else { :unfinished }
    expect check(text, order, exercise.definitions).grade == expected
  })
}
