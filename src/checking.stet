// The `check` command: reports the first wrong step in a student's reduction, or how it ends.
import scan
import ./definitions { Definitions }
import ./error_word { as_meant, restate_errors }
import ./expressions { show }
import ./judging { Judgement, judge }
import ./methods { Method }
import ./mistakes
import ./names
import ./orders { Order, next_place }
import ./printer { print_marked }
import ./reduction { Reduction }
import ./semantics { never_finishes, step }
import ./student_work { read_work }
import ./terms { Term, nameless }
import ./wording { action, describe_ending, margin, underline, unknowns_note }
import ./work_rules { has_wrong_step, is_complete }

pub type Grade = complete | unfinished | wrong
pub data Report { grade: Grade, text: Text }

// A wrong step is reported even if a later line can't be read.
pub fn check(text: Str, order: Order, definitions: Definitions) -> Report {
  claim if read_work(text) returns read {
    lines = as_meant(read.lines, order, definitions)
    if has_wrong_step(lines, Method { order }, definitions) {
      succeeds and result.grade == :wrong
    } else if read.error is none and not read.lines.is_empty() {
      has_ended = is_complete(lines, Method { order }, definitions)
      succeeds and result.grade == if has_ended { :complete } else { :unfinished }
    } else {
      fails
    }
  }

  // Work that could go on is never complete if its reduction would ever end.
  claim if read_work(text) returns read and succeeds and result.grade == :complete {
    as_meant(read.lines, order, definitions).last() is some(last)
      and (step(nameless(last.term), order, definitions) is not :gives(_)
        or never_finishes(nameless(read.lines[0].term), order, definitions))
  }

  work = restate_errors(read_work(text), order, definitions)
  Judgement { finding, steps } = judge(work, Method { order }, definitions)
  (grade, conclusion): (Grade, Text) = match finding {
    :wrong(at) => {
      heading = "Line {work.lines[at].number} is the first wrong step {order.title}."
      before = work.lines[at - 1].term
      details = "{heading}\n{explain(before, work.lines[at].term, order, definitions)}"
      return Report { grade: :wrong, text: with_unknowns(details, before, definitions) }
    }
    :unreadable(error) => fail error
    :empty => fail scan.new("").error("there's no expression to check")
    :failed(fault) => (:complete, "and it has to stop here, as {fault.message}")
    :finished => (:complete, "and the reduction is finished")
    :came_back(at) => {
      number = work.lines[at].number
      (:complete, "and the reduction never finishes, as it has come back to line {number}")
    }
    :unfinished => (:unfinished, "but the last line can still be rewritten")
  }

  summary = "No mistakes in {steps.with_noun("step", "steps")} {order.title}, {conclusion}."
  last = work.lines[work.lines.size - 1].term
  Report { grade, text: with_unknowns(summary, last, definitions) }
}

fn with_unknowns(report: Str, last_right: Term, definitions: Definitions) -> Text {
  if unknowns_note(last_right, definitions) is some(note) { "{report}\n{note}" } else { report }
}

fn explain(before: Term, written: Term, order: Order, definitions: Definitions) -> Text {
  proved require before.is_printable(), written.is_printable()

  var lines: List<Text> = ["From", margin(0) + show(before)]
  if next_place(before, order, definitions) is some(place) {
    lines.push(underline(print_marked(names.to_syntax(before), place), action(before, place)))
  }

  lines.append(["you wrote", margin(1) + show(written)])
  var reduction = Reduction(before, order, definitions, max_steps: 1)
  match reduction.advance() {
    :rewrote(_) => lines.append(["but the next line is", margin(1) + show(reduction.term)])
    :ended(ending) =>
      lines.push("but there is no next line: the reduction {describe_ending(ending)}.")
  }

  if mistakes.diagnose(before, written, Method { order }, definitions) is some(mistake) {
    lines.push(mistake.advice())
  }

  lines.join("\n")
}
