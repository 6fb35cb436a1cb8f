// The `check` command: finds the first wrong step in a student's reduction.
part proofs/checking

import scan
import ./definitions { Definitions }
import ./error_word { as_meant, restate_errors }
import ./expressions { show }
import ./methods { Method }
import ./mistakes
import ./names
import ./orders { Order, idle_place, next_place, outcome_at, outlook }
import ./places { Place }
import ./printer { print_marked }
import ./reduction { Reduction }
import ./rewriting { Fault }
import ./semantics { Steps, after, never_finishes, step }
import ./shapes { size_of }
import ./student_work { Line, Work, read_work }
import ./syntax { max_parts }
import ./terms { Term, nameless }
import ./wording { action, describe_ending, margin, underline, unknowns_note }

pub type Grade = complete | unfinished | wrong
pub data Verdict { grade: Grade, report: Text }

// A wrong step is reported even if a later line can't be read.
pub fn check(text: Str, order: Order, definitions: Definitions) -> Verdict {
  claim if read_work(text) returns read {
    lines = as_meant(read.lines, order, definitions)
    if has_wrong_step(lines, Method { order }, definitions) {
      succeeds and result.grade == :wrong
    } else if read.error is none and not read.lines.is_empty() {
      has_ended = is_complete(lines, Method { order }, definitions)
      succeeds and result.grade == if has_ended { :complete } else { :unfinished }
    } else {
      fails
    }
  }

  // Work that could go on is never complete if its reduction would ever end.
  claim if read_work(text) returns read and succeeds and result.grade == :complete {
    as_meant(read.lines, order, definitions).last() is some(last)
      and (step(nameless(last.term), order, definitions) is not :gives(_)
        or never_finishes(nameless(read.lines[0].term), order, definitions))
  }

  work = restate_errors(read_work(text), order, definitions)
  Judgement { finding, steps } = judge(work, Method { order }, definitions)
  (grade, conclusion): (Grade, Text) = match finding {
    :wrong(at) => {
      heading = "Line {work.lines[at].number} is the first wrong step {order.title}."
      before = work.lines[at - 1].term
      report = "{heading}\n{explain(before, work.lines[at].term, order, definitions)}"
      return Verdict { grade: :wrong, report: with_unknowns(report, before, definitions) }
    }
    :unreadable(error) => fail error
    :empty => fail scan.new("").error("there's no expression to check")
    :failed(fault) => (:complete, "and it has to stop here, as {fault.message}")
    :finished => (:complete, "and the reduction is finished")
    :came_back(at) => {
      number = work.lines[at].number
      (:complete, "and the reduction never finishes, as it has come back to line {number}")
    }
    :unfinished => (:unfinished, "but the last line can still be rewritten")
  }

  report = "No mistakes in {steps.with_noun("step", "steps")} {order.title}, {conclusion}."
  last = work.lines[work.lines.size - 1].term
  Verdict { grade, report: with_unknowns(report, last, definitions) }
}

// Each `at` is an index among the work's lines.
pub type Finding =
  | wrong(at: Size)
  | unreadable(scan.ParseError)
  | empty
  | failed(Fault)
  | finished
  | came_back(at: Size)
  | unfinished

// `steps` counts those before the first wrong or unreadable line.
pub data Judgement { finding: Finding, steps: Int }

pub fn judge(work: Work, method: Method, definitions: Definitions) -> Judgement {
  proved require every line in work.lines { line.term.is_printable() }
  claim if has_wrong_step(work.lines, method, definitions) {
    result.finding is :wrong(at) and is_first_wrong(work.lines, at, method, definitions)
  } else if work.error is some(error) {
    result.finding == :unreadable(error)
  } else if work.lines.is_empty() {
    result.finding is :empty
  } else if is_complete(work.lines, method, definitions) {
    result.finding is :failed(_) | :finished | :came_back(_)
  } else {
    result.finding is :unfinished
  }

  claim if result.finding is :failed(_) | :finished {
    work.lines.last() is some(last)
      and step(nameless(last.term), method.order, definitions) is not :gives(_)
  }

  claim if result.finding is :came_back(_) {
    never_finishes(nameless(work.lines[0].term), method.order, definitions)
  }

  claim result.steps
    == steps_in(
      work.lines,
      if result.finding is :wrong(at) { at - 1 } else { work.lines.size - 1 },
      method,
      definitions,
    ).count

  taken = steps_by_line(work.lines, method, definitions)
  finding: Finding = if taken.size < work.lines.size {
    :wrong(taken.size)
  } else if work.error is some(error) {
    :unreadable(error)
  } else if work.lines.last() is some(last) {
    match outlook(last.term, method.order, definitions) {
      :fails_with(fault) => :failed(fault)
      :finished => :finished
      :goes_on => if loop_start(work.lines, taken, method, definitions) is some(at) {
        :came_back(at)
      } else {
        :unfinished
      }
    }
  } else {
    :empty
  }

  Judgement { finding, steps: taken.sum() }
}

pub spec fn is_complete(lines: [Line], method: Method, definitions: Definitions) -> Bool {
  lines.last() is some(last)
    and (step(nameless(last.term), method.order, definitions) is not :gives(_)
      or any at in 0..lines.size { comes_back_to(lines, at, method, definitions) })
}

fn with_unknowns(report: Str, last_right: Term, definitions: Definitions) -> Text {
  if unknowns_note(last_right, definitions) is some(note) { "{report}\n{note}" } else { report }
}

// How many steps each line takes. It stops short of the first line that neither takes the order's
// steps, nor restates the line before it. Restating is allowed, since courses teach renaming a
// parameter on a line of its own. But a plain copy is taken for a step if rewriting some part would
// give it.
fn steps_by_line(lines: [Line], method: Method, definitions: Definitions) -> List<Int> {
  proved require every line in lines { size_of(nameless(line.term)) <= max_parts }
  claim result.size == lines.size or is_first_wrong(lines, result.size, method, definitions)
  claim every at in 1..result.size { follows(lines[at - 1], lines[at], method, definitions) }
  claim every at in 1..result.size {
    result[at] == steps_of(lines[at - 1], lines[at], method, definitions)
  }

  claim result.sum() == steps_in(lines, result.size - 1, method, definitions).count

  if lines.is_empty() { return [] }
  var taken: List<Int> = [0], was_repeat = false
  for at in 1..lines.size {
    // Every line so far is right, and has its count.
    invariant taken.size == at
    invariant every done in 1..at { follows(lines[done - 1], lines[done], method, definitions) }
    invariant if was_repeat {
      taken[at - 1] == steps_of(lines[at - 1], lines[at - 1], method, definitions)
    }

    before = lines[at - 1].term
    line = lines[at]
    is_repeat = line.term.is_same_as(before)

    // Brief work can take a long search, which a run of the same expression needs only once.
    steps = if is_repeat and was_repeat {
      taken[at - 1]
    } else {
      method.steps_to(before, line.term, definitions)
    }

    if steps == 0 {
      if not is_repeat { break }
      if line.is_copy and idle_place(before, definitions) is not none { break }
    }

    taken.push(steps)
    was_repeat = is_repeat
  }

  taken
}

spec fn steps_of(before: Line, line: Line, method: Method, definitions: Definitions) -> Int {
  method.steps_between(nameless(before.term), nameless(line.term), definitions)
}

pub spec fn follows(before: Line, line: Line, method: Method, definitions: Definitions) -> Bool {
  takes_step(before, line, method, definitions) or restates(before, line, definitions)
}

spec fn takes_step(before: Line, line: Line, method: Method, definitions: Definitions) -> Bool {
  claim if not method.is_brief {
    result
      == (step(nameless(before.term), method.order, definitions) == :gives(nameless(line.term)))
  }

  steps_of(before, line, method, definitions) > 0
}

// A plain copy counts as a step, and not as a restatement, if rewriting any part would give it.
spec fn restates(before: Line, line: Line, definitions: Definitions) -> Bool {
  nameless(line.term) == nameless(before.term)
    and if line.is_copy {
      every place: Place {
        outcome_at(before.term, place, definitions) != :gives(nameless(line.term))
      }
    }
}

pub spec fn has_wrong_step(lines: [Line], method: Method, definitions: Definitions) -> Bool {
  any at in 1..lines.size { not follows(lines[at - 1], lines[at], method, definitions) }
}

pub spec fn is_first_wrong(
  lines: [Line],
  at: Int,
  method: Method,
  definitions: Definitions,
) -> Bool {
  1 <= at < lines.size
    and not follows(lines[at - 1], lines[at], method, definitions)
    and every earlier in 1..at {
      follows(lines[earlier - 1], lines[earlier], method, definitions)
    }
}

// The index of the earliest line that right work has come back to.
fn loop_start(lines: [Line], taken: [Int], method: Method, definitions: Definitions) -> Size? {
  proved require taken.size == lines.size,
    every at in 1..lines.size {
      taken[at] == steps_of(lines[at - 1], lines[at], method, definitions)
    }

  proved require not has_wrong_step(lines, method, definitions)
  claim if result is some(at) { comes_back_to(lines, at, method, definitions) }
  claim every at in 0..(result else lines.size) {
    not comes_back_to(lines, at, method, definitions)
  }

  claim if result is not none {
    never_finishes(nameless(lines[0].term), method.order, definitions)
  }

  last = try lines.last()
  earliest = try lines.find_where(line => line.term.is_same_as(last.term))
  for at in earliest + 1..lines.size {
    if taken[at] > 0 {
      proof coming_back_never_finishes(lines, earliest, at, method, definitions)
      return earliest
    }
  }

  none
}

// The last line is the same expression as this one, with at least one step between them.
spec fn comes_back_to(
  lines: [Line],
  earlier: Int,
  method: Method,
  definitions: Definitions,
) -> Bool {
  0 <= earlier < lines.size
    and nameless(lines[earlier].term) == nameless(lines[lines.size - 1].term)
    and any at in earlier + 1..lines.size {
      takes_step(lines[at - 1], lines[at], method, definitions)
    }
}

// Work that passes never ends on a line that the order doesn't reach from the first one.
pub proof fn right_work_is_reached(lines: [Line], method: Method, definitions: Definitions) {
  require lines.size > 0,
    every at in 1..lines.size { follows(lines[at - 1], lines[at], method, definitions) }
  claim any steps: Steps {
    after(steps.count, nameless(lines[0].term), method.order, definitions)
      == nameless(lines[lines.size - 1].term)
  }

  spec taken = steps_in(lines, lines.size - 1, method, definitions)
  prove after(taken.count, nameless(lines[0].term), method.order, definitions)
      == nameless(lines[lines.size - 1].term) by {
    is_reached(lines, lines.size - 1, method, definitions)
  }
}

// They have the same expressions and the same plain copies, but perhaps on other lines of the file.
pub spec fn is_renumbered(lines: [Line], others: [Line]) -> Bool {
  lines.size == others.size and every at in 0..lines.size {
    lines[at].term == others[at].term and lines[at].is_copy == others[at].is_copy
  }
}

// Which expressions share a line makes no difference to how they're judged.
pub proof fn sharing_keeps_judgement(
  apart: Work,
  shared: Work,
  method: Method,
  definitions: Definitions,
) {
  require every line in apart.lines { line.term.is_printable() }
  require every line in shared.lines { line.term.is_printable() }
  require is_renumbered(apart.lines, shared.lines), (apart.error is none) == (shared.error is none)
  claim if judge(apart, method, definitions) returns one
      and judge(shared, method, definitions) returns other {
    one.steps == other.steps and match one.finding {
      :wrong(at) => other.finding == :wrong(at)
      :unreadable(_) => other.finding is :unreadable(_)
      :empty => other.finding is :empty
      :unfinished => other.finding is :unfinished
      :failed(_) | :finished | :came_back(_) =>
        other.finding is :failed(_) | :finished | :came_back(_)
    }
  }

  numbers_are_ignored(apart.lines, shared.lines, method, definitions)
}

fn explain(before: Term, written: Term, order: Order, definitions: Definitions) -> Text {
  proved require before.is_printable(), written.is_printable()

  var lines: List<Text> = ["From", margin(0) + show(before)]
  if next_place(before, order, definitions) is some(place) {
    lines.push(underline(print_marked(names.to_syntax(before), place), action(before, place)))
  }

  lines.append(["you wrote", margin(1) + show(written)])
  var reduction = Reduction(before, order, definitions, max_steps: 1)
  match reduction.advance() {
    :rewrote(_) => lines.append(["but the next line is", margin(1) + show(reduction.term)])
    :ended(ending) =>
      lines.push("but there is no next line: the reduction {describe_ending(ending)}.")
  }

  if mistakes.diagnose(before, written, Method { order }, definitions) is some(mistake) {
    lines.push(mistake.advice())
  }

  lines.join("\n")
}
