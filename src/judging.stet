// Finds the first wrong line of some work, or how right work ends. `check` and `mark` both rely on
// it, and work_rules.stet defines the terms in its claims.
part proofs/judging

import scan
import ./definitions { Definitions }
import ./methods { Method }
import ./orders { idle_place, outlook }
import ./reduction
import ./rewriting { Fault }
import ./semantics { Steps, after, never_finishes, step }
import ./shapes { size_of }
import ./student_work { Line, Work }
import ./syntax { max_parts }
import ./terms { nameless }
import ./work_rules {
  comes_back_to, follows, has_wrong_step, is_complete, is_first_wrong, is_renumbered, steps_in,
  steps_of, takes_step,
}

// Each `at` is an index among the work's lines.
pub type Finding =
  | wrong(at: Size)
  | unreadable(scan.ParseError)
  | empty
  | failed(Fault)
  | finished
  | came_back(at: Size)
  | unfinished

// `steps` counts those before the first wrong or unreadable line.
pub data Judgement { finding: Finding, steps: Int }

pub fn judge(work: Work, method: Method, definitions: Definitions) -> Judgement {
  proved require every line in work.lines { line.term.is_printable() }
  claim if has_wrong_step(work.lines, method, definitions) {
    result.finding is :wrong(at) and is_first_wrong(work.lines, at, method, definitions)
  } else if work.error is some(error) {
    result.finding == :unreadable(error)
  } else if work.lines.is_empty() {
    result.finding is :empty
  } else if is_complete(work.lines, method, definitions) {
    result.finding is :failed(_) | :finished | :came_back(_)
  } else {
    result.finding is :unfinished
  }

  claim if result.finding is :failed(_) | :finished {
    work.lines.last() is some(last)
      and step(nameless(last.term), method.order, definitions) is not :gives(_)
  }

  claim if result.finding is :came_back(_) {
    never_finishes(nameless(work.lines[0].term), method.order, definitions)
  }

  claim result.steps
    == steps_in(
      work.lines,
      if result.finding is :wrong(at) { at - 1 } else { work.lines.size - 1 },
      method,
      definitions,
    ).count

  taken = steps_by_line(work.lines, method, definitions)
  finding: Finding = if taken.size < work.lines.size {
    :wrong(taken.size)
  } else if work.error is some(error) {
    :unreadable(error)
  } else if work.lines.last() is some(last) {
    match outlook(last.term, method.order, definitions) {
      :fails_with(fault) => :failed(fault)
      :finished => :finished
      :goes_on => if loop_start(work.lines, taken, method, definitions) is some(at) {
        :came_back(at)
      } else {
        :unfinished
      }
    }
  } else {
    :empty
  }

  Judgement { finding, steps: taken.sum() }
}

// How many steps each line takes. It stops short of the first line that neither takes the order's
// steps, nor restates the line before it. Restating is allowed, since courses teach renaming a
// parameter on a line of its own. But a plain copy is taken for a step if rewriting some part would
// give it.
fn steps_by_line(lines: [Line], method: Method, definitions: Definitions) -> List<Int> {
  proved require every line in lines { size_of(nameless(line.term)) <= max_parts }
  claim result.size == lines.size or is_first_wrong(lines, result.size, method, definitions)
  claim every at in 1..result.size { follows(lines[at - 1], lines[at], method, definitions) }
  claim every at in 1..result.size {
    result[at] == steps_of(lines[at - 1], lines[at], method, definitions)
  }

  claim result.sum() == steps_in(lines, result.size - 1, method, definitions).count

  if lines.is_empty() { return [] }
  var taken: List<Int> = [0], was_repeat = false
  for at in 1..lines.size {
    // Every line so far has its count.
    invariant taken.size == at

    // Each of them is right, so a line that stops the loop is the first wrong one.
    invariant every done in 1..at { follows(lines[done - 1], lines[done], method, definitions) }
    invariant if was_repeat {
      taken[at - 1] == steps_of(lines[at - 1], lines[at - 1], method, definitions)
    }

    before = lines[at - 1].term
    line = lines[at]
    is_repeat = line.term.is_same_as(before)

    // Brief work can take a long search, which a run of the same expression needs only once.
    steps = if is_repeat and was_repeat {
      taken[at - 1]
    } else {
      method.steps_to(before, line.term, definitions)
    }

    if steps == 0 {
      if not is_repeat { break }
      if line.is_copy and idle_place(before, definitions) is not none { break }
    }

    taken.push(steps)
    was_repeat = is_repeat
  }

  taken
}

// The index of the earliest line that right work has come back to.
fn loop_start(lines: [Line], taken: [Int], method: Method, definitions: Definitions) -> Size? {
  proved require taken.size == lines.size,
    every at in 1..lines.size {
      taken[at] == steps_of(lines[at - 1], lines[at], method, definitions)
    }

  proved require not has_wrong_step(lines, method, definitions)
  claim if result is some(at) { comes_back_to(lines, at, method, definitions) }
  claim every at in 0..(result else lines.size) {
    not comes_back_to(lines, at, method, definitions)
  }

  claim if result is not none {
    never_finishes(nameless(lines[0].term), method.order, definitions)
  }

  last = try lines.last()
  earliest = try lines.find_where(line => line.term.is_same_as(last.term))
  for at in earliest + 1..lines.size {
    if taken[at] > 0 {
      proof coming_back_never_finishes(lines, earliest, at, method, definitions)
      return earliest
    }
  }

  none
}
