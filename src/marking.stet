// Gives one exercise's work its verdict and its points.
part proofs/marking

import ./definitions { Definitions }
import ./error_word { as_meant, restate_errors }
import ./exercise_start { starts_from, work_from }
import ./judging { judge }
import ./methods { Method }
import ./mistakes { Mistake }
import ./semantics { Steps, after, never_finishes, step }
import ./sheets { Exercise }
import ./student_work { Line, Work }
import ./terms { Term, nameless }
import ./work_rules {
  follows, has_wrong_step, is_complete, is_first_wrong, is_renumbered, steps_in,
}

pub type Verdict =
  | right
  | wrong(line_number: Int, mistake: Mistake?)
  | unfinished
  | unreadable(line_number: Int)
  | missing

pub data Mark { points: Int, verdict: Verdict }

// `written` is as `exercise_start.read_from` gives it.
pub fn mark(exercise: Exercise, written: Work, definitions: Definitions) -> Mark {
  proved require every line in written.lines { line.term.is_printable() }
  proved require starts_from(exercise.start, written)
  spec lines = judged_lines(exercise, written.lines, definitions)
  spec is_wrong = has_wrong_step(lines, exercise.method, definitions)
  spec is_right = not written.lines.is_empty()
    and written.error is none
    and not is_wrong
    and is_complete(lines, exercise.method, definitions)
  claim 0 <= result.points <= exercise.points
  claim (result.points == exercise.points) == is_right
  claim (result.verdict is :right) == is_right
  claim if written.lines.is_empty() { result.points == 0 }
  claim if not is_right {
    every end in 1..lines.size + 1 {
      if is_first_wrong(lines, end, exercise.method, definitions)
          or (end == lines.size and not is_wrong) {
        result.points
          == share_for(exercise, steps_in(lines, end - 1, exercise.method, definitions).count)
      }
    }
  }

  // Nobody gets full points without the exercise's real answer, unless it has none.
  claim if result.points == exercise.points {
    lines.last() is some(last)
      and (ends_at(exercise, last.term, definitions)
        or never_finishes(nameless(exercise.start), exercise.method.order, definitions))
  }

  if written.lines.is_empty() { return Mark { points: 0, verdict: :missing } }

  work = restate_errors(written, exercise.method.order, definitions)
  judged = judge(work, exercise.method, definitions)
  verdict: Verdict = match judged.finding {
    :failed(_) | :finished | :came_back(_) => {
      proof judging.right_work_is_reached(work.lines, exercise.method, definitions)
      return Mark { points: exercise.points, verdict: :right }
    }
    :wrong(at) => {
      line = work.lines[at]
      mistake = mistakes.diagnose(work.lines[at - 1].term, line.term, exercise.method, definitions)
      :wrong(line.number, mistake)
    }
    :unreadable(error) => :unreadable(error.line)
    :unfinished => :unfinished
    :empty => panic("the exercise is its first line")
  }

  Mark { points: partial_points(exercise, judged.steps), verdict }
}

spec fn judged_lines(exercise: Exercise, written: [Line], definitions: Definitions) -> [Line] {
  as_meant(written, exercise.method.order, definitions)
}

fn partial_points(exercise: Exercise, steps: Int) -> Int {
  require steps >= 0
  claim result == share_for(exercise, steps)

  if exercise.length == 0 { return 0 }
  min(exercise.points * steps / exercise.length, exercise.points - 1)
}

// What work that isn't right and complete earns for its right steps.
spec fn share_for(exercise: Exercise, steps: Int) -> Int {
  if exercise.length == 0 { return 0 }
  if steps >= exercise.length {
    exercise.points - 1
  } else {
    exercise.points * steps / exercise.length
  }
}

// The exercise's reduction gets to this expression, and no further.
spec fn ends_at(exercise: Exercise, last: Term, definitions: Definitions) -> Bool {
  order = exercise.method.order
  step(nameless(last), order, definitions) is not :gives(_) and any steps: Steps {
    after(steps.count, nameless(exercise.start), order, definitions) == nameless(last)
  }
}

// Work with full points has only what the exercise's reduction reaches, unless that fails. So no
// other exercise's points can be had by writing `error`.
pub proof fn error_needs_a_failure(
  exercise: Exercise,
  written: Work,
  at: Size,
  definitions: Definitions,
) {
  require every line in written.lines { line.term.is_printable() }
  require starts_from(exercise.start, written), at < written.lines.size

  spec order = exercise.method.order
  claim if mark(exercise, written, definitions) returns given and given.points == exercise.points {
    any steps: Steps {
      after(steps.count, nameless(exercise.start), order, definitions) is some(reached)
        and (reached == nameless(written.lines[at].term)
          or step(reached, order, definitions) is :goes_wrong(_))
    }
  }

  lines = judged_lines(exercise, written.lines, definitions)
  if not has_wrong_step(lines, exercise.method, definitions) {
    judging.is_reached(lines, at, exercise.method, definitions)
  }
}

// Making an exercise brief never lowers anyone's points.
pub proof fn brief_never_lowers_points(
  plain: Exercise,
  brief: Exercise,
  written: Work,
  definitions: Definitions,
) {
  require every line in written.lines { line.term.is_printable() }
  require starts_from(plain.start, written)
  require not plain.method.is_brief, brief.method == Method { ..plain.method, is_brief: true }
  require brief.start == plain.start, brief.points == plain.points, brief.length == plain.length
  claim if mark(plain, written, definitions) returns as_plain
      and mark(brief, written, definitions) returns as_brief {
    as_brief.points >= as_plain.points
  }

  if written.lines.is_empty() { return }
  lines = judged_lines(plain, written.lines, definitions)
  plain_end = right_lines(lines, lines.size, plain.method, definitions)
  brief_end = right_lines(lines, lines.size, brief.method, definitions)
  judging.brief_follows(lines, plain.method, brief.method, definitions)
  judging.brief_counts_no_fewer(
    lines,
    plain_end - 1,
    brief_end - 1,
    plain.method,
    brief.method,
    definitions,
  )
  plain_steps = steps_in(lines, plain_end - 1, plain.method, definitions).count
  brief_steps = steps_in(lines, brief_end - 1, brief.method, definitions).count
  share_grows(plain, plain_steps, brief_steps)
  prove if is_complete(lines, plain.method, definitions) {
    is_complete(lines, brief.method, definitions)
  }
}

// Which expressions share a line makes no difference to the points.
pub proof fn sharing_keeps_points(
  exercise: Exercise,
  apart: Work,
  shared: Work,
  definitions: Definitions,
) {
  require every line in apart.lines { line.term.is_printable() }
  require every line in shared.lines { line.term.is_printable() }
  require is_renumbered(apart.lines, shared.lines)
  require (apart.error is none) == (shared.error is none)
  claim if work_from(exercise.start, apart) returns started_apart
      and work_from(exercise.start, shared) returns started_shared
      and mark(exercise, started_apart, definitions) returns one
      and mark(exercise, started_shared, definitions) returns other {
    one.points == other.points
  }

  lines = judged_lines(exercise, work_from(exercise.start, apart).lines, definitions)
  others = judged_lines(exercise, work_from(exercise.start, shared).lines, definitions)
  judging.numbers_are_ignored(lines, others, exercise.method, definitions)
  end = right_lines(lines, lines.size, exercise.method, definitions)
  prove steps_in(lines, end - 1, exercise.method, definitions)
    == steps_in(others, end - 1, exercise.method, definitions)
}
