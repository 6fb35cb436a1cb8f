import random
import ./hand_ins
import ./marking_model
import ./model
import ./orders { Order }
import ./parser
import ./printer
import ./samples { defined }
import ./sheets { Sheet }

fn marked(exercise: Str, work: Str, definitions: Definitions = defined()) -> Mark {
  sheet = Sheet.parse("[1] {exercise}", definitions)
  hand_ins.mark("[1] {work}", sheet, definitions).marks[0]
}

test "work may copy the exercise out, with any bound names, or start with the first step" {
  first = each(`(\x. x + 1) 2`, `(λy. y + 1) 2`, "")
  expect marked(`name 5: (\x. x + 1) 2`, "{first}\n2 + 1\n3") == Mark { points: 5, verdict: :right }
}

test "the answer alone, or another exercise, earns nothing" {
  expect marked("name 4: square (1 + 2)", "9")
    == Mark { points: 0, verdict: :wrong(1, :several_steps(4)) }
  expect marked("name 4: square 2", "square 3\n3 * 3\n9")
    == Mark { points: 0, verdict: :wrong(1, none) }
}

test "only the steps before the first wrong or unreadable line count" {
  exercise = "value 10: 1 + 2 + 3 + 4"
  expect marked(exercise, "3 + 3 + 4\n(3 + 3) + 4\n6 + 4")
    == Mark { points: 6, verdict: :unfinished }
  expect marked(exercise, "3 + 3 + 4\n7 + 4\n11\n(")
    == Mark { points: 3, verdict: :wrong(2, :miscalculated) }
  expect marked(exercise, "3 + 3 + 4\n(\n6 + 4\n10") == Mark { points: 3, verdict: :unreadable(2) }
  expect marked(exercise, "3 + 3 + 4\n6 + 4\n10\n{each("11", "done!")}").points == 9
}

test "an exercise with no steps still has to be written" {
  expect marked("name 3: 1 / 0", "1 / 0") == Mark { points: 3, verdict: :right }
  expect marked("name 3: 1 / 0", "\n# stuck") == Mark { points: 0, verdict: :missing }
  expect marked("name 3: 1 / 0", "{each("", "1 / 0")}\n?")
    == Mark { points: 0, verdict: :unreadable(2) }
}

test "a copy that's otherwise wrong may be a whole lap of brief work" {
  work = "spin 1 loop\nspin 1 loop"
  expect marked("value 4: spin 1 loop", work).verdict == :wrong(2, :right_first)
  expect marked("value 4 brief: spin 1 loop", work).verdict == :right
}

// Calls `check` on each drawn exercise that's short enough for the model, with its length.
fn for_each_short<E>(seed: u64, order: Order, check: fn(samples.Exercise, Int) fails E) {
  samples.for_each_exercise_or_loop(seed, exercise => {
    length = model.length_of(exercise, order, marking_model.max_length) else return
    check(exercise, length)
  })
}

// Up to six lines that mostly go along the reduction, each by as many as three steps.
fn draw_work(edit rng: random.Rng, exercise: samples.Exercise, order: Order) -> List<Text> {
  path = model.lines_from_start(exercise, order, marking_model.max_length)
  var lines = List<Text>(), at = 0
  for _ in 0..rng.below(7) {
    at = min(at + [0, 1, 1, 1, 1, 2, 3][rng.below(7)], path.size - 1)
    lines.push(match rng.below(19) {
      0 => "?"
      1 => "stray"
      2 => path[rng.below(path.size)]
      3 | 4 => "({path[at]})"
      5 | 6 => "error"
      7 => "Error"
      else => path[at]
    })
  }

  lines
}

test "drawn work gets the model's points, and no fewer if it may be brief" (
  seed: u64,
  order: Order,
) {
  var rng = random.new(seed)
  for_each_short(seed, order, (exercise, length) => {
    start = printer.print(exercise.start)
    work = draw_work(edit rng, exercise, order)

    plain = marked("{order} 100: {start}", work.join("\n"), exercise.definitions).points
    brief = marked("{order} 100 brief: {start}", work.join("\n"), exercise.definitions).points
    expect plain == marking_model.points(exercise, order, false, length, work)
    expect brief == marking_model.points(exercise, order, true, length, work)
    expect brief >= plain
  })
}

test "the textbook's own lines get full points, from the model too" {
  start = `(\x1. (\g. g ((\x1. (\y. x1) f) ((\f. x) 0)) ((\y. y) x + 0) (\f. (\x. true) false)) `
    + `((\y. if 3 then false else f) (x >= 3))) y`
  exercise = samples.exercise(parser.parse(start), "f x y = y")
  work = model.lines_after(exercise, :normal, limit: 3).0
  expect marked("normal 100: {start}", work.join("\n"), exercise.definitions).points == 100
  expect marking_model.points(exercise, :normal, false, 3, work) == 100
}

test "a restatement after `error` is no copy, for the model too" {
  work: List<Text> = ["(-1) loop", "error", "((-1) loop)", "(-1) loop"]
  expect marked("name 100: {work[0]}", work.join("\n")).points == 100
  expect marking_model.points(samples.exercise(parser.parse(work[0])), :name, false, 0, work) == 100
}

const any_arrows: List<Text> = ["->", "→", "=>", "⇒", "="]

// Puts drawn arrows, spaces, comments and line ends between the expressions. Also gives the number
// of the line that each is on.
fn share_lines(edit rng: random.Rng, work: [Text], has_first_arrow: Bool) -> (Text, List<Int>) {
  first_gap = if has_first_arrow { 1 + rng.below(9) } else { 0 }
  var text = "", numbers = List<Int>()
  for expression in work {
    arrow = any_arrows[rng.below(any_arrows.size)]
    gap = if text.is_empty() { first_gap } else { rng.below(10) }
    text.add(match gap {
      0 => "\n"
      1 => "\n{arrow}"
      2 => " # {arrow} 0\n {arrow} "
      3 => " {arrow}\n"
      4 => "{arrow}# = 0\n\n{arrow} "
      5..=7 => " {arrow} "
      else => arrow
    })

    text.add(expression)
    numbers.push(text.count("\n") + 1)
  }

  (text, numbers)
}

test "drawn work gets the same verdict and points if its steps share lines" (
  seed: u64,
  order: Order,
) {
  var rng = random.new(seed)
  for_each_short(seed, order, (exercise, _) => {
    start = printer.print(exercise.start)
    work = draw_work(edit rng, exercise, order).map(line => match rng.below(4) {
      0 => line.replace(".", " ->")
      1 => line.replace(".", "->").replace(`\`, "λ").replace("!=", "/=")
      else => copy line
    })

    first_arrow = if not work.is_empty() and rng.below(2) == 0 { "= " } else { "" }
    (text, numbers) = share_lines(edit rng, work, not first_arrow.is_empty())
    for setting in ["{order} 100: {start}", "{order} 100 brief: {start}"] {
      apart = marked(setting, first_arrow + work.join("\n"), exercise.definitions)
      verdict: Verdict = match apart.verdict {
        :wrong(number, mistake) => :wrong(numbers[number - 1], mistake)
        :unreadable(number) => :unreadable(numbers[number - 1])
        else => apart.verdict
      }

      expect marked(setting, text, exercise.definitions) == Mark { points: apart.points, verdict }
    }
  })
}

test "drawn work that starts with an arrow is marked as if the exercise came before it" (
  seed: u64,
  order: Order,
) {
  var rng = random.new(seed)
  for_each_short(seed, order, (exercise, _) => {
    work = draw_work(edit rng, exercise, order).join("\n")
    if work.is_empty() { return }

    // The sheet and the student may each spell functions another way.
    start = printer.print(exercise.start).replace(`\`, [`\`, "λ"][rng.below(2)])
    gaps = ["", " ", "\n", " # = 0\n\n "]
    before = gaps[rng.below(gaps.size)]
    rest = any_arrows[rng.below(any_arrows.size)]
      + gaps[rng.below(gaps.size)]
      + work.replace(`\`, [`\`, "λ"][rng.below(2)])
    for setting in ["{order} 100: {start}", "{order} 100 brief: {start} # = 0"] {
      expect marked(setting, before + rest, exercise.definitions)
        == marked(setting, "{before}{start} {rest}", exercise.definitions)
    }
  })
}
