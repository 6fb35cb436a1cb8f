// The `step` command: prints a reduction, and marks the part that each step rewrites.
import ./names
import ./printer { Marked, print_marked }
import ./reduction { Ending, Reduction }
import ./semantics { Steps, after, never_finishes }
import ./wording { action, describe_ending, margin, underline, unknowns_note }

// Carets no longer line up once a terminal wraps a line, so there the part is highlighted too.
pub type Style = plain | highlighted

pub fn list_steps(take reduction: Reduction, style: Style, print: fn(Str)) -> Ending {
  spec start = old reduction.start
  spec order = old reduction.order
  spec definitions = old reduction.definitions
  claim any steps: Steps {
    after(steps.count, start, order, definitions) is some(last)
      and result.is_true(last, order, definitions)
  }

  claim if result is :repeats(_) { never_finishes(start, order, definitions) }

  loop {
    for (from, to) in reduction.settle_names() {
      print("#  (the parameter {from} becomes {to}, or it would capture another {from})")
    }

    before = copy reduction.term
    written = names.to_syntax(before)
    steps = reduction.steps
    progress = reduction.advance()
    if progress is :rewrote(place) | :ended(:failed(_, place)) {
      marked = print_marked(written, place)
      print(margin(steps) + styled(marked, style))
      print(
        underline(marked, if progress is :rewrote(_) { action(before, place) } else { "error" })
      )
    } else {
      print(margin(steps) + printer.print(written))
    }

    if progress is :ended(ending) {
      count = steps.with_noun("step", "steps")
      print("# After {count} {reduction.order.title}: {describe_ending(ending)}.")
      if unknowns_note(before, reduction.definitions) is some(note) { print(note) }
      return ending
    }
  }
}

const bold_underline = "\u{1b}[1;4m"
const reset = "\u{1b}[0m"

fn styled(marked: Marked, style: Style) -> Text {
  Marked { text, start, end } = marked
  match style {
    :plain => text
    :highlighted => "{text[..start]}{bold_underline}{text[start..end]}{reset}{text[end..]}"
  }
}
