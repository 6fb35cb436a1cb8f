// The `step` command: prints a reduction, and marks the part that each step rewrites.
import ./names
import ./printer { print_marked }
import ./reduction { Ending, Reduction }
import ./wording { action, describe_ending, margin, underline, unknowns_note }

pub fn list_steps(take reduction: Reduction, print: fn(Str)) -> Ending {
  loop {
    for (from, to) in reduction.settle_names() {
      print("#  (the parameter {from} becomes {to}, or it would capture another {from})")
    }

    before = names.to_syntax(reduction.term)
    print(margin(reduction.steps) + printer.print(before))
    match reduction.advance() {
      :rewrote(place) =>
        print(underline(print_marked(before, place), action(names.resolve(before), place)))
      :ended(ending) => {
        if ending is :failed(_, place) { print(underline(print_marked(before, place), "error")) }
        steps = reduction.steps.with_noun("step", "steps")
        print("# After {steps} {reduction.order.title}: {describe_ending(ending)}.")
        if unknowns_note(reduction.term, reduction.definitions) is some(note) { print(note) }
        return ending
      }
    }
  }
}
