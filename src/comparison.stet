// The `compare` command: reduces one expression in each order, and compares the step counts.
import unicode
import ./definitions { Definitions }
import ./expressions
import ./orders { Order }
import ./reduction { Ending, Reduction }
import ./semantics { after, never_finishes }
import ./terms { Term, nameless }
import ./wording

type Run { order: Order, steps: Int, last: Term, ending: Ending }
  claim @last.is_printable()

fn Run.new(start: Term, order: Order, definitions: Definitions, max_steps: Size) -> Run {
  proved require start.is_printable()
  claim result.order == order
  claim after(result.steps, nameless(start), order, definitions) == nameless(result.last)
  claim result.ending.is_true(nameless(result.last), order, definitions)
  claim if result.ending is :repeats(_) { never_finishes(nameless(start), order, definitions) }

  var reduction = Reduction(start, order, definitions, max_steps)
  ending = reduction.finish()
  Run { order, steps: reduction.steps, last: reduction.term, ending }
}

pub fn compare(start: Term, definitions: Definitions, max_steps: Size) -> Text {
  proved require start.is_printable()

  runs = Order.all.map(order => Run(start, order, definitions, max_steps))
  var rows: List<List<Text>> = [["order", "steps", "result"]]
  for run in runs { rows.push([run.order.name, "{run.steps}", run.outcome()]) }
  notes = Set.of(runs.filter_map(run => wording.unknowns_note(run.last, definitions)))
  lines: List<Text> = [unicode.format_table(rows, [:left, :right]), conclusion(runs)]
  (lines + notes.keys()).join("\n")
}

fn Run.outcome(self) -> Text {
  if @ending == :finished {
    expressions.show(@last)
  } else {
    "# {wording.describe_ending(@ending)}"
  }
}

// An order that didn't finish can't win, however soon it stopped.
fn conclusion(runs: [Run]) -> Text {
  finished = runs.filter(run => run.ending == :finished)
  best = finished.min_by(run => run.steps) else return "No order finished."
  winners = finished.filter(run => run.steps == best.steps).map(run => run.order.name).join(", ")
  caveat = if finished.all(run => run.last.is_same_as(best.last)) {
    ""
  } else {
    " The results differ, because the orders stop at different points."
  }

  "Fewest steps to finish: {winners}.{caveat}"
}
