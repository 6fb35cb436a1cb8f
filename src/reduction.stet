// Takes one step after another, and works out why it has to stop.
part proofs/reduction

import ./definitions { Definitions }
import ./names
import ./orders { Order, next_place, rewrite_at }
import ./places { Place }
import ./rewriting { Fault, TooLarge }
import ./semantics { Steps, after, never_finishes, step }
import ./shapes { Shape, size_of }
import ./syntax { max_parts }
import ./terms { Term, nameless }

pub type Ending =
  | finished
  | failed(fault: Fault, place: Place)
  | repeats(period: Int)
  | too_large
  | out_of_steps

// What it means for a reduction to end in this way at `last`.
pub spec fn Ending.is_true(self, last: Shape, order: Order, definitions: Definitions) -> Bool {
  outcome = step(last, order, definitions)
  match self {
    :finished => outcome is :no_step
    :failed(fault, _) => outcome == :goes_wrong(fault)
    :repeats(period) =>
      period >= 1 and outcome is :gives(_) and after(period, last, order, definitions) == last
    :too_large => outcome is :gives(next) and size_of(next) > max_parts
    :out_of_steps => outcome is :gives(_)
  }
}

pub type Progress = rewrote(Place) | ended(Ending)

pub type Reduction {
  pub readonly order: Order,
  pub readonly definitions: read Definitions,
  pub readonly max_steps: Size,
  pub readonly start: ProofOnly<Shape>,
  pub readonly term: Term,
  pub readonly steps: Size = 0,
  // One earlier term is enough to notice any cycle, if it's replaced each time the count of steps
  // doubles. That's Brent's algorithm.
  landmark: Term,
  landmark_steps: Size = 0,
}
  claim after(@steps, @start, @order, @definitions) == nameless(@term)
  claim after(@landmark_steps, @start, @order, @definitions) == nameless(@landmark)
  claim @landmark_steps <= @steps <= @max_steps
  claim @term.is_printable()

// It's the same reduction, perhaps further on.
pub spec fn Reduction.continues(self, earlier: Reduction) -> Bool {
  @start == earlier.start
    and @order == earlier.order
    and @max_steps == earlier.max_steps
    and identical(@definitions, earlier.definitions)
}

pub spec fn Reduction.has_ended(self, ending: Ending) -> Bool {
  ending.is_true(nameless(@term), @order, @definitions)
    and (if ending is :out_of_steps { @steps == @max_steps })
    and (if ending is :repeats(_) { never_finishes(@start, @order, @definitions) })
    and if ending is :repeats(period) {
      period <= @steps and after(@steps - period, @start, @order, @definitions) == nameless(@term)
    }
}

pub fn Reduction.new(
  start: Term,
  order: Order,
  definitions: Definitions,
  max_steps: Size,
) -> Reduction {
  proved require start.is_printable()

  Reduction {
    order,
    definitions,
    max_steps,
    start: proof_only(nameless(start)),
    term: start,
    landmark: start,
  }
}

pub fn Reduction.advance(edit self) -> Progress {
  spec required = next_place(old @term, old @order, old @definitions)
  claim (result == :ended(:finished)) == (required is none)
  claim if result is :rewrote(place) {
    required == place
      and @term == rewrite_at(old @term, place, @definitions)
      and @steps == old @steps + 1
  } else {
    @term == old @term and @steps == old @steps
  }

  claim @continues(old self)
  claim if result is :ended(ending) { @has_ended(ending) }

  place = next_place(@term, @order, @definitions) else return :ended(:finished)
  if @steps > @landmark_steps and @term.is_same_as(@landmark) {
    proof cycle_goes_on(@start, @landmark_steps, @steps, @order, @definitions)
    return :ended(:repeats(@steps - @landmark_steps))
  }

  next = rewrite_at(@term, place, @definitions) catch e {
    return match e {
      Fault(fault) => :ended(:failed(fault, place))
      TooLarge(_) => :ended(:too_large)
    }
  }

  if @steps == @max_steps { return :ended(:out_of_steps) }
  if next.part_count() > max_parts { return :ended(:too_large) }

  if @steps >= 2 * @landmark_steps {
    @landmark = @term
    @landmark_steps = @steps
  }

  @term = next
  @steps += 1
  :rewrote(place)
}

pub fn Reduction.finish(edit self) -> Ending {
  claim @continues(old self) and @has_ended(result)

  loop {
    if @advance() is :ended(ending) { return ending }
  }
}

// Gives each parameter the name that it's printed with, so that it won't change back on a later
// line. Returns the old and new names of those that changed.
pub fn Reduction.settle_names(edit self) -> Set<(Text, Text)> {
  claim nameless(@term) == nameless(old @term)
  claim @continues(old self) and @steps == old @steps

  preferred = @term.parameter_names()
  proof names.names_read_back(@term)
  @term = names.resolve(names.to_syntax(@term))
  var renamed = Set<(Text, Text)>()
  for at, chosen in @term.parameter_names() {
    if chosen != preferred[at] { renamed.add((preferred[at], chosen)) }
  }

  renamed
}
