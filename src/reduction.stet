// Takes one step after another, and works out why it has to stop.
import ./definitions { Definitions }
import ./names
import ./orders { Order, next_place, rewrite_at }
import ./places { Place }
import ./rewriting { Fault, TooLarge }
import ./syntax { max_parts }
import ./terms { Term }

pub type Ending =
  | finished
  | failed(fault: Fault, place: Place)
  | repeats(period: Int)
  | too_large
  | out_of_steps

pub type Progress = rewrote(Place) | ended(Ending)

pub type Reduction {
  pub readonly order: Order,
  pub readonly definitions: read Definitions,
  max_steps: Size,
  pub readonly term: Term,
  pub readonly steps: Size = 0,
  // One earlier term is enough to notice any cycle, if it's replaced each time the count of steps
  // doubles. That's Brent's algorithm.
  landmark: Term,
  landmark_steps: Size = 0,
}

pub fn Reduction.new(
  start: Term,
  order: Order,
  definitions: Definitions,
  max_steps: Size,
) -> Reduction {
  Reduction { order, definitions, max_steps, term: start, landmark: start }
}

pub fn Reduction.advance(edit self) -> Progress {
  spec required = next_place(old @term, old @order, old @definitions)
  claim (result == :ended(:finished)) == (required is none)
  claim if result is :rewrote(place) {
    required == place
      and @term == rewrite_at(old @term, place, @definitions)
      and @steps == old @steps + 1
  } else {
    @term == old @term and @steps == old @steps
  }

  place = next_place(@term, @order, @definitions) else return :ended(:finished)
  if @steps > @landmark_steps and @term.is_same_as(@landmark) {
    return :ended(:repeats(@steps - @landmark_steps))
  }

  next = rewrite_at(@term, place, @definitions) catch e {
    return match e {
      Fault(fault) => :ended(:failed(fault, place))
      TooLarge(_) => :ended(:too_large)
    }
  }

  if @steps == @max_steps { return :ended(:out_of_steps) }
  if next.part_count() > max_parts { return :ended(:too_large) }

  if @steps >= 2 * @landmark_steps {
    @landmark = @term
    @landmark_steps = @steps
  }

  @term = next
  @steps += 1
  :rewrote(place)
}

pub fn Reduction.finish(edit self) -> Ending {
  loop {
    if @advance() is :ended(ending) { return ending }
  }
}

// Gives each parameter the name that it's printed with, so that it won't change back on a later
// line. Returns the old and new names of those that changed.
pub fn Reduction.settle_names(edit self) -> Set<(Text, Text)> {
  claim terms.nameless(@term) == terms.nameless(old @term)

  preferred = @term.parameter_names()
  proof names.names_read_back(@term)
  @term = names.resolve(names.to_syntax(@term))
  var renamed = Set<(Text, Text)>()
  for at, chosen in @term.parameter_names() {
    if chosen != preferred[at] { renamed.add((preferred[at], chosen)) }
  }

  renamed
}
