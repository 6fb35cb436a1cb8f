// Files of definitions, such as `square x = x * x`.
part proofs/definitions

import ./names
import ./orders { Order }
import ./parser
import ./semantics { Steps, after, outcome_of, step }
import ./shapes { Shape, function_count, has_name, is_closed }
import ./syntax { has_good_names, max_parts }
import ./terms { Term, is_well_named, nameless }
import ./tokens { Tokens }

// `term` has a function for each parameter, so square's is `\x. x * x`.
type Definition { parameter_count: Size, term: Term }
  claim function_count(nameless(@term)) >= @parameter_count
  claim is_closed(nameless(@term), 0)
  claim is_well_named(@term)

pub type Definitions { by_name: Map<Text, Definition> = Map(), most_parameters: Size = 0 }
  claim every _, definition in @by_name { definition.parameter_count <= @most_parameters }

pub fn Definitions.empty() -> Definitions { Definitions {} }

// A definition starts in the first column, and goes on over any indented lines. The result
// has this file's definitions, and those of the `earlier` files.
pub fn Definitions.parse(text: Str, take earlier: Definitions = Definitions {}) -> Definitions {
  source = tokens.split(text)
  var definitions = earlier, start: Size = 0
  for end in 1..=source.items.size {
    if end < source.items.size and not source.starts_line(end) { continue }
    definitions.add(source, start, end)
    start = end
  }

  definitions
}

fn Definitions.add(edit self, source: Tokens, start: Size, end: Size) {
  items = source.items[start..end]
  (:name(name), some(equals)) = (items[0], items.find(:symbol(:define)))
    else fail source.error_at(start, "expected a definition, such as `square x = x * x`")
  if @by_name.has(name) { fail source.error_at(start, "`{name}` is already defined") }
  if equals > max_parts {
    fail source.error_at(start, "`{name}` has too many parameters")
  }

  var parameters = List<Text>()
  for at in start + 1..start + equals {
    invariant every earlier in parameters { tokens.is_name(earlier) }

    :name(parameter) = source.items[at] else fail source.error_at(at, "expected a parameter's name")
    if parameters.has(parameter) {
      fail source.error_at(at, "`{parameter}` is already a parameter")
    }

    parameters.push(parameter)
  }

  var function = parser.parse_range(source, start + equals + 1, end)
  for at, parameter in reverse parameters {
    invariant names.leading_parameters(function) >= parameters.size - at

    function = :lambda(parameter, function)
  }

  @by_name[name] = Definition { parameter_count: parameters.size, term: names.resolve(function) }
  @most_parameters = max(@most_parameters, parameters.size)
}

pub fn Definitions.term_for(self, name: Str) -> Term? { (try @by_name.get(name)).term }

// The term's free names that have no definition.
pub fn Definitions.unknowns(self, term: Term) -> List<Text> {
  var found = Set<Text>()
  term.add_free_names_to(edit found)
  @undefined_among(found)
}

fn Definitions.undefined_among(self, take found: Set<Text>) -> List<Text> {
  var unknowns = found.into_list()
  unknowns.retain(name => not @by_name.has(name))
  unknowns
}

// The term's unknowns, and then those of each definition that it names, directly or through others.
pub fn Definitions.reachable_unknowns(self, term: Term) -> List<Text> {
  claim every name in result { not @by_name.has(name) }

  // No reduction of the term meets any other.
  claim every order: Order, steps: Steps, name: Text {
    if after(steps.count, nameless(term), order, self) is some(reached)
        and has_name(reached, name) {
      @by_name.has(name) or result.has(name)
    }
  }

  var found = Set<Text>(), visited = 0
  term.add_free_names_to(edit found)
  while visited < found.size {
    invariant 0 <= visited <= found.size and has_only(nameless(term), found)
    invariant every at in 0..visited {
      if @by_name.get(found.key_at(at)) is some(done) { has_only(nameless(done.term), found) }
    }

    if @by_name.get(found.key_at(visited)) is some(definition) {
      definition.term.add_free_names_to(edit found)
    }

    visited += 1
  }

  prove @keep_to(found)
  prove every order: Order, steps: Steps {
    if after(steps.count, nameless(term), order, self) is some(reached) { has_only(reached, found) }
  } by {
    @steps_keep_names(steps.count, nameless(term), order, found)
  }

  @undefined_among(found)
}

// A call of a defined name that has no argument too many. `arguments` has the last one first, and
// `body` is what's inside the parameters that they're for.
pub spec data Call { body: Shape, arguments: List<Shape>, missing: Int }

pub spec fn Definitions.call_of(self, shape: Shape) -> Call? {
  claim if result is some(call) {
    0 <= call.missing <= function_count(call.body) and is_closed(call.body, call.arguments.size)
  }

  match shape {
    :free(name) => {
      definition = try @by_name.get(name)
      Call { body: nameless(definition.term), arguments: [], missing: definition.parameter_count }
    }
    :apply(function, argument) => {
      call = try @call_of(function)
      if call.missing == 0 { return none }
      :lambda(body) = call.body else return none
      Call { body, arguments: [argument] + call.arguments, missing: call.missing - 1 }
    }
    else => none
  }
}

proof fn Definitions.calls_are_short(self, shape: Shape) {
  claim if @call_of(shape) is some(call) { call.missing <= @most_parameters }
}

// How many more arguments a call of a defined name needs. It's none if `call` isn't such a call, or
// has too many.
pub fn Definitions.missing_arguments(self, call: Term, given: Size = 0) -> Size? {
  claim if @call_of(nameless(call)) is some(found) and found.missing >= given {
    result is some(missing) and missing == found.missing - given
  } else {
    result is none
  }

  proof if call is :apply(function, _) { @calls_are_short(nameless(function)) }
  match call {
    :free(name) => Size.of((try @by_name.get(name)).parameter_count - given)
    // The guard saves walking down a long row of arguments again from each of them.
    :apply(function, _) if given < @most_parameters => @missing_arguments(function, given + 1)
    else => none
  }
}
