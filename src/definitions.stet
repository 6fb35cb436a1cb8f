// A file of definitions, such as `square x = x * x`.
import ./names
import ./parser
import ./syntax { max_parts }
import ./terms { Term }
import ./tokens { Tokens }

// `term` has a function for each parameter, so square's is `\x. x * x`.
data Definition { parameter_count: Size, term: Term }

pub type Definitions { by_name: Map<Text, Definition> = Map(), most_parameters: Size = 0 }

pub fn Definitions.empty() -> Definitions { Definitions {} }

// A definition starts in the first column, and goes on over any indented lines.
pub fn Definitions.parse(text: Str) -> Definitions {
  source = tokens.split(text)
  var definitions = Definitions {}, start: Size = 0
  for end in 1..=source.items.size {
    if end < source.items.size and not source.starts_line(end) { continue }
    definitions.add(source, start, end)
    start = end
  }

  definitions
}

fn Definitions.add(edit self, source: Tokens, start: Size, end: Size) {
  items = source.items[start..end]
  (:name(name), some(equals)) = (items[0], items.find(:symbol(:define)))
    else fail source.error_at(start, "expected a definition, such as `square x = x * x`")
  if @by_name.has(name) { fail source.error_at(start, "`{name}` is already defined") }
  if equals > max_parts {
    fail source.error_at(start, "`{name}` has too many parameters")
  }

  var parameters = List<Text>()
  for at in start + 1..start + equals {
    :name(parameter) = source.items[at] else fail source.error_at(at, "expected a parameter's name")
    if parameters.has(parameter) {
      fail source.error_at(at, "`{parameter}` is already a parameter")
    }

    parameters.push(parameter)
  }

  var function = parser.parse_range(source, start + equals + 1, end)
  for parameter in reverse parameters { function = :lambda(parameter, function) }
  @by_name[name] = Definition { parameter_count: parameters.size, term: names.resolve(function) }
  @most_parameters = max(@most_parameters, parameters.size)
}

pub fn Definitions.term_for(self, name: Str) -> Term? { (try @by_name.get(name)).term }

// The term's free names that have no definition.
pub fn Definitions.unknowns(self, term: Term) -> List<Text> {
  var found = Set<Text>()
  term.for_each(part => if part is :free(name) and not @by_name.has(name) { found.add(name) })
  found.keys()
}

// How many more arguments a call of a defined name needs. It's none if `call` isn't such a call, or
// has too many.
pub fn Definitions.missing_arguments(self, call: Term, given: Size = 0) -> Size? {
  match call {
    :free(name) => Size.of((try @by_name.get(name)).parameter_count - given)
    // The guard saves walking down a long row of arguments again from each of them.
    :apply(function, _) if given < @most_parameters => @missing_arguments(function, given + 1)
    else => none
  }
}
