// The words and lines that more than one command prints. Every line that isn't an expression is a
// comment, so that a printed reduction reads back in.
import ./definitions { Definitions }
import ./places { Place }
import ./printer { Marked }
import ./reduction { Ending }
import ./syntax { max_parts }
import ./terms { Term }

// What goes before the expression that this many steps lead to.
pub fn margin(steps: Int) -> Str {
  if steps == 0 { "   " } else { "-> " }
}

// The line that goes below an expression and its margin.
pub fn underline(marked: Marked, note: Str) -> Text {
  "#  {" ".repeat(marked.start)}{"^".repeat(marked.end - marked.start)} {note}"
}

// Says what rewriting this place does.
pub fn action(term: Term, place: Place) -> Text {
  redex = places.get(term, place) else panic("the term has no such place")
  match redex {
    :apply(:lambda(parameter, _), _) => "substitute for {parameter}"
    :apply(:constant(_), _) => "make the call"
    :apply(_, _) | :free(_) => "use the definition of {called_name(redex)}"
    :operation(_, _, _) => "calculate"
    :conditional(_, _, _) => "choose a branch"
    :constant(_) | :bound(_) | :lambda(_, _) => panic("this term has no rule")
  }
}

fn called_name(call: Term) -> Text {
  match call {
    :free(name) => name
    :apply(function, _) => called_name(function)
    else => panic("this isn't a call of a name")
  }
}

pub fn describe_ending(ending: Ending) -> Text {
  match ending {
    :finished => "finished"
    :failed(fault, _) => "failed, as {fault.message}"
    :repeats(1) => "never finishes, as the next step gives the same expression"
    :repeats(period) => "never finishes, as it repeats every {period.with_noun("step", "steps")}"
    :too_large => "gave up, as the next expression has more than {max_parts.with_commas()} parts"
    :out_of_steps => "gave up, at the limit that --max-steps sets"
  }
}

// A misspelled name is a valid unknown, which stops a reduction early with no error.
pub fn unknowns_note(term: Term, definitions: Definitions) -> Text? {
  unknowns = definitions.unknowns(term)
  if unknowns.is_empty() { none } else { "# Not defined: {unknowns.join(", ")}." }
}
