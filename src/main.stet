// The command line: reads the arguments and files, and chooses the exit code.
import cli
import io
import scan
import system
import terminal
import ./checking
import ./comparison
import ./definitions { Definitions }
import ./expressions
import ./hand_ins
import ./listing
import ./orders { Order }
import ./reduction { Reduction }
import ./reports
import ./sheets { Sheet }
import ./spacing
import ./terms { Term }

// Rewrites a functional program one step at a time. An expression looks like
// '(\x. if x < 0 then 0 else x * x) (1 + 2)', and a definition like 'square x = x * x'.
data Options {
  definitions: List<cli.File>,  // read definitions from this file
  command: Command,
}

type Command =
  | step(expression: Text, StepOptions)  // print each step, and mark the part that it rewrites
  | compare(expression: Text, CompareOptions)  // count the steps in each order
  // find the first wrong step in a file, or in - for stdin
  | check(work: cli.FileOrDash, CheckOptions)
  | mark(sheet: cli.File, file: Files, MarkOptions)  // mark each student's file against a sheet

type Files = List<cli.File> where it.size > 0

data StepOptions {
  order: Order = :value,   // the evaluation order
  max_steps: Size = 1000,  // give up after this many steps
}

data CompareOptions {
  max_steps: Size = 100_000,  // give up on an order after this many steps
}

data CheckOptions {
  order: Order,  // the evaluation order that the work should follow
}

data MarkOptions {
  csv: Bool,  // print just the points, with a row for each file
}

Options is cli.Cli { definitions as "-d --definitions FILE", command as "COMMAND" }
CheckOptions is cli.Cli { order as "-o --order" }
StepOptions is cli.Cli { order as "-o --order" }

table Status | exit_code: u8 {
  success    | 0
  wrong      | 1
  bad_input  | 2
  unfinished | 3
}

data BadInput { message: Text }

fn complain(message: Str) { io.print_error("stepper: {message}") }

fn unreadable(source: Str, error: scan.ParseError) -> BadInput {
  BadInput { message: "{source}:{error.line}:{error.column}: {error.message}" }
}

fn read_text(path: Path?, name: Str) -> Text {
  bytes = io.reader_or_stdin(path).read_all() catch e {
    fail BadInput { message: "{e.unquoted()}" }
  }

  text = bytes.utf8() else fail BadInput { message: "{name}: the text isn't UTF-8" }
  spacing.with_plain_spaces(spacing.with_plain_lines(text))
}

fn read_definitions(files: [cli.File]) -> Definitions {
  var definitions = Definitions.empty()
  for file in files {
    text = read_text(file.path(), file.text())
    definitions = Definitions.parse(text, definitions) catch e { fail unreadable(file.text(), e) }
  }

  definitions
}

fn read_expression(text: Str) -> Term {
  expressions.parse(spacing.with_plain_spaces(text)) catch e { fail unreadable("expression", e) }
}

// A misspelled name is a valid unknown, so the teacher is told of each.
fn read_sheet(file: cli.File, definitions: Definitions) -> Sheet {
  text = read_text(file.path(), file.text())
  sheet = Sheet.parse(text, definitions) catch e { fail unreadable(file.text(), e) }
  for _, exercise in sheet.exercises {
    unknowns = definitions.reachable_unknowns(exercise.start)
    if unknowns.is_empty() { continue }
    complain("{file.text()}:{exercise.line_number}: not defined: {unknowns.join(", ")}")
  }

  sheet
}

fn step(start: Term, options: StepOptions, definitions: Definitions) -> Status {
  proved require start.is_printable()

  reduction = Reduction(start, options.order, definitions, options.max_steps)
  style: listing.Style = if terminal.palette(:output) == :plain { :plain } else { :highlighted }
  match listing.list_steps(reduction, style, line => Console.print(line)) {
    :finished => :success
    :failed(_, _) => :wrong
    :repeats(_) | :too_large | :out_of_steps => :unfinished
  }
}

fn check(work: cli.FileOrDash, order: Order, definitions: Definitions) -> Status {
  text = read_text(work.path(), work.text())
  report = checking.check(text, order, definitions) catch e { fail unreadable(work.text(), e) }
  Console.print(report.text)
  match report.grade {
    :complete => :success
    :wrong => :wrong
    :unfinished => :unfinished
  }
}

fn mark(sheet: Sheet, files: [cli.File], options: MarkOptions, definitions: Definitions) -> Status {
  if options.csv { Console.print(reports.csv_header(sheet)) }
  var status = Status.success
  for file in files {
    text = read_text(file.path(), file.text()) catch e {
      complain(e.message)
      status = :bad_input
      continue
    }

    hand_in = hand_ins.mark(text, sheet, definitions)
    report = if options.csv {
      reports.csv_row(file.text(), hand_in)
    } else {
      reports.report(file.text(), hand_in, sheet)
    }

    // A name's text has an escape for each byte that isn't UTF-8.
    Stdout.write(system.raw_name_bytes("{report}\n"))
  }

  status
}

fn run(options: Options) -> Status {
  definitions = read_definitions(options.definitions)
  match options.command {
    :step(expression, its) => step(read_expression(expression), its, definitions)
    :compare(expression, its) => {
      Console.print(comparison.compare(read_expression(expression), definitions, its.max_steps))
      :success
    }
    :check(work, its) => check(work, its.order, definitions)
    :mark(sheet, files, its) => mark(read_sheet(sheet, definitions), files, its, definitions)
  }
}

fn main() -> u8 {
  options = cli.read<Options>("stepper") catch e { return cli.report(e) }
  status = run(options) catch e {
    complain(e.message)
    Status.bad_input
  }

  status.exit_code
}
