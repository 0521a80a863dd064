// billcheck ENGLISH FRENCH
//
// Exits with 0 if the versions agree, 1 if there are problems, 2 if the input can't be used, and 3
// if the outline couldn't be written.
import cli
import io
import system
import ./bills { Bill }
import ./layout { Layout }
import ./outline
import ./phrases { Table, Tables }
import ./review { Side }
import ./swaps

// Checks that the English and French versions of a bill have the same provisions and references.
data Options {
  english: cli.File,           // the English version, as UTF-8 text
  french: cli.File,            // the French version
  problems: Bool,              // show only the provisions that have a problem
  english_phrases: cli.File?,  // a table to use in place of the built-in one
  french_phrases: cli.File?,   // the same, for the French
}

Options is cli.Cli {
  english as "ENGLISH", french as "FRENCH", problems as "-p --problems"
}

// The ways that a run can fail. Each one holds the message for the user.
type Failure = bad_input(Text) | write_failed(Text)

fn read_text(file: cli.File) -> Text {
  io.read_text(file.path()) catch e { fail Failure.bad_input(e.unquoted()) }
}

fn read_phrases(file: cli.File?, built_in: Str) -> Table {
  named = file else {
    return phrases.parse(built_in) catch _ { panic("a built-in table has a mistake") }
  }

  source = read_text(named)
  phrases.parse(source) catch e {
    fail Failure.bad_input("{named.text()}:{e.number}: {e.reason}")
  }
}

fn check_usable(file: cli.File, source: Layout) {
  if source.passages.is_empty() {
    fail Failure.bad_input("{file.text()}: no line starts with a label such as 1, (2) or (b)")
  }

  if source.bad_ranges.first() is some(range) {
    fail Failure.bad_input("{file.text()}: line {range.line}: the range {range.fault.reason}")
  }
}

fn read_sides(options: Options, tables: Tables) -> (Side, Side) {
  (first, second) = (read_text(options.english), read_text(options.french))
  bill = Bill(first, second, tables)
  check_usable(options.english, bill.english)
  check_usable(options.french, bill.french)
  sides = bill.sides(tables)
  if swaps.looks_swapped(sides, Bill(second, first, tables), tables) {
    fail Failure.bad_input("the files look swapped: the English comes first, and then the French")
  }

  sides
}

// Returns whether the versions agree.
fn run(options: Options) -> Bool {
  claim if succeeds {
    last review.review returned rows and result == review.agree(rows)
  }

  tables = Tables {
    english: read_phrases(options.english_phrases, phrases.english),
    french: read_phrases(options.french_phrases, phrases.french),
  }

  (english, french) = read_sides(options, tables)
  rows = review.review(english, french)
  io.with_stdout(print => print(outline.write(rows, options.problems))) catch e {
    fail Failure.write_failed("the outline is incomplete: {e.text()}")
  }

  review.agree(rows)
}

// Prints the message on standard error, with any control characters escaped, and returns the code.
fn report_error(exit_code: u8, message: Str) -> u8 {
  io.report(exit_code, "billcheck: {system.unquoted_line(message)}")
}

fn main() -> u8 {
  // Once the command line is accepted, only agreement exits with 0.
  claim if run called {
    (result == 0) == (run returned true) and (result == 1) == (run returned false)
  }

  options = cli.read<Options>("billcheck") catch e { return cli.report(e) }
  do_agree = run(options) catch failure {
    return match failure {
      :bad_input(message) => report_error(2, message)
      :write_failed(message) => report_error(3, message)
    }
  }

  if do_agree { 0 } else { 1 }
}
