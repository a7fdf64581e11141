// The command: reads a household as JSON, and prints the month's plan or its closing statement.
import cli
import io
import json
import system
import ./household { Household, Times }
import ./plan
import ./record
import ./report
import ./statement

// Divides a parent's bills and errands among siblings, by what each can spare.
data Options {
  file: cli.FileOrDash,    // the household as JSON, or - for standard input
  effort: Effort = 1,      // search N times as long before giving up on a need
  close: cli.FileOrDash?,  // close the month, from this JSON record of what happened
}
  where not (file.path() is none and close is some(record_file) and record_file.path() is none),
    "the household and the record can't both be read from standard input"

// The limit keeps the effort inside 64 bits.
type Effort = Int where 1 <= it <= 1_000_000_000

Options is cli.Cli {
  file as "FILE", effort as "--effort N", close as "--close RECORD"
}

// Returns the exit code, which is 1 if an essential need is uncovered.
fn run(options: Options) -> u8 {
  claim before plan.make(_, effort) { effort == options.effort * plan.default_effort }
  claim if succeeds and options.close is none {
    any plan.make(planned, _) returned given {
      result == exit_code_spec(planned, given.coverage.map(row => row.uncovered))
    }
  }

  claim if succeeds and options.close is not none {
    any statement.close(ended, _) returned given {
      result == exit_code_spec(ended, given.coverage.map(row => row.uncovered))
    }
  }

  family = household.read(contents(options.file))
  if options.close is some(record_file) { return print_statement(family, record_file) }

  made = plan.make(family, plan.default_effort * options.effort)
  io.write_stdout(report.text(family, made))
  exit_code(family, made.coverage.map(row => row.uncovered))
}

fn print_statement(family: Household, record_file: cli.FileOrDash) -> u8 {
  source = contents(record_file)
  actual = record.read(source) catch e { fail UnreadableRecord { cause: e } }
  closed = statement.close(family, actual)
  io.write_stdout(report.statement_text(family, closed))
  exit_code(family, closed.coverage.map(row => row.uncovered))
}

// `uncovered` has each need's uncovered occasions. The reason doesn't matter, so a need that the
// search gave up on counts too.
fn exit_code(family: Household, uncovered: [Times]) -> u8 {
  claim result == exit_code_spec(family, uncovered)

  if uncovered[..family.essential.size].any(times => times > 0) { 1 } else { 0 }
}

spec fn exit_code_spec(family: Household, uncovered: [Times]) -> Int {
  is_covered = every i in 0..family.essential.size { uncovered.get(i) == 0 }
  if is_covered { 0 } else { 1 }
}

// Both files are JSON, so the message has to say which one to correct.
type UnreadableRecord { cause: json.Error }

UnreadableRecord is Shown {
  fn text(self) -> Text {
    // An error's own text gives just the position of an unknown field, and not its name.
    if @cause.path.is_empty() { return "the record: {@cause}" }
    "the record: {json.quote(@cause.path)}: {@cause.reason}"
  }
}

fn contents(file: cli.FileOrDash) -> List<u8> { io.reader_or_stdin(file.path()).read_all() }

fn main() -> u8 {
  options = cli.read<Options>("parent-care") catch e { return cli.report(e) }
  run(options) catch e { io.report(2, "parent-care: {system.unquoted_line("{e}")}") }
}
