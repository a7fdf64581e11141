// The command: reads a household as JSON, and prints the month's plan.
import cli
import io
import system
import ./household
import ./plan
import ./report

// Divides a parent's bills and errands among siblings, by what each can spare.
data Options {
  file: cli.FileOrDash,  // the household as JSON, or - for standard input
  effort: Effort = 1,    // search N times as long before giving up on a need
}

// The limit keeps the effort inside 64 bits.
type Effort = Int where 1 <= it <= 1_000_000_000

Options is cli.Cli { file as "FILE", effort as "--effort N" }

// Returns the exit code, which is 1 if an essential need is uncovered.
fn run(options: Options) -> u8 {
  claim before plan.make(_, effort) { effort == options.effort * plan.default_effort }
  claim if succeeds {
    any plan.make(planned, _) returned given { result == exit_code_for(planned, given) }
  }

  family = household.read(io.reader_or_stdin(options.file.path()).read_all())
  made = plan.make(family, plan.default_effort * options.effort)
  io.write_stdout(report.text(family, made))
  if made.coverage[..family.essential.size].any(row => row.uncovered > 0) { 1 } else { 0 }
}

// The reason doesn't matter, so a need that the search gave up on counts as uncovered too.
spec fn exit_code_for(family: household.Household, made: plan.Plan) -> Int {
  is_covered = every i in 0..family.essential.size { made.coverage.get(i)?.uncovered == 0 }
  if is_covered { 0 } else { 1 }
}

fn main() -> u8 {
  options = cli.read<Options>("parent-care") catch e { return cli.report(e) }
  run(options) catch e { io.report(2, "parent-care: {system.unquoted_line("{e}")}") }
}
