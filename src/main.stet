// cranes [FILE]
//
// Reads a yard from the file or from standard input, and prints a plan for its two cranes.
import cli
import io
import system
import ./boxes
import ./motion
import ./parking
import ./plan { Plan }
import ./planner
import ./readiness
import ./report
import ./tally { Figures }
import ./yard { Yard }
import ./yard_file

// A plan is printed only if it's safe in the yard that was read, and its figures are true of it.
claim before print_report(yard, plan, figures) {
  last yard_file.parse returned parsed
    and parsed == yard
    and motion.moves_safely(yard, plan)
    and boxes.handles_safely(yard, plan.legs())
    and readiness.respects_ready_times(yard, plan)
    and parking.ends_parked(yard, plan)
    and figures.are_true_of(yard, plan, plan.legs())
}

// No plan is printed if a box is due more than 12 hours before the start.
claim before print_report(yard, _, _) {
  every move in yard.moves { yard.start - move.due <= 12 * 60 * 60 }
}

// Nor if a ready time is more than 12 hours before the start, or 12 hours after its due time.
claim before print_report(yard, _, _) {
  every move in yard.moves {
    every time in [move.from_ready, move.to_ready] {
      if time is some(ready) {
        yard.start - 12 * 60 * 60 <= ready <= move.due + 12 * 60 * 60
      }
    }
  }
}

// All other output is about the command line, such as its help.
claim never uses Stdout except [print_report, cli.read, cli.report]

type Effort = Int where 0 <= it <= 1_000_000_000

// Shares container moves between two yard cranes that can't pass each other.
data Options {
  file: cli.FileOrDash?,    // the yard and its moves (standard input if it's left out)
  effort: Effort = 20_000,  // how hard to search, where 0 skips the search
}

Options is cli.Cli { file as "FILE", effort as "--effort N" }

// Prints the message on standard error, with any control characters escaped, and returns the code.
fn report_error(exit_code: u8, message: Str) -> u8 {
  io.report(exit_code, "cranes: {system.unquoted_line(message)}")
}

fn print_report(yard: Yard, plan: Plan, figures: Figures) {
  claim if succeeds { io.printed() == report.render(yard, plan, figures).bytes }

  output = report.render(yard, plan, figures)
  io.with_stdout(add => add(output))
}

fn main() -> u8 {
  claim result != 0 or print_report returned _ or cli.report called

  options = cli.read<Options>("cranes") catch e { return cli.report(e) }
  path = if options.file is some(file) { file.path() } else { none }
  input = io.reader_or_stdin(path).read_all() catch e { return report_error(2, "{e}") }
  text = input.utf8() else return report_error(1, "the input isn't UTF-8 text")
  yard = yard_file.parse(text) catch mistake {
    place = if mistake.line_number is some(number) { "line {number}: " } else { "" }
    return report_error(1, place + mistake.message)
  }

  plan = planner.make_plan(yard, options.effort)
  print_report(yard, plan, Figures.of(yard, plan)) catch e {
    return report_error(3, "the output is incomplete: {e}")
  }

  0
}
