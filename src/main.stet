// allowance [--all] [LOG]
//
// Feeds a log to the old meter and the new one, and reports where they differ.
import cli
import io
import system
import tasks { StopReport }
import ./event_log { Customer, EventLog }
import ./lines { BadLine }
import ./meters { OldMeterFailed }
import ./report
import ./shadow { Outcome }

// Feeds a log of grants and usage to the old meter and the new one, and reports where they differ.
// Exits with 0 if they agree, and 1 if they don't.
data Options {
  log: cli.FileOrDash?,
  shows_all: Bool,  // also print every customer's bills and closing holdings
}

Options is cli.Cli { log as "LOG", shows_all as "--all" }

data Failure { exit_code: u8, message: Text }

fn bad_input(take message: Text) -> Failure { Failure { exit_code: 2, message } }
fn unfinished(take message: Text) -> Failure { Failure { exit_code: 3, message } }

fn read_log(file: cli.FileOrDash?) -> EventLog {
  var log = EventLog()
  io.reader_or_stdin(file?.path()).each_line(line => log.add_line(line)) catch e {
    fail match e {
      BadLine(bad) => bad_input("line {log.line_count}: {bad.reason}")
      io.Error(error) => bad_input("{error}")
    }
  }

  if log.customers.is_empty() { fail bad_input("the log has no customers") }
  log
}

// It's isolated because a call to Python panics if its process dies.
fn compare(name: Str, customer: Customer) -> Outcome {
  claim if succeeds { shadow.run returned _ }

  tasks.isolated(() => shadow.run(customer)) catch e {
    fail match e {
      OldMeterFailed(failure) => unfinished("the old meter failed on {name}: {failure.reason}")
      StopReport(stop) => unfinished("a meter crashed on {name}: {stop}")
    }
  }
}

// Returns whether the meters agree.
fn run(options: Options) -> Bool {
  // There's no verdict, printed or returned, unless a customer has been through both meters.
  claim before io.write_stdout(_) { compare returned _ }
  claim if succeeds { compare returned _ }

  log = read_log(options.log)
  var outcomes = Map<Text, Outcome>()
  for name, customer in log.customers { outcomes[name] = compare(name, customer) }

  io.write_stdout(report.write(outcomes, options.shows_all)) catch e {
    fail unfinished("the report is incomplete: {e}")
  }

  outcomes.all((_, outcome) => outcome.agrees())
}

fn main() -> u8 {
  options = cli.read<Options>("allowance") catch e { return cli.report(e) }
  agrees = run(options) catch e {
    return io.report(e.exit_code, "allowance: {system.unquoted_line(e.message)}")
  }

  if agrees { 0 } else { 1 }
}
