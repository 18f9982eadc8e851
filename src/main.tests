// These tests run the real main, with the real Python, on a simulated machine. They cover how
// it's run and which logs it refuses. Those in end_to_end/ cover its reports, by subject.
import glue
import server/scenarios { CommandResult, run_command }
import ./old_meter { OldMeter }

pub fn run_on<Line: Shown>(log: [Line], options: Str = "") -> CommandResult {
  text = log.map(line => "{line}").join("\n")
  var result = CommandResult {}
  scenarios.run(main, autostart: false, files: [("log", text)], () => {
    result = run_command("{options} log")
  })

  result
}

// Running the command

test "the log may come on standard input, and a missing one is an error" with scenarios {
  scenarios.run(main, autostart: false, () => {
    expect run_command(each("", "-"), input: "2027-01-02 use a u 9 of api\r\n").stdout
      == "The meters agree on 1 customer.\n"
    expect run_command("x")
      == CommandResult { exit_code: 2, stderr: "allowance: \"x\": no such file or folder\n" }
  })
}

test "an old meter that fails gives no verdict" with scenarios {
  OldMeter.apply.answer_next(glue.LibraryError { message: "no journal" })
  expect run_on(["2027-01-01 allowance a base 5"])
    == CommandResult { exit_code: 3, stderr: "allowance: the old meter failed on a: no journal\n" }
}

const example: [u8] = embed "../examples/two_months.log"
const example_report: [u8] = embed "../examples/two_months.out"
const example_report_of_all: [u8] = embed "../examples/two_months.all.out"

test "the two-month example gives its saved reports" with scenarios {
  log = example.utf8_lossy()
  expect run_on([log]) == CommandResult { exit_code: 1, stdout: example_report.utf8_lossy() }
  expect run_on([log], "--all")
    == CommandResult { exit_code: 1, stdout: example_report_of_all.utf8_lossy() }
}

const readme: [u8] = embed "../README.md"
const readme_log: [u8] = embed "../examples/trial.log"

fn as_code_block(text: Str) -> Text {
  text.lines().map(line => if line.is_empty() { "\n" } else { "    {line}\n" }).join("")
}

test "README.md shows its example's whole log and whole report" with scenarios {
  log = readme_log.utf8_lossy()
  result = run_on([log])
  expect result.exit_code == 1
  for shown in [log, result.stdout] { expect readme.contains("\n\n{as_code_block(shown)}\n") }
}

// Logs with no customers

test "a log with no customers is refused" with scenarios {
  log = each("", "# usage export for January\n\n", "2027-01-31 month-end\n2027-02-28 month-end\n")
  options = each("", "--all")
  refusal = CommandResult { exit_code: 2, stderr: "allowance: the log has no customers\n" }
  scenarios.run(main, autostart: false, files: [("export.log", copy log)], () => {
    expect run_command("{options} export.log") == refusal
    expect run_command(options, input: log) == refusal
  })
}

test "in a log with no customers, a bad line is reported first" with scenarios {
  expect run_on(["# usage export", "2027-01-30 month-end"])
    == CommandResult { exit_code: 2, stderr: "allowance: line 2: this month ends on 2027-01-31\n" }
}

test "a log with any one customer's line gets a verdict" with scenarios {
  line = each(
    "2027-02-05 use acme u1 0 of api",
    "2027-02-05 allowance acme base 0",
    "2027-02-05 trial acme welcome 0 until 2027-02-05",
    "2027-02-05 pack acme extra 0 until 2027-02-05",
  )
  expect run_on(["2027-01-31 month-end", line])
    == CommandResult { stdout: "The meters agree on 1 customer.\n" }
}

// Bad lines

test "a bad line is named, and nothing is reported" with scenarios {
  expect run_on(["# A note", "2027-01-02 correct a u 9"]) == CommandResult {
    exit_code: 2,
    stderr: "allowance: line 2: this customer has no earlier use named \"u\"\n",
  }
}

test "a log whose lines end in CR isn't taken for one long comment" with scenarios {
  expect run_on([example.utf8_lossy().replace("\n", "\r")]) == CommandResult {
    exit_code: 2,
    stderr: "allowance: line 1: the comment has a line break that isn't LF or CR LF\n",
  }
}

test "a no-break space after a feature doesn't make it another feature" with scenarios {
  expect run_on([
    "2027-01-01 allowance a base 100",
    "2027-01-03 trial a welcome 50 until 2027-01-20 for search\u{a0}",
    "2027-01-05 use a u 30 of search",
  ])
    == CommandResult {
      exit_code: 2,
      stderr: "allowance: line 2: the line has an invisible character, U+00A0\n",
    }
}

test "a grant can't be for anything" with scenarios {
  line = each(
    "2027-01-01 trial a t 50 until 2027-01-20 for anything",
    "2027-01-01 allowance a more 100 rollover 20 for api,anything",
  )
  stderr = "allowance: line 2: \"anything\" can't be listed as a feature, "
    + "so leave \"for\" out if the grant pays for any\n"
  expect run_on(["2027-01-01 allowance a base 100", line, "2027-01-02 use a u 30 of api"])
    == CommandResult { exit_code: 2, stderr }
}

test "a canceled allowance can't be changed" with scenarios {
  log = [
    "2027-01-01 allowance acme base 100",
    "2027-01-05 cancel acme base",
    "2027-01-06 change acme base 200",
  ]
  stderr = "allowance: line 3: \"base\" has already been canceled\n"
  expect run_on(log) == CommandResult { exit_code: 2, stderr }
}

test "an allowance can't be refunded" with scenarios {
  expect run_on(["2027-01-01 allowance acme base 100", "2027-01-05 refund acme base"])
    == CommandResult {
      exit_code: 2,
      stderr: "allowance: line 2: only a pack can be refunded, and not the allowance \"base\"\n",
    }
}

test "an allowance can't be extended" with scenarios {
  log = ["2027-01-01 allowance acme base 100", "2027-01-08 extend acme base until 2027-02-15"]
  stderr =
    "allowance: line 2: only a trial or a pack can be extended, and not the allowance \"base\"\n"
  expect run_on(log) == CommandResult { exit_code: 2, stderr }
}

test "a refunded pack can't be extended" with scenarios {
  log = [
    "2027-01-01 pack acme bonus 50 until 2027-01-14",
    "2027-01-08 refund acme bonus",
    "2027-01-09 extend acme bonus until 2027-01-28",
  ]
  stderr = "allowance: line 3: \"bonus\" has already been refunded\n"
  expect run_on(log) == CommandResult { exit_code: 2, stderr }
}

test "an extension has to add a day" with scenarios {
  log = [
    "2027-01-01 trial acme welcome 50 until 2027-01-14",
    "2027-01-08 extend acme welcome until 2027-01-28",
    "2027-01-09 extend acme welcome until 2027-01-28",
  ]
  stderr = "allowance: line 3: \"welcome\" can't be extended until 2027-01-28, "
    + "since its last day is already 2027-01-28\n"
  expect run_on(log) == CommandResult { exit_code: 2, stderr }
}
