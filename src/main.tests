// These tests run the real main, with the real Python, on a simulated machine.
import server/scenarios { CommandResult, run_command }

fn run_on(log: [Str], options: Str = "") -> CommandResult {
  var result = CommandResult {}
  scenarios.run(main, autostart: false, files: [("log", log.join("\n"))], () => {
    result = run_command("{options} log")
  })

  result
}

test "meters that agree exit with 0" with scenarios {
  expect run_on([]) == CommandResult { stdout: "The meters agree on 0 customers.\n" }
  expect run_on(["2027-01-01 allowance a base 5", "2027-01-02 use a u 9 of api"])
    == CommandResult { stdout: "The meters agree on 1 customer.\n" }
}

test "a bad line is named, and nothing is reported" with scenarios {
  expect run_on(["# A note", "2027-01-02 correct a u 9"]) == CommandResult {
    exit_code: 2,
    stderr: "allowance: line 2: this customer has no earlier use named \"u\"\n",
  }
}

test "the log may come on standard input, and a missing one is an error" with scenarios {
  scenarios.run(main, autostart: false, () => {
    expect run_command(each("", "-"), input: "2027-01-02 use a u 9 of api\r\n").stdout
      == "The meters agree on 1 customer.\n"
    expect run_command("x")
      == CommandResult { exit_code: 2, stderr: "allowance: \"x\": no such file or folder\n" }
  })
}

const example: [u8] = embed "../examples/two_months.log"
const example_report: [u8] = embed "../examples/two_months.out"
const example_report_of_all: [u8] = embed "../examples/two_months.all.out"

test "the example's reports" with scenarios {
  log = example.utf8_lossy()
  expect run_on([log]) == CommandResult { exit_code: 1, stdout: example_report.utf8_lossy() }
  expect run_on([log], "--all")
    == CommandResult { exit_code: 1, stdout: example_report_of_all.utf8_lossy() }
}
