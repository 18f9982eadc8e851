// These tests run the real main, with the real Python, on a simulated machine.
import glue
import server/scenarios { CommandResult, run_command }
import ./helpers { corrected_after_expiry, only_bills_differ }
import ./old_meter { OldMeter }

pub fn run_on<Line: Shown>(log: [Line], options: Str = "") -> CommandResult {
  text = log.map(line => "{line}").join("\n")
  var result = CommandResult {}
  scenarios.run(main, autostart: false, files: [("log", text)], () => {
    result = run_command("{options} log")
  })

  result
}

test "meters that agree exit with 0" with scenarios {
  expect run_on(["2027-01-01 allowance a base 5", "2027-01-02 use a u 9 of api"])
    == CommandResult { stdout: "The meters agree on 1 customer.\n" }
}

test "a log with no customers is refused" with scenarios {
  log = each("", "# usage export for January\n\n", "2027-01-31 month-end\n2027-02-28 month-end\n")
  options = each("", "--all")
  refusal = CommandResult { exit_code: 2, stderr: "allowance: the log has no customers\n" }
  scenarios.run(main, autostart: false, files: [("export.log", copy log)], () => {
    expect run_command("{options} export.log") == refusal
    expect run_command(options, input: log) == refusal
  })
}

test "in a log with no customers, a bad line is reported first" with scenarios {
  expect run_on(["# usage export", "2027-01-30 month-end"])
    == CommandResult { exit_code: 2, stderr: "allowance: line 2: this month ends on 2027-01-31\n" }
}

test "a log with any one customer's line gets a verdict" with scenarios {
  line = each(
    "2027-02-05 use acme u1 0 of api",
    "2027-02-05 allowance acme base 0",
    "2027-02-05 trial acme welcome 0 until 2027-02-05",
    "2027-02-05 pack acme extra 0 until 2027-02-05",
  )
  expect run_on(["2027-01-31 month-end", line])
    == CommandResult { stdout: "The meters agree on 1 customer.\n" }
}

fn expect_bill_difference(log: [Text], table: Str) {
  stdout = """
    a: the holdings never differ.

      The log's bills that differ, in excess units:
    {table}

    The meters differ on 1 of 1 customer.

    """
  expect run_on(log) == CommandResult { exit_code: 1, stdout }
}

test "the meters differ if one bill does, billed or not, first or last" with scenarios {
  expect_bill_difference(only_bills_differ, """
        month           old  new
        not billed yet   10    0
    """)

  january = only_bills_differ + ["2027-01-31 month-end"]
  expect_bill_difference(each(january, january + ["2027-02-28 month-end"]), """
        month    old  new
        2027-01   10    0
    """)
}

test "the meters differ if only an adjustment does" with scenarios {
  late: List<Text> = ["2027-01-31 month-end", "2027-02-01 correct a one 10", "2027-02-28 month-end"]
  expect_bill_difference(only_bills_differ[..4] + late, """
        month                           old  new
        2027-02  0 (+10 for earlier months)    0
    """)
}

test "the meters differ if one customer does, wherever they come in the log" with scenarios {
  others: List<Text> = ["2027-01-01 use b u 1 of api", "2027-01-26 use c u 1 of api"]
  result = run_on(others[..1] + only_bills_differ + others[1..])
  expect result.exit_code == 1 and result.stdout.ends_with("differ on 1 of 3 customers.\n")
}

test "a difference that comes and goes within a batch is reported at its own line" with scenarios {
  stdout = """
    acme: the holdings first differ after line 6.
        2027-01-10 correct acme u1 30

      grant    kind       pays for  last day    old  new
      welcome  trial      search    2027-01-20   50   20  *
      base     allowance  anything  2027-01-31   50   80  *

      This would show on a bill if the log went on from line 6 with:
        2027-01-10 use acme probe-1 80 of api
        2027-01-31 month-end
      The bill would then be, in excess units:
        month    old  new
        2027-01   30    0

      No bill in the log differs.

    The meters differ on 1 of 1 customer.

    """
  expect run_on([
    "2027-01-01 allowance acme base 100",
    "2027-01-03 trial acme welcome 50 until 2027-01-20 for search",
    "2027-01-05 use acme u1 0 of search",
    "2027-01-06 use acme u2 10 of api",
    "2027-01-10 correct acme u2 20",
    "2027-01-10 correct acme u1 30",
    "2027-01-10 correct acme u1 0",
    "2027-01-31 month-end",
  ]) == CommandResult { exit_code: 1, stdout }
}

test "a month-end batch corrects every use" with scenarios {
  var log: List<Text> = [
    "2027-01-01 allowance acme base 150",
    "2027-01-01 pack acme extra 75 until 2027-06-30 for search",
  ]
  for n in 0..150 {
    feature = ["api", "search", "export"][n % 3]
    log.push("2027-01-{(1 + n / 5).zero_pad(2)} use acme u{n + 1} 3 of {feature}")
  }

  for n in 0..150 { log.push("2027-01-31 correct acme u{n + 1} 2") }
  log.push("2027-01-31 month-end")

  stdout = """
    acme: the holdings never differ.

      The log's bills, in excess units:
        month           old  new
        2027-01         100  100
        not billed yet    0    0

      After line 303, this customer's last:
        grant  kind       pays for  last day    old  new
        base   allowance  anything  2027-02-28  150  150
        extra  pack       search    2027-06-30   25   25

        meter  granted  used  expired  remaining
        old        375   200        0        175
        new        375   200        0        175

    The meters agree on 1 customer.

    """
  expect run_on(log, "--all") == CommandResult { stdout }
}

test "a pack doesn't pay for excess use that came before it" with scenarios {
  stdout = """
    acme: the holdings never differ.

      The log's bills, in excess units:
        month           old  new
        2027-01          10   10
        not billed yet    0    0

      After line 4, this customer's last:
        grant  kind       pays for  last day    old  new
        base   allowance  anything  2027-02-28  100  100
        extra  pack       anything  2027-06-30   50   50

        meter  granted  used  expired  remaining
        old        250   100        0        150
        new        250   100        0        150

    The meters agree on 1 customer.

    """
  log = [
    "2027-01-01 allowance acme base 100",
    "2027-01-05 use acme u1 110 of api",
    "2027-01-10 pack acme extra 50 until 2027-06-30",
    "2027-01-31 month-end",
  ]
  expect run_on(log, "--all") == CommandResult { stdout }
}

// Had the pack paid in January, the rollover would have paid in February.
test "an allowance that can roll over pays before a pack that ends next month" with scenarios {
  log = [
    "2027-01-01 allowance a base 10 rollover 10",
    "2027-01-01 pack a extra 10 until 2027-02-15",
    "2027-01-05 use a one 10 of api",
    "2027-01-31 month-end",
    "2027-02-20 use a two 20 of api",
    "2027-02-28 month-end",
  ]
  expect run_on(log, "--all").stdout.contains("    2027-02          10   10\n")
}

test "the soonest grant pays even if that makes the new meter's bill the higher" with scenarios {
  result = run_on([
    "2027-01-01 allowance a base 10 for search",
    "2027-01-01 trial a welcome 10 until 2027-01-20",
    "2027-01-05 use a one 10 of search",
    "2027-01-06 use a two 10 of api",
    "2027-01-31 month-end",
  ])
  expect result.exit_code == 1 and result.stdout.ends_with("""
      The log's bills that differ, in excess units:
        month    old  new
        2027-01    0   10

    The meters differ on 1 of 1 customer.

    """)
}

test "a bad line is named, and nothing is reported" with scenarios {
  expect run_on(["# A note", "2027-01-02 correct a u 9"]) == CommandResult {
    exit_code: 2,
    stderr: "allowance: line 2: this customer has no earlier use named \"u\"\n",
  }
}

test "an old meter that fails gives no verdict" with scenarios {
  OldMeter.apply.answer_next(glue.LibraryError { message: "no journal" })
  expect run_on(["2027-01-01 allowance a base 5"])
    == CommandResult { exit_code: 3, stderr: "allowance: the old meter failed on a: no journal\n" }
}

test "the log may come on standard input, and a missing one is an error" with scenarios {
  scenarios.run(main, autostart: false, () => {
    expect run_command(each("", "-"), input: "2027-01-02 use a u 9 of api\r\n").stdout
      == "The meters agree on 1 customer.\n"
    expect run_command("x")
      == CommandResult { exit_code: 2, stderr: "allowance: \"x\": no such file or folder\n" }
  })
}

const example: [u8] = embed "../examples/two_months.log"
const example_report: [u8] = embed "../examples/two_months.out"
const example_report_of_all: [u8] = embed "../examples/two_months.all.out"

test "the two-month example gives its saved reports" with scenarios {
  log = example.utf8_lossy()
  expect run_on([log]) == CommandResult { exit_code: 1, stdout: example_report.utf8_lossy() }
  expect run_on([log], "--all")
    == CommandResult { exit_code: 1, stdout: example_report_of_all.utf8_lossy() }
}

test "a log whose lines end in CR isn't taken for one long comment" with scenarios {
  expect run_on([example.utf8_lossy().replace("\n", "\r")]) == CommandResult {
    exit_code: 2,
    stderr: "allowance: line 1: the comment has a line break that isn't LF or CR LF\n",
  }
}

test "a no-break space after a feature doesn't make it another feature" with scenarios {
  expect run_on([
    "2027-01-01 allowance a base 100",
    "2027-01-03 trial a welcome 50 until 2027-01-20 for search\u{a0}",
    "2027-01-05 use a u 30 of search",
  ])
    == CommandResult {
      exit_code: 2,
      stderr: "allowance: line 2: the line has an invisible character, U+00A0\n",
    }
}

test "the refunds can differ though the holdings never do" with scenarios {
  log = [
    "2027-01-01 pack acme long 50 until 2027-06-30",
    "2027-01-02 pack acme short 50 until 2027-01-20",
    "2027-01-05 use acme u1 0 of api",
    "2027-01-10 refund acme long",
    "2027-01-25 correct acme u1 30",
  ]
  stdout = """
    acme: the holdings never differ.

      The log's bills that differ, in excess units:
        month                       old              new
        not billed yet  0 (20 refunded)  0 (50 refunded)

    The meters differ on 1 of 1 customer.

    """
  expect run_on(log) == CommandResult { exit_code: 1, stdout }
}

test "an allowance can't be refunded" with scenarios {
  expect run_on(["2027-01-01 allowance acme base 100", "2027-01-05 refund acme base"])
    == CommandResult {
      exit_code: 2,
      stderr: "allowance: line 2: only a pack can be refunded, and not the allowance \"base\"\n",
    }
}

test "a canceled allowance can't be changed" with scenarios {
  log = [
    "2027-01-01 allowance acme base 100",
    "2027-01-05 cancel acme base",
    "2027-01-06 change acme base 200",
  ]
  stderr = "allowance: line 3: \"base\" has already been canceled\n"
  expect run_on(log) == CommandResult { exit_code: 2, stderr }
}

test "an allowance can't be extended" with scenarios {
  log = ["2027-01-01 allowance acme base 100", "2027-01-08 extend acme base until 2027-02-15"]
  stderr =
    "allowance: line 2: only a trial or a pack can be extended, and not the allowance \"base\"\n"
  expect run_on(log) == CommandResult { exit_code: 2, stderr }
}

test "an extension has to add a day" with scenarios {
  log = [
    "2027-01-01 trial acme welcome 50 until 2027-01-14",
    "2027-01-08 extend acme welcome until 2027-01-28",
    "2027-01-09 extend acme welcome until 2027-01-28",
  ]
  stderr = "allowance: line 3: \"welcome\" can't be extended until 2027-01-28, "
    + "since its last day is already 2027-01-28\n"
  expect run_on(log) == CommandResult { exit_code: 2, stderr }
}

test "a refunded pack can't be extended" with scenarios {
  log = [
    "2027-01-01 pack acme bonus 50 until 2027-01-14",
    "2027-01-08 refund acme bonus",
    "2027-01-09 extend acme bonus until 2027-01-28",
  ]
  stderr = "allowance: line 3: \"bonus\" has already been refunded\n"
  expect run_on(log) == CommandResult { exit_code: 2, stderr }
}

test "a grant can't be for anything" with scenarios {
  line = each(
    "2027-01-01 trial a t 50 until 2027-01-20 for anything",
    "2027-01-01 allowance a more 100 rollover 20 for api,anything",
  )
  stderr = "allowance: line 2: \"anything\" can't be listed as a feature, "
    + "so leave \"for\" out if the grant pays for any\n"
  expect run_on(["2027-01-01 allowance a base 100", line, "2027-01-02 use a u 30 of api"])
    == CommandResult { exit_code: 2, stderr }
}

test "a grant can be for Anything, and a use can be of anything" with scenarios {
  log = [
    "2027-01-01 allowance a base 100",
    "2027-01-01 trial a t 50 until 2027-01-20 for Anything",
    "2027-01-02 use a u 30 of anything",
  ]
  stdout = """
    a: the holdings never differ.

      The log's bills, in excess units:
        month           old  new
        not billed yet    0    0

      After line 3, this customer's last:
        grant  kind       pays for  last day    old  new
        t      trial      Anything  2027-01-20   50   50
        base   allowance  anything  2027-01-31   70   70

        meter  granted  used  expired  remaining
        old        150    30        0        120
        new        150    30        0        120

    The meters agree on 1 customer.

    """
  expect run_on(log, "--all") == CommandResult { stdout }
}

test "customers come in the order in which their holdings parted, and then those whose bills differ"
    with scenarios {
  log = [
    "2027-01-01 use calm u 3 of api",
    "2027-01-01 allowance billed base 10",
    "2027-01-01 trial billed t 10 until 2027-01-20",
    "2027-01-01 allowance late base 10",
    "2027-01-01 trial late t 5 until 2027-01-15",
    "2027-01-01 allowance early base 20",
    "2027-01-01 pack early p 8 until 2027-01-10",
    "2027-01-02 use billed one 0 of api",
    "2027-01-03 use early u 6 of api",
    "2027-01-04 use late u 2 of api",
    "2027-01-25 use billed two 10 of api",
    "2027-01-26 correct billed one 7",
  ]
  stdout = """
    early: the holdings first differ after line 9.
        2027-01-03 use early u 6 of api

      grant  kind       pays for  last day    old  new
      p      pack       anything  2027-01-10    8    2  *
      base   allowance  anything  2027-01-31   14   20  *

      This would show on a bill if the log went on from line 9 with:
        2027-01-11 use early probe-1 20 of api
        2027-01-31 month-end
      The bill would then be, in excess units:
        month    old  new
        2027-01    6    0

      No bill in the log differs.

    late: the holdings first differ after line 10.
        2027-01-04 use late u 2 of api

      grant  kind       pays for  last day    old  new
      t      trial      anything  2027-01-15    5    3  *
      base   allowance  anything  2027-01-31    8   10  *

      This would show on a bill if the log went on from line 10 with:
        2027-01-16 use late probe-1 10 of api
        2027-01-31 month-end
      The bill would then be, in excess units:
        month    old  new
        2027-01    2    0

      No bill in the log differs.

    billed: the holdings never differ.

      The log's bills that differ, in excess units:
        month           old  new
        not billed yet    7    0

    The meters differ on 3 of 4 customers.

    """
  expect run_on(log) == CommandResult { exit_code: 1, stdout }
}

test "the meters break a tie between grants of each kind in their own ways" with scenarios {
  log = [
    "2027-01-01 allowance a saver 10 rollover 10",
    "2027-01-01 pack a older 10 until 2027-01-02",
    "2027-01-01 pack a newer 10 until 2027-01-31",
    "2027-01-01 trial a t 10 until 2027-01-31",
    "2027-01-01 pack a narrow 10 until 2027-01-31 for api",
    "2027-01-05 extend a older until 2027-01-31",
    "2027-01-06 use a u 24 of api",
  ]
  stdout = """
    a: the holdings first differ after line 7.
        2027-01-06 use a u 24 of api

      grant   kind       pays for  last day    old  new
      older   pack       anything  2027-01-31    6    6
      newer   pack       anything  2027-01-31   10   10
      saver   allowance  anything  2027-01-31    0   10  *
      narrow  pack       api       2027-01-31   10    0  *

      This would show on a bill if the log went on from line 7 with:
        2027-01-06 use a probe-1 26 of other
        2027-01-31 month-end
      The bill would then be, in excess units:
        month    old  new
        2027-01   10    0

      No bill in the log differs.

    The meters differ on 1 of 1 customer.

    """
  expect run_on(log) == CommandResult { exit_code: 1, stdout }
}
