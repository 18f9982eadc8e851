// When the command says that the meters agree or differ, and the order in which it reports that.
import server/scenarios { CommandResult }
import ../helpers { only_bills_differ }
import ../main { run_on }

test "meters that agree exit with 0" with scenarios {
  expect run_on(["2027-01-01 allowance a base 5", "2027-01-02 use a u 9 of api"])
    == CommandResult { stdout: "The meters agree on 1 customer.\n" }
}

test "a difference that comes and goes within a batch is reported at its own line" with scenarios {
  stdout = """
    acme: the holdings first differ after line 6.
        2027-01-10 correct acme u1 30

      grant    kind       pays for  last day    old  new
      welcome  trial      search    2027-01-20   50   20  *
      base     allowance  anything  2027-01-31   50   80  *

      This would show on a bill if the log went on from line 6 with:
        2027-01-10 use acme probe-1 80 of api
        2027-01-31 month-end
      The bill would then be, in excess units:
        month    old  new
        2027-01   30    0

      No bill in the log differs.

    The meters differ on 1 of 1 customer.

    """
  expect run_on([
    "2027-01-01 allowance acme base 100",
    "2027-01-03 trial acme welcome 50 until 2027-01-20 for search",
    "2027-01-05 use acme u1 0 of search",
    "2027-01-06 use acme u2 10 of api",
    "2027-01-10 correct acme u2 20",
    "2027-01-10 correct acme u1 30",
    "2027-01-10 correct acme u1 0",
    "2027-01-31 month-end",
  ]) == CommandResult { exit_code: 1, stdout }
}

fn expect_bill_difference(log: [Text], table: Str) {
  stdout = """
    a: the holdings never differ.

      The log's bills that differ, in excess units:
    {table}

    The meters differ on 1 of 1 customer.

    """
  expect run_on(log) == CommandResult { exit_code: 1, stdout }
}

test "the meters differ if one bill does, billed or not, first or last" with scenarios {
  expect_bill_difference(only_bills_differ, """
        month           old  new
        not billed yet   10    0
    """)

  january = only_bills_differ + ["2027-01-31 month-end"]
  expect_bill_difference(each(january, january + ["2027-02-28 month-end"]), """
        month    old  new
        2027-01   10    0
    """)
}

test "the meters differ if only an adjustment does" with scenarios {
  late: List<Text> = ["2027-01-31 month-end", "2027-02-01 correct a one 10", "2027-02-28 month-end"]
  expect_bill_difference(only_bills_differ[..4] + late, """
        month                           old  new
        2027-02  0 (+10 for earlier months)    0
    """)
}

test "the refunds can differ though the holdings never do" with scenarios {
  log = [
    "2027-01-01 pack acme long 50 until 2027-06-30",
    "2027-01-02 pack acme short 50 until 2027-01-20",
    "2027-01-05 use acme u1 0 of api",
    "2027-01-10 refund acme long",
    "2027-01-25 correct acme u1 30",
  ]
  stdout = """
    acme: the holdings never differ.

      The log's bills that differ, in excess units:
        month                       old              new
        not billed yet  0 (20 refunded)  0 (50 refunded)

    The meters differ on 1 of 1 customer.

    """
  expect run_on(log) == CommandResult { exit_code: 1, stdout }
}

test "the meters differ if one customer does, wherever they come in the log" with scenarios {
  others: List<Text> = ["2027-01-01 use b u 1 of api", "2027-01-26 use c u 1 of api"]
  result = run_on(others[..1] + only_bills_differ + others[1..])
  expect result.exit_code == 1 and result.stdout.ends_with("differ on 1 of 3 customers.\n")
}

test "customers come in the order in which their holdings parted, and then those whose bills differ"
    with scenarios {
  log = [
    "2027-01-01 use calm u 3 of api",
    "2027-01-01 allowance billed base 10",
    "2027-01-01 trial billed t 10 until 2027-01-20",
    "2027-01-01 allowance late base 10",
    "2027-01-01 trial late t 5 until 2027-01-15",
    "2027-01-01 allowance early base 20",
    "2027-01-01 pack early p 8 until 2027-01-10",
    "2027-01-02 use billed one 0 of api",
    "2027-01-03 use early u 6 of api",
    "2027-01-04 use late u 2 of api",
    "2027-01-25 use billed two 10 of api",
    "2027-01-26 correct billed one 7",
  ]
  stdout = """
    early: the holdings first differ after line 9.
        2027-01-03 use early u 6 of api

      grant  kind       pays for  last day    old  new
      p      pack       anything  2027-01-10    8    2  *
      base   allowance  anything  2027-01-31   14   20  *

      This would show on a bill if the log went on from line 9 with:
        2027-01-11 use early probe-1 20 of api
        2027-01-31 month-end
      The bill would then be, in excess units:
        month    old  new
        2027-01    6    0

      No bill in the log differs.

    late: the holdings first differ after line 10.
        2027-01-04 use late u 2 of api

      grant  kind       pays for  last day    old  new
      t      trial      anything  2027-01-15    5    3  *
      base   allowance  anything  2027-01-31    8   10  *

      This would show on a bill if the log went on from line 10 with:
        2027-01-16 use late probe-1 10 of api
        2027-01-31 month-end
      The bill would then be, in excess units:
        month    old  new
        2027-01    2    0

      No bill in the log differs.

    billed: the holdings never differ.

      The log's bills that differ, in excess units:
        month           old  new
        not billed yet    7    0

    The meters differ on 3 of 4 customers.

    """
  expect run_on(log) == CommandResult { exit_code: 1, stdout }
}
