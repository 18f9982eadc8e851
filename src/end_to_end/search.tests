// The usage that the command suggests, from a first difference and from a customer's last line.
import server/scenarios { CommandResult }
import ../helpers { corrected_after_expiry }
import ../main { run_on }

// The first search

test "the report says when no usage is needed, and when none was found" with scenarios {
  expect run_on(corrected_after_expiry(second_use: 5)).stdout.contains(
    "It takes no further usage for the bills to differ, if line 5 is followed by:\n    2027-01-31 month-end\n"
  )

  result = run_on([
    "9999-12-01 pack a long 10 until 9999-12-31",
    "9999-12-01 pack a short 10 until 9999-12-15",
    "9999-12-02 use a u 4 of api",
  ])
  expect result.exit_code == 1 and result.stdout.contains("No further usage was found")
}

test "the suggested usage may be of a feature that no line names" with scenarios {
  log = [
    "2027-01-01 allowance a base 10 for search",
    "2027-01-01 pack a general 10 until 2027-01-20",
    "2027-01-02 use a u 4 of search",
  ]
  stdout = """
    a: the holdings first differ after line 3.
        2027-01-02 use a u 4 of search

      grant    kind       pays for  last day    old  new
      general  pack       anything  2027-01-20   10    6  *
      base     allowance  search    2027-01-31    6   10  *

      This would show on a bill if the log went on from line 3 with:
        2027-01-02 use a probe-1 10 of other
        2027-01-31 month-end
      The bill would then be, in excess units:
        month    old  new
        2027-01    0    4

      No bill in the log differs.

    The meters differ on 1 of 1 customer.

    """
  expect run_on(log) == CommandResult { exit_code: 1, stdout }
}

test "the suggested usage empties a capped allowance first, and takes no name that the log has"
    with scenarios {
  log = [
    "2027-01-01 allowance a base 100 rollover 30",
    "2027-01-31 month-end",
    "2027-02-10 use a probe-1 10 of api",
  ]
  stdout = """
    a: the holdings first differ after line 3.
        2027-02-10 use a probe-1 10 of api

      grant  kind       pays for  last day    old  new
      base   rollover   anything  2027-02-28   30   20  *
      base   allowance  anything  2027-02-28   90  100  *

      This would show on a bill if the log went on from line 3 with:
        2027-02-10 use a probe-2 90 of api
        2027-02-28 month-end
        2027-03-01 use a probe-3 130 of api
        2027-03-31 month-end
      The bill would then be, in excess units:
        month    old  new
        2027-03   30    0

      No bill in the log differs.

    The meters differ on 1 of 1 customer.

    """
  expect run_on(log) == CommandResult { exit_code: 1, stdout }
}

test "the suggested usage empties a pack that an extension has made like another" with scenarios {
  log = [
    "2027-01-01 pack a first 10 until 2027-01-20",
    "2027-01-01 pack a middle 5 until 2027-06-30",
    "2027-01-01 pack a last 10 until 2027-01-10",
    "2027-01-02 use a u 0 of api",
    "2027-01-03 extend a last until 2027-01-20",
    "2027-01-04 correct a u 4",
  ]
  stdout = """
    a: the holdings first differ after line 6.
        2027-01-04 correct a u 4

      grant   kind  pays for  last day    old  new
      first   pack  anything  2027-01-20    6   10  *
      last    pack  anything  2027-01-20   10    6  *
      middle  pack  anything  2027-06-30    5    5

      This would show on a bill if the log went on from line 6 with:
        2027-01-04 use a probe-1 10 of api
        2027-01-21 use a probe-2 5 of api
        2027-01-31 month-end
      The bill would then be, in excess units:
        month    old  new
        2027-01    4    0

      No bill in the log differs.

    The meters differ on 1 of 1 customer.

    """
  expect run_on(log) == CommandResult { exit_code: 1, stdout }
}

test "the suggested usage brings just one meter below an allowance's cap" with scenarios {
  log = [
    "2027-01-01 allowance a base 100 rollover 100",
    "2027-01-01 allowance a team 50 rollover 50",
    "2027-01-01 allowance a bonus 40 rollover 10",
    "2027-01-01 pack a p 50 until 2027-01-31",
    "2027-01-02 use a u 0 of api",
    "2027-01-03 extend a p until 2027-02-28",
    "2027-01-04 correct a u 10",
  ]
  stdout = """
    a: the holdings first differ after line 7.
        2027-01-04 correct a u 10

      grant  kind       pays for  last day    old  new
      base   allowance  anything  2027-01-31   90  100  *
      team   allowance  anything  2027-01-31   50   50
      bonus  allowance  anything  2027-01-31   40   40
      p      pack       anything  2027-02-28   50   40  *

      This would show on a bill if the log went on from line 7 with:
        2027-01-04 use a probe-1 150 of api
        2027-01-31 month-end
        2027-02-01 use a probe-2 250 of api
        2027-02-28 month-end
      The bill would then be, in excess units:
        month    old  new
        2027-02    0   10

      No bill in the log differs.

    The meters differ on 1 of 1 customer.

    """
  expect run_on(log) == CommandResult { exit_code: 1, stdout }
}

test "the report and the search go by an extended grant's new last day" with scenarios {
  log = [
    "2027-01-01 allowance acme base 100",
    "2027-01-01 pack acme extra 100 until 2027-01-10",
    "2027-01-08 extend acme extra until 2027-01-24",
    "2027-01-15 use acme u1 30 of api",
  ]
  stdout = """
    acme: the holdings first differ after line 4.
        2027-01-15 use acme u1 30 of api

      grant  kind       pays for  last day    old  new
      extra  pack       anything  2027-01-24  100   70  *
      base   allowance  anything  2027-01-31   70  100  *

      This would show on a bill if the log went on from line 4 with:
        2027-01-25 use acme probe-1 100 of api
        2027-01-31 month-end
      The bill would then be, in excess units:
        month    old  new
        2027-01   30    0

      No bill in the log differs.

    The meters differ on 1 of 1 customer.

    """
  expect run_on(log) == CommandResult { exit_code: 1, stdout }
}

// The second search

test "a harmless first difference doesn't hide a later one" with scenarios {
  log = [
    "2027-01-01 pack a p1 100 until 2027-12-31",
    "2027-01-01 pack a p2 100 until 2027-06-30",
    "2027-01-02 use a u1 0 of api",
    "2027-01-03 extend a p2 until 2027-12-31",
    "2027-01-04 correct a u1 10",
    "2027-01-05 trial a t 50 until 2027-01-20",
    "2027-01-05 allowance a base 100",
    "2027-01-06 use a u2 50 of api",
  ]
  stdout = """
    a: the holdings first differ after line 5.
        2027-01-04 correct a u1 10

      grant  kind  pays for  last day    old  new
      p1     pack  anything  2027-12-31   90  100  *
      p2     pack  anything  2027-12-31  100   90  *

      No further usage was found that would show this on a bill.

      The holdings also differ after line 8, this customer's last:
        grant  kind       pays for  last day    old  new
        t      trial      anything  2027-01-20   50    0  *
        base   allowance  anything  2027-01-31   50  100  *
        p1     pack       anything  2027-12-31   90  100  *
        p2     pack       anything  2027-12-31  100   90  *

      This would show on a bill if the log went on from line 8 with:
        2027-01-21 use a probe-1 290 of api
        2027-01-31 month-end
      The bill would then be, in excess units:
        month    old  new
        2027-01   50    0

      No bill in the log differs.

    The meters differ on 1 of 1 customer.

    """
  expect run_on(log) == CommandResult { exit_code: 1, stdout }
  expect run_on(log, "--all").stdout.starts_with(stdout.cut_text("  No bill in the log").0)
}

test "the second search may start from a month end" with scenarios {
  log = [
    "2027-01-01 pack a p1 100 until 2027-02-20",
    "2027-01-01 pack a p2 100 until 2027-02-10",
    "2027-01-02 use a u1 0 of api",
    "2027-01-03 extend a p2 until 2027-02-20",
    "2027-01-04 correct a u1 10",
    "2027-01-10 extend a p1 until 2027-02-25",
    "2027-01-31 month-end",
    "2027-02-03 use b u1 5 of api",
  ]
  stdout = """
    a: the holdings first differ after line 5.
        2027-01-04 correct a u1 10

      grant  kind  pays for  last day    old  new
      p1     pack  anything  2027-02-20   90  100  *
      p2     pack  anything  2027-02-20  100   90  *

      No further usage was found that would show this on a bill.

      The holdings also differ after line 7, this customer's last:
        grant  kind  pays for  last day    old  new
        p2     pack  anything  2027-02-20  100   90  *
        p1     pack  anything  2027-02-25   90  100  *

      This would show on a bill if the log went on from line 7 with:
        2027-02-21 use a probe-1 100 of api
        2027-02-28 month-end
      The bill would then be, in excess units:
        month    old  new
        2027-02   10    0

      No bill in the log differs.

    The meters differ on 1 of 2 customers.

    """
  expect run_on(log) == CommandResult { exit_code: 1, stdout }
}

test "the second search is reported even if it needs no usage" with scenarios {
  log = [
    "2027-01-01 pack a p1 100 until 2027-12-31",
    "2027-01-01 pack a p2 100 until 2027-06-30",
    "2027-01-02 use a u1 0 of api",
    "2027-01-03 extend a p2 until 2027-12-31",
    "2027-01-04 correct a u1 10",
    "2027-01-05 refund a p1",
  ]
  stdout = """
    a: the holdings first differ after line 5.
        2027-01-04 correct a u1 10

      grant  kind  pays for  last day    old  new
      p1     pack  anything  2027-12-31   90  100  *
      p2     pack  anything  2027-12-31  100   90  *

      No further usage was found that would show this on a bill.

      The holdings also differ after line 6, this customer's last:
        grant  kind  pays for  last day    old  new
        p2     pack  anything  2027-12-31  100   90  *

      It takes no further usage for the bills to differ, if line 6 is followed by:
        2027-01-31 month-end
      The bill would then be, in excess units:
        month                old               new
        2027-01  0 (90 refunded)  0 (100 refunded)

      The log's bills that differ, in excess units:
        month                       old               new
        not billed yet  0 (90 refunded)  0 (100 refunded)

    The meters differ on 1 of 1 customer.

    """
  expect run_on(log) == CommandResult { exit_code: 1, stdout }
}

test "a last line's difference isn't reported if it's also harmless, or is gone" with scenarios {
  log = [
    "2027-01-01 pack a p1 100 until 2027-12-31",
    "2027-01-01 pack a p2 100 until 2027-06-30",
    "2027-01-02 use a u1 0 of api",
    "2027-01-03 extend a p2 until 2027-12-31",
    "2027-01-04 correct a u1 10",
  ]
  later = each(
    ["2027-01-05 use a u2 20 of api", "2027-01-31 month-end"],
    ["2027-01-05 refund a p1", "2027-01-06 refund a p2"],
  )
  stdout = """
    a: the holdings first differ after line 5.
        2027-01-04 correct a u1 10

      grant  kind  pays for  last day    old  new
      p1     pack  anything  2027-12-31   90  100  *
      p2     pack  anything  2027-12-31  100   90  *

      No further usage was found that would show this on a bill.

      No bill in the log differs.

    The meters differ on 1 of 1 customer.

    """
  expect run_on(log[..] + later) == CommandResult { exit_code: 1, stdout }
}
