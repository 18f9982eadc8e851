// Which grant pays for a use, as the command reports it.
import server/scenarios { CommandResult }
import ../main { run_on }

test "a pack doesn't pay for excess use that came before it" with scenarios {
  stdout = """
    acme: the holdings never differ.

      The log's bills, in excess units:
        month           old  new
        2027-01          10   10
        not billed yet    0    0

      After line 4, this customer's last:
        grant  kind       pays for  last day    old  new
        base   allowance  anything  2027-02-28  100  100
        extra  pack       anything  2027-06-30   50   50

        meter  granted  used  expired  remaining
        old        250   100        0        150
        new        250   100        0        150

    The meters agree on 1 customer.

    """
  log = [
    "2027-01-01 allowance acme base 100",
    "2027-01-05 use acme u1 110 of api",
    "2027-01-10 pack acme extra 50 until 2027-06-30",
    "2027-01-31 month-end",
  ]
  expect run_on(log, "--all") == CommandResult { stdout }
}

// Had the pack paid in January, the rollover would have paid in February.
test "an allowance that can roll over pays before a pack that ends next month" with scenarios {
  log = [
    "2027-01-01 allowance a base 10 rollover 10",
    "2027-01-01 pack a extra 10 until 2027-02-15",
    "2027-01-05 use a one 10 of api",
    "2027-01-31 month-end",
    "2027-02-20 use a two 20 of api",
    "2027-02-28 month-end",
  ]
  expect run_on(log, "--all").stdout.contains("    2027-02          10   10\n")
}

test "the soonest grant pays even if that makes the new meter's bill the higher" with scenarios {
  result = run_on([
    "2027-01-01 allowance a base 10 for search",
    "2027-01-01 trial a welcome 10 until 2027-01-20",
    "2027-01-05 use a one 10 of search",
    "2027-01-06 use a two 10 of api",
    "2027-01-31 month-end",
  ])
  expect result.exit_code == 1 and result.stdout.ends_with("""
      The log's bills that differ, in excess units:
        month    old  new
        2027-01    0   10

    The meters differ on 1 of 1 customer.

    """)
}

test "the meters break a tie between grants of each kind in their own ways" with scenarios {
  log = [
    "2027-01-01 allowance a saver 10 rollover 10",
    "2027-01-01 pack a older 10 until 2027-01-02",
    "2027-01-01 pack a newer 10 until 2027-01-31",
    "2027-01-01 trial a t 10 until 2027-01-31",
    "2027-01-01 pack a narrow 10 until 2027-01-31 for api",
    "2027-01-05 extend a older until 2027-01-31",
    "2027-01-06 use a u 24 of api",
  ]
  stdout = """
    a: the holdings first differ after line 7.
        2027-01-06 use a u 24 of api

      grant   kind       pays for  last day    old  new
      older   pack       anything  2027-01-31    6    6
      newer   pack       anything  2027-01-31   10   10
      saver   allowance  anything  2027-01-31    0   10  *
      narrow  pack       api       2027-01-31   10    0  *

      This would show on a bill if the log went on from line 7 with:
        2027-01-06 use a probe-1 26 of other
        2027-01-31 month-end
      The bill would then be, in excess units:
        month    old  new
        2027-01   10    0

      No bill in the log differs.

    The meters differ on 1 of 1 customer.

    """
  expect run_on(log) == CommandResult { exit_code: 1, stdout }
}

test "a grant can be for Anything, and a use can be of anything" with scenarios {
  log = [
    "2027-01-01 allowance a base 100",
    "2027-01-01 trial a t 50 until 2027-01-20 for Anything",
    "2027-01-02 use a u 30 of anything",
  ]
  stdout = """
    a: the holdings never differ.

      The log's bills, in excess units:
        month           old  new
        not billed yet    0    0

      After line 3, this customer's last:
        grant  kind       pays for  last day    old  new
        t      trial      Anything  2027-01-20   50   50
        base   allowance  anything  2027-01-31   70   70

        meter  granted  used  expired  remaining
        old        150    30        0        120
        new        150    30        0        120

    The meters agree on 1 customer.

    """
  expect run_on(log, "--all") == CommandResult { stdout }
}

test "a month-end batch corrects every use" with scenarios {
  var log: List<Text> = [
    "2027-01-01 allowance acme base 150",
    "2027-01-01 pack acme extra 75 until 2027-06-30 for search",
  ]
  for n in 0..150 {
    feature = ["api", "search", "export"][n % 3]
    log.push("2027-01-{(1 + n / 5).zero_pad(2)} use acme u{n + 1} 3 of {feature}")
  }

  for n in 0..150 { log.push("2027-01-31 correct acme u{n + 1} 2") }
  log.push("2027-01-31 month-end")

  stdout = """
    acme: the holdings never differ.

      The log's bills, in excess units:
        month           old  new
        2027-01         100  100
        not billed yet    0    0

      After line 303, this customer's last:
        grant  kind       pays for  last day    old  new
        base   allowance  anything  2027-02-28  150  150
        extra  pack       search    2027-06-30   25   25

        meter  granted  used  expired  remaining
        old        375   200        0        175
        new        375   200        0        175

    The meters agree on 1 customer.

    """
  expect run_on(log, "--all") == CommandResult { stdout }
}
