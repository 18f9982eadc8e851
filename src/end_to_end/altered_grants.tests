// What the command reports after a grant is changed, canceled, refunded or extended.
import server/scenarios { CommandResult }
import ../main { run_on }

// Changes and cancellations

test "an allowance gives the most units that were in force in the month" with scenarios {
  log = [
    "2027-01-01 allowance acme base 100",
    "2027-01-05 use acme u1 130 of api",
    "2027-01-10 change acme base 300",
    "2027-01-12 use acme u2 50 of api",
    "2027-01-15 change acme base 50",
    "2027-01-16 change acme base 320",
    "2027-01-20 change acme base 80",
    "2027-01-31 month-end",
    "2027-02-03 change acme base 90",
  ]
  stdout = """
    acme: the holdings never differ.

      The log's bills, in excess units:
        month           old  new
        2027-01          30   30
        not billed yet    0    0

      After line 9, this customer's last:
        grant  kind       pays for  last day    old  new
        base   allowance  anything  2027-02-28   90   90

        meter  granted  used  expired  remaining
        old        410   150      170         90
        new        410   150      170         90

    The meters agree on 1 customer.

    """
  expect run_on(log, "--all") == CommandResult { stdout }
}

test "a changed allowance has its new cap at once, and keeps its features and its age"
    with scenarios {
  log = [
    "2027-01-01 allowance birch base 100 rollover 50 for search",
    "2027-01-20 change birch base 40 rollover 70",
    "2027-01-31 month-end",
    "2027-02-01 allowance acme first 10",
    "2027-02-01 allowance acme second 10",
    "2027-02-02 use acme u1 12 of api",
    "2027-02-03 change acme first 30",
    "2027-02-04 use acme u2 15 of api",
  ]
  stdout = """
    birch: the holdings never differ.

      The log's bills, in excess units:
        month           old  new
        2027-01           0    0
        not billed yet    0    0

      After line 3, this customer's last:
        grant  kind       pays for  last day    old  new
        base   rollover   search    2027-02-28   70   70
        base   allowance  search    2027-02-28   40   40

        meter  granted  used  expired  remaining
        old        140     0       30        110
        new        140     0       30        110

    acme: the holdings never differ.

      The log's bills, in excess units:
        month           old  new
        not billed yet    0    0

      After line 8, this customer's last:
        grant   kind       pays for  last day    old  new
        first   allowance  anything  2027-02-28    5    5
        second  allowance  anything  2027-02-28    8    8

        meter  granted  used  expired  remaining
        old         40    27        0         13
        new         40    27        0         13

    The meters agree on 2 customers.

    """
  expect run_on(log, "--all") == CommandResult { stdout }
}

test "a canceled allowance pays until its month ends, and a trial stops at once" with scenarios {
  log = [
    "2027-01-01 allowance acme base 100 rollover 50",
    "2027-01-02 trial acme welcome 40 until 2027-03-31 for search",
    "2027-01-31 month-end",
    "2027-02-03 cancel acme base",
    "2027-02-10 use acme u1 120 of api",
    "2027-02-28 month-end",
    "2027-03-02 use acme u2 15 of search",
    "2027-03-02 cancel acme welcome",
    "2027-03-02 use acme u3 10 of search",
  ]
  stdout = """
    acme: the holdings never differ.

      The log's bills, in excess units:
        month           old  new
        2027-01           0    0
        2027-02           0    0
        not billed yet   10   10

      After line 9, this customer's last:
        grant  kind  pays for  last day  old  new

        meter  granted  used  expired  remaining
        old        240   135      105          0
        new        240   135      105          0

    The meters agree on 1 customer.

    """
  expect run_on(log, "--all") == CommandResult { stdout }
}

// Refunds

test "each meter refunds what it has left of a pack" with scenarios {
  log = [
    "2027-01-01 allowance acme base 100",
    "2027-01-02 pack acme extra 50 until 2027-01-20",
    "2027-01-05 use acme u1 30 of api",
    "2027-01-20 refund acme extra",
    "2027-01-31 month-end",
  ]
  stdout = """
    acme: the holdings first differ after line 3.
        2027-01-05 use acme u1 30 of api

      grant  kind       pays for  last day    old  new
      extra  pack       anything  2027-01-20   50   20  *
      base   allowance  anything  2027-01-31   70  100  *

      This would show on a bill if the log went on from line 3 with:
        2027-01-21 use acme probe-1 100 of api
        2027-01-31 month-end
      The bill would then be, in excess units:
        month    old  new
        2027-01   30    0

      The log's bills, in excess units:
        month                       old              new
        2027-01         0 (50 refunded)  0 (20 refunded)
        not billed yet                0                0

      After line 5, this customer's last:
        grant  kind       pays for  last day    old  new
        base   allowance  anything  2027-02-28  100  100

        meter  granted  used  expired  remaining
        old        200    30       70        100
        new        230    30      100        100

    The meters differ on 1 of 1 customer.

    """
  expect run_on(log, "--all") == CommandResult { exit_code: 1, stdout }
}

test "a correction changes an earlier refund on the next bill" with scenarios {
  log = [
    "2027-01-01 pack acme extra 100 until 2027-06-30",
    "2027-01-01 pack acme brief 25 until 2027-01-09 for export",
    "2027-01-05 use acme u1 30 of api",
    "2027-01-10 refund acme extra",
    "2027-01-10 refund acme brief",
    "2027-01-11 use acme u2 5 of api",
    "2027-01-31 month-end",
    "2027-02-02 correct acme u1 120",
    "2027-02-28 month-end",
    "2027-03-01 correct acme u1 90",
  ]
  stdout = """
    acme: the holdings never differ.

      The log's bills, in excess units:
        month                                                 old                                        new
        2027-01                                   5 (70 refunded)                            5 (70 refunded)
        2027-02         0 (+20 for earlier months) (-70 refunded)  0 (+20 for earlier months) (-70 refunded)
        not billed yet   0 (-20 for earlier months) (10 refunded)   0 (-20 for earlier months) (10 refunded)

      After line 10, this customer's last:
        grant  kind  pays for  last day  old  new

        meter  granted  used  expired  remaining
        old        115    90       25          0
        new        115    90       25          0

    The meters agree on 1 customer.

    """
  expect run_on(log, "--all") == CommandResult { stdout }
}

// Extensions

test "an extended trial pays through its new last day, and no later" with scenarios {
  log = [
    "2027-01-01 trial acme welcome 100 until 2027-01-14",
    "2027-01-05 use acme u1 30 of api",
    "2027-01-14 extend acme welcome until 2027-01-21",
    "2027-01-21 use acme u2 40 of api",
    "2027-01-22 use acme u3 5 of api",
    "2027-01-31 month-end",
  ]
  stdout = """
    acme: the holdings never differ.

      The log's bills, in excess units:
        month           old  new
        2027-01           5    5
        not billed yet    0    0

      After line 6, this customer's last:
        grant  kind  pays for  last day  old  new

        meter  granted  used  expired  remaining
        old        100    70       30          0
        new        100    70       30          0

    The meters agree on 1 customer.

    """
  expect run_on(log, "--all") == CommandResult { stdout }
}

test "an extended pack keeps its features, and can be extended again or refunded" with scenarios {
  log = [
    "2027-01-01 pack acme extra 100 until 2027-01-31 for search",
    "2027-01-01 pack birch extra 100 until 2027-01-20",
    "2027-01-10 use birch u1 30 of api",
    "2027-01-15 extend birch extra until 2027-02-20",
    "2027-01-31 extend acme extra until 2027-02-10",
    "2027-01-31 month-end",
    "2027-02-03 use acme u1 25 of search",
    "2027-02-04 use acme u2 7 of api",
    "2027-02-05 refund birch extra",
    "2027-02-06 extend acme extra until 2027-03-15",
  ]
  stdout = """
    acme: the holdings never differ.

      The log's bills, in excess units:
        month           old  new
        2027-01           0    0
        not billed yet    7    7

      After line 10, this customer's last:
        grant  kind  pays for  last day    old  new
        extra  pack  search    2027-03-15   75   75

        meter  granted  used  expired  remaining
        old        100    25        0         75
        new        100    25        0         75

    birch: the holdings never differ.

      The log's bills, in excess units:
        month                       old              new
        2027-01                       0                0
        not billed yet  0 (70 refunded)  0 (70 refunded)

      After line 9, this customer's last:
        grant  kind  pays for  last day  old  new

        meter  granted  used  expired  remaining
        old         30    30        0          0
        new         30    30        0          0

    The meters agree on 2 customers.

    """
  expect run_on(log, "--all") == CommandResult { stdout }
}

test "an extended grant keeps its age, and one that's used up gives no units" with scenarios {
  log = [
    "2027-01-01 pack acme first 50 until 2027-01-20",
    "2027-01-02 pack acme second 50 until 2027-02-28",
    "2027-01-02 trial birch welcome 10 until 2027-01-20",
    "2027-01-03 use birch u1 14 of api",
    "2027-01-10 extend acme first until 2027-02-28",
    "2027-01-10 extend birch welcome until 2027-02-28",
    "2027-01-25 use acme u1 20 of api",
    "2027-01-25 use birch u2 3 of api",
  ]
  stdout = """
    acme: the holdings never differ.

      The log's bills, in excess units:
        month           old  new
        not billed yet    0    0

      After line 7, this customer's last:
        grant   kind  pays for  last day    old  new
        first   pack  anything  2027-02-28   30   30
        second  pack  anything  2027-02-28   50   50

        meter  granted  used  expired  remaining
        old        100    20        0         80
        new        100    20        0         80

    birch: the holdings never differ.

      The log's bills, in excess units:
        month           old  new
        not billed yet    7    7

      After line 8, this customer's last:
        grant  kind  pays for  last day  old  new

        meter  granted  used  expired  remaining
        old         10    10        0          0
        new         10    10        0          0

    The meters agree on 2 customers.

    """
  expect run_on(log, "--all") == CommandResult { stdout }
}

test "quiet months are listed, and a grant can be extended and corrected after them"
    with scenarios {
  log = [
    "2027-01-05 trial a t 50 until 2027-02-14",
    "2027-01-06 use a u1 20 of api",
    "2027-01-31 month-end",
    "2027-02-28 month-end",
    "2027-03-31 month-end",
    "2027-04-30 month-end",
    "2027-05-03 extend a t until 2027-05-20",
    "2027-05-04 use a u2 25 of api",
    "2027-05-05 correct a u1 60",
    "2027-05-31 month-end",
    "2027-06-30 month-end",
    "2027-07-31 month-end",
  ]
  stdout = """
    a: the holdings never differ.

      The log's bills, in excess units:
        month                                   old                          new
        2027-01                                   0                            0
        2027-02                                   0                            0
        2027-03                                   0                            0
        2027-04                                   0                            0
        2027-05         25 (+10 for earlier months)  25 (+10 for earlier months)
        2027-06                                   0                            0
        2027-07                                   0                            0
        not billed yet                            0                            0

      After line 12, this customer's last:
        grant  kind  pays for  last day  old  new

        meter  granted  used  expired  remaining
        old         50    50        0          0
        new         50    50        0          0

    The meters agree on 1 customer.

    """
  expect run_on(log, "--all") == CommandResult { stdout }
}
