acme: the holdings first differ after line 7.
    2027-01-05 use acme u1 30 of search

  grant    kind       pays for  last day    old  new
  welcome  trial      search    2027-01-20   50   20  *
  base     allowance  anything  2027-01-31   70  100  *

  This would show on a bill if the log went on from line 7 with:
    2027-01-05 use acme probe-1 100 of api
    2027-01-31 month-end
  The bill would then be, in excess units:
    month    old  new
    2027-01   30    0

  The log's bills that differ, in excess units:
    month                          old  new
    2027-01                         20    0
    2027-02  0 (-5 for earlier months)    0

birch: the holdings first differ after line 14.
    2027-02-10 use birch u2 10 of api

  grant  kind       pays for  last day    old  new
  base   rollover   anything  2027-02-28   50   40  *
  base   allowance  anything  2027-02-28   90  100  *

  This would show on a bill if the log went on from line 14 with:
    2027-02-10 use birch probe-1 90 of api
    2027-02-28 month-end
    2027-03-01 use birch probe-2 150 of api
    2027-03-31 month-end
  The bill would then be, in excess units:
    month    old  new
    2027-03   50    0

  No bill in the log differs.

The meters differ on 2 of 3 customers.
