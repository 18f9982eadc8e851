acme: the holdings first differ after line 7.
    2027-01-05 use acme u1 30 of search

  grant    kind       pays for  last day    old  new
  welcome  trial      search    2027-01-20   50   20  *
  base     allowance  anything  2027-01-31   70  100  *

  This would show on a bill if the log went on from line 7 with:
    2027-01-05 use acme probe-1 100 of api
    2027-01-31 month-end
  The bill would then be, in excess units:
    month    old  new
    2027-01   30    0

  The log's bills, in excess units:
    month                                 old  new
    2027-01                                20    0
    2027-02         0 (-5 for earlier months)    0
    not billed yet                          0    0

  After line 15, this customer's last:
    grant  kind       pays for  last day    old  new
    base   allowance  anything  2027-03-31  100  100

    meter  granted  used  expired  remaining
    old        350   100      150        100
    new        350   115      135        100

birch: the holdings first differ after line 14.
    2027-02-10 use birch u2 10 of api

  grant  kind       pays for  last day    old  new
  base   rollover   anything  2027-02-28   50   40  *
  base   allowance  anything  2027-02-28   90  100  *

  This would show on a bill if the log went on from line 14 with:
    2027-02-10 use birch probe-1 90 of api
    2027-02-28 month-end
    2027-03-01 use birch probe-2 150 of api
    2027-03-31 month-end
  The bill would then be, in excess units:
    month    old  new
    2027-03   50    0

  The log's bills, in excess units:
    month           old  new
    2027-01           0    0
    2027-02           0    0
    not billed yet    0    0

  After line 15, this customer's last:
    grant  kind       pays for  last day    old  new
    base   rollover   anything  2027-03-31   50   50
    base   allowance  anything  2027-03-31  100  100

    meter  granted  used  expired  remaining
    old        300    30      120        150
    new        300    30      120        150

cedar: the holdings never differ.

  The log's bills, in excess units:
    month           old  new
    2027-01           0    0
    2027-02           0    0
    not billed yet    0    0

  After line 15, this customer's last:
    grant  kind       pays for  last day    old  new
    base   allowance  anything  2027-03-31  100  100
    extra  pack       anything  2027-06-30  480  480

    meter  granted  used  expired  remaining
    old        800   120      100        580
    new        800   120      100        580

The meters differ on 2 of 3 customers.
