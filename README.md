# Which Allowance Pays
Before a billing system switches to new logic for drawing on credit, this command shadows the old
one. It feeds a log of grants, usage, corrections, plan changes, refunds, extensions and month ends
to two meters:

- **The old meter,** in Python (legacy/meter.py), draws by kind: allowances, rollover, trials, packs.
- **The new meter,** in Stet (src/wallet.stet), draws from the eligible grant that expires soonest.

For each customer, it reports the first line after which the two hold different units. Such a
difference is usually hidden, since nobody has been charged yet. So it then finds further usage that
would show it on a bill, and prints that as lines that you can put in place of the rest of the log.
If it finds none, and the holdings differ after a later line that's the customer's last, it searches
from there too, and adds those holdings if it finds usage. That line may be a month end.

## Before you switch
A billing team should expect these, which are all intended:
- **A bill can charge for excess beside a full pack that was bought later.** A grant never pays for
  a use that came before it, even in the same month. Excess on the 5th is billed, though a pack that
  was bought on the 10th is untouched.
- **The new meter's bill isn't always the lowest possible.** An allowance that can roll over counts
  as expiring at the end of its own month. So it pays before a pack that ends in the middle of the
  next month, and that pack may then expire unused, where the rollover would have lasted longer.
- **The new meter's bill can be higher than the old meter's.** Soonest first never gives way to spare
  a customer a charge. A trial for any feature pays for searches before a search-only allowance that
  expires later, even if other features then run into excess.
- **A cut or a cancellation on the 1st leaves that month's units,** since the month end has already
  given the allowance. It has to be logged before the previous month's end to apply to that month.
- **Holdings that differ are a difference, even where no bill could show it.** The exit code is 1,
  and the report says that no further usage was found.
- **A mistyped customer or feature is a new one, with no warning,** and the meters may then agree where
  they would have differed. Names are compared exactly, so `Search` isn't `search`. A soft hyphen or a
  joiner inside a name makes a new one too, and so does a last line that's cut short.
- **What's left in an expired grant isn't compared unless the grant is extended.** If a correction makes
  the meters differ only in that, they agree until a line extends the grant.
- **What's due is compared only at month ends and at the log's end.** If one correction makes it differ
  and another undoes that in the same month, it isn't reported.
- **Refunding an expired pack gives back nothing, unless the pack is extended first.**

### Which grant pays first when several expire on the same day
The new meter goes down this list until it can tell two grants apart:
1. An allowance that can roll over pays last. Its latest cap decides whether it can.
2. A grant for fewer features pays before one for more, and a grant for any feature pays after those.
3. Allowances pay first, then rollover, then trials, then packs.
4. The older grant pays first.

The old meter goes by the last two alone, whenever the grants expire. In both meters, a grant's age
comes from the line that first gave it, and rollover is as old as its allowance. A grant keeps its age
when it's changed, canceled or extended, even if it had run out or expired.

## Running it
It takes Python 3.11 or later to build.

    stet build
    tmp/main examples/two_months.log

The report ([in full](examples/two_months.out)) begins:

    acme: the holdings first differ after line 7.
        2027-01-05 use acme u1 30 of search

      grant    kind       pays for  last day    old  new
      welcome  trial      search    2027-01-20   50   20  *
      base     allowance  anything  2027-01-31   70  100  *

      This would show on a bill if the log went on from line 7 with:
        2027-01-05 use acme probe-1 100 of api
        2027-01-31 month-end
      The bill would then be, in excess units:
        month    old  new
        2027-01   30    0

With no file, it reads standard input. `--all` adds every customer's bills, closing holdings and
totals. It exits with 0 if the meters agree, 1 if they differ, 2 for a bad log or command line, and
3 if a meter fails or crashes, or the report can't be written. It needs the folder main.foreign beside
it, and exits with 2 without that.

## The log
    DATE allowance CUSTOMER NAME UNITS [rollover CAP] [for FEATURE,...]
    DATE trial     CUSTOMER NAME UNITS until DATE [for FEATURE,...]
    DATE pack      CUSTOMER NAME UNITS until DATE [for FEATURE,...]
    DATE use       CUSTOMER NAME UNITS of FEATURE
    DATE correct   CUSTOMER NAME UNITS
    DATE change    CUSTOMER NAME UNITS [rollover CAP]
    DATE cancel    CUSTOMER NAME
    DATE refund    CUSTOMER NAME
    DATE extend    CUSTOMER NAME until DATE
    DATE month-end

- Lines go in date order, and each month is ended on its last day before the next begins. Blank
  lines, and those that start with `#`, are skipped.
- Some line has to name a customer. A log with none is refused, with exit code 2.
- An allowance is given at once, and again each month. At a month end, up to CAP of its unused
  units roll over for one more month.
- A grant pays through its `until` day, and for any feature unless it says `for`. The report says that
  such a grant pays for "anything", but a `for` list that includes `anything` is a bad line: leave `for` out.
- `correct` gives the units that the named use should have had. Everything since is paid for again,
  and a change to a month that's been billed is an adjustment on the next bill.
- `change` gives an allowance new UNITS from next month on. If that's more than it has given this
  month, the difference is granted at once. The new cap applies at once, and is 0 without `rollover`.
- `cancel` stops a trial at once. An allowance pays until the month ends, with a cap of 0, and isn't
  given again. Neither `change` nor `cancel` touches rollover that's already held.
- `refund` takes back what's left of a pack. Those units come off the units granted.
- `extend` gives a trial or a pack a later last day, which can't be before the line's own date. If the
  grant had expired, the customer has again what was left in it. It doesn't pay for earlier uses, and
  a grant that's used up gets no units.
- Those four name an earlier grant of the right kind, which hasn't been canceled or refunded.
- A bill counts excess units, which are those that no grant paid for. There are no prices.
- Refunded units are a figure of their own, as in `5 (70 refunded)`. If a correction changes what a
  refund took back, the next bill has the difference, which may be negative.

## What the search can miss
It finds usage if the meters have different units to spend, now or after an expiry however distant,
or if any usage in the rest of the line's month could make that so. If they then roll different units
over, it tries the next month in the same way. So "No further usage was found" still leaves these:
- **A new difference in a later month.** Meters can part there even if they hold the same today, as
  when an allowance has rollover beside it, or a pack ends in the middle of that month.
- **Other kinds of line.** The search adds only uses and month ends. A new grant, a correction, a
  change, a cancellation, a refund or an extension may still make the difference cost money.
- **December 9999,** which can't be ended, and so has no bill.

## How long it takes
A million lines take up to about a minute, but the things below can make a log slower. The times are
from four-core machines, and a slow or busy one can take twice as long, or more.

Each correction replays its customer's lines since the use, and the holdings are compared after each
one. So a batch's time grows with its uses times its corrections. These are for one customer's month,
with the corrections spread evenly over it:

| Uses | Corrections | Time | With no corrections |
|-|-|-|-|
| 3,000 | 3,000 | 2.5 s | 0.1 s |
| 50,000 | 500 | 4.6 s | 1.1 s |

A batch takes longer if grants are given, run out or expire every few dozen uses, or if the uses are
of dozens of features, since the old meter can then replay fewer of them together. Seven changes,
cancellations and refunds in the month add about a quarter to the first time, and little to the second.
So do seven extensions.

Each line also costs more the more grants its customer holds. Giving one customer 3,000 packs takes
up to about 15 seconds.

An extension looks back through its customer's later trials and packs. If one customer has used up
3,000 packs, extending them all takes 1.5 seconds, and for 10,000 it takes 16. These costs multiply,
since a correction replays extensions too. Correct the last 100 uses of those 3,000 packs after
extending them, and the 9,100 lines take up to a minute and a half.

Each customer who differs takes a search, which costs about a line for each line that it suggests,
with every month end until the difference shows. If all of 333,333 customers differ in packs that last
a year or two, the million lines take about four minutes and 2.8 GB. With five-year packs, 90,000 lines
take up to a minute. One difference that only shows in 9999 takes about 3 seconds. A search that finds
nothing is quick, however long the grants last, but it does copy its customer's history.

A month end costs about a line for each customer who has an allowance, so five years with 300 new ones
a month take about 25 seconds, for 36,000 lines. It costs next to nothing for a customer who has no
allowance and no line that month. Five years with 3,000 short trials a month take 21 seconds and 420 MB,
against 18 seconds and 400 MB in a single month. `--all` prints each customer's every month, which
makes that 27 seconds and 720 MB.

## What's proved
These hold in the new meter at every line, including those that a correction replays.
src/rules.stet has their exact terms.
- An account starts empty. Units granted always equal units used, expired and remaining.
- A grant or an allowance adds just the units, features and last day that it names. Units expire
  only after their last day, for being above a rollover cap, or when their trial is canceled.
- A use is paid for only by grants that cover its feature and haven't expired. A grant pays only once
  every eligible grant that expires sooner is empty.
- A use runs into excess only if every eligible grant is then empty. Units paid by grants and excess
  units add up to the corrected usage.
- A month end keeps each allowance's unused units up to its cap, for one month and the same features.
  It keeps all other units that haven't expired. Each allowance that isn't canceled is given afresh,
  on its latest terms, and nothing else is added.
- A change sets an allowance's cap at once, and keeps its features. If the new units are more than it
  has given this month, just the difference is added.
- A canceled allowance keeps this month's units, rolls none over, and isn't given again. What's left
  of a canceled trial expires.
- A refund takes back just what's left in the pack, which is nothing if it has expired. Those units
  come off the units granted, and aren't counted as used or expired.
- An extended trial or pack keeps its units and features, and can pay through its new last day and
  never after. If it had ended, it gets back just what was left then, and those units come off the
  units expired.
- A change, a cancellation, a refund or an extension alters no other grant's units or last day, and
  doesn't pay for earlier excess.
- A correction changes the units of the use that it names, and no other line. The customer then
  holds and owes just what they would have if the right number had been recorded.
- A bill has the month's own excess, and an adjustment that makes the bills so far add up to the
  excess so far. The refunds on the bills, issued and due, add up to those of the corrected history.
  A month end leaves nothing due.

And in comparing the meters:
- A customer counts as agreeing just when no difference in holdings was noted, the two bills are
  equal at each month end that the meters were fed, and the same is due at the end of the log.
- Adding a month end to a customer's lines drops at most the month end before it, and only if they had
  no line in that month and no allowance is on record. Keeping that record is only tested.
- A difference in holdings that's noted is real. That every one gets noted is only tested.
- There's no report or verdict unless at least one customer has been compared. That all of them are
  compared, and count towards the verdict, is only tested.

The proofs leave these out:
- **Ties.** Which of two grants that expire on the same day pays first isn't proved. So neither is the
  rule that a changed or extended grant keeps its age.
- **Bad lines.** Refusing them isn't proved, and that refusal is all that stops a canceled or refunded
  grant from being extended.
- **Crashes.** The rules hold if the new meter finishes a line. It isn't proved never to crash.
- **The Python meter, reading the log, finding further usage and writing the report.**

## What's checked as it runs
- Each statement from Python has to add up in the same way, or the run stops.
- Suggested usage is run through copies of both meters, and reported only if their bills differ.
- The new meter panics if a use's name is repeated, a correction names no use, a change names no
  allowance, an extension names no grant, a day goes back, or a grant is given or extended until a day
  that has passed. The log refuses all of these first.

## What's only tested
- Which of two grants that expire on the same day pays first, and so that a changed allowance or an
  extended grant keeps its age. That, and the rest of the new meter, is compared with a model that
  spends one unit at a time.
- All of the Python meter: that it loses no unit, that a correction gives what the right number
  would have, and that it differs from the new one only in its choice of grant.
- That a large batch of corrections is done in good time (test/batches.py).
- That a copy of the Python meter shares nothing with it, so the search can't change the log's bills.
- Reading the log, and that both meters can run every log that's accepted. It's the log that refuses
  a grant of the wrong kind, or one that's been canceled or refunded, and an extension that adds no day.
- That both meters are fed each of a customer's lines, that the statements and bills compared are each
  meter's own, and that the first difference is the one noted.
- That skipping a customer's quiet months, which have no line and no allowance, gives the same report
  as ending each in both meters.
- That neither quiet months nor packs that never end hold a run up (test/waits.py).
- Writing the report, and the exit code, even if the old meter's process dies.
- That the search finds usage, from the first difference or the last line, and misses only what's
  listed above. Where it finds none in the tests' small random logs, they try every use that the day
  allows. What it finds isn't always the least that would do.
