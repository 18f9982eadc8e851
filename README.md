# Which Allowance Pays
This command is for a billing team that's about to switch to new logic for drawing on customers'
credit. It shows whose bills could change. You give it a log of the credit that customers were granted
and what they used, and it feeds that log to two meters:

- **The old meter,** in Python (legacy/meter.py), draws on allowances first, then rollover, then trials,
  then packs.
- **The new meter,** in Stet (src/wallet.stet), draws on the eligible grant that expires soonest. A grant is
  eligible for a use if it was given before that use, hasn't expired, and covers its feature.

A customer's *holdings* are the units left in each of their grants. The command reports the first line
after which the two meters' holdings differ. Such a difference is usually hidden, since nobody has been
charged yet, so the command then searches for further usage that would show it on a bill.

## Running it
This log is in examples/trial.log. A customer has a monthly allowance and a trial for searches, and
uses 30 units of search.

    2027-01-01 allowance acme base 100
    2027-01-03 trial acme welcome 50 until 2027-01-20 for search
    2027-01-05 use acme u1 30 of search

Build the command, which takes Stet and Python 3.11 or later, and run it on that log:

    stet build
    tmp/main examples/trial.log

It prints this report:

    acme: the holdings first differ after line 3.
        2027-01-05 use acme u1 30 of search

      grant    kind       pays for  last day    old  new
      welcome  trial      search    2027-01-20   50   20  *
      base     allowance  anything  2027-01-31   70  100  *

      This would show on a bill if the log went on from line 3 with:
        2027-01-05 use acme probe-1 100 of other
        2027-01-31 month-end
      The bill would then be, in excess units:
        month    old  new
        2027-01   30    0

      No bill in the log differs.

    The meters differ on 1 of 1 customer.

The old meter took the 30 units from the allowance, and the new one took them from the trial. So if the
customer went on to use 100 units of another feature, only the old meter would charge for 30 of them.
You can check that by putting the suggested lines after line 3, in place of any later ones.

If no usage is found, and the holdings also differ after the customer's last line, the command searches
again from there. That line may be a month end. It's only added to the report if usage is found for it.
Customers are listed in the order in which their holdings parted, and then come any whose bills alone
differ. There's a [longer log](examples/two_months.log) in examples/ too, with
[its report](examples/two_months.out).

With no file, the command reads standard input. `--all` adds every customer's bills, closing holdings
and totals. It exits with 0 if the meters agree, 1 if they differ, 2 for a bad log or command line, and
3 if a meter fails or crashes, or the report can't be written. It needs the folder main.foreign beside
it, and exits with 2 without that.

## Before you switch
A billing team should expect these, which are all intended:
- **A bill can charge for excess beside a full pack that was bought later.** A grant never pays for
  a use that came before it, even in the same month. Excess on the 5th is billed, though a pack that
  was bought on the 10th is untouched.
- **The new meter's bill isn't always the lowest possible.** An allowance that can roll over counts
  as expiring at the end of its own month. So it pays before a pack that ends in the middle of the
  next month, and that pack may then expire unused, where the rollover would have lasted longer.
- **The new meter's bill can be higher than the old meter's.** Soonest first never gives way to spare
  a customer a charge. A trial for any feature pays for searches before a search-only allowance that
  expires later, even if other features then run into excess.
- **A cut or a cancellation on the 1st leaves that month's units,** since the month end has already
  given the allowance. It has to be logged before the previous month's end to apply to that month.
- **Holdings that differ are a difference, even where no bill could show it.** The exit code is 1,
  and the report says that no further usage was found.
- **A mistyped customer or feature is a new one, with no warning,** and the meters may then agree where
  they would have differed. Names are compared exactly, so `Search` isn't `search`. A soft hyphen or a
  joiner inside a name makes a new one too, and so can a last line that's cut short.
- **What's left in an expired grant isn't compared unless the grant is extended.** If a correction makes
  the meters differ only in that, they agree until a line extends the grant.
- **What's due is compared only at month ends and at the log's end.** If one correction makes it differ
  and another undoes that in the same month, it isn't reported.
- **Refunding an expired pack gives back nothing, unless the pack is extended first.**

### Which grant pays first when several expire on the same day
The new meter goes down this list until it can tell two grants apart:
1. An allowance that can roll over pays last. Its latest cap decides whether it can.
2. A grant for fewer features pays before one for more, and a grant for any feature pays after those.
3. Allowances pay first, then rollover, then trials, then packs.
4. The older grant pays first.

The old meter goes by the last two alone, whenever the grants expire. In both meters, a grant's age
comes from the line that first gave it, and rollover is as old as its allowance. A grant keeps its age
when it's changed, canceled or extended, even if it had run out or expired.

## The log
Each line has one of these forms:

    DATE allowance CUSTOMER NAME UNITS [rollover CAP] [for FEATURE,...]
    DATE trial     CUSTOMER NAME UNITS until DATE [for FEATURE,...]
    DATE pack      CUSTOMER NAME UNITS until DATE [for FEATURE,...]
    DATE use       CUSTOMER NAME UNITS of FEATURE
    DATE correct   CUSTOMER NAME UNITS
    DATE change    CUSTOMER NAME UNITS [rollover CAP]
    DATE cancel    CUSTOMER NAME
    DATE refund    CUSTOMER NAME
    DATE extend    CUSTOMER NAME until DATE
    DATE month-end

- Lines go in date order, and each month is ended on its last day before the next begins. Blank
  lines, and those that start with `#`, are skipped.
- Some line has to name a customer. A log with none is refused, with exit code 2.
- An allowance is given at once, and again each month. At a month end, up to CAP of its unused
  units roll over for one more month.
- A grant pays through its `until` day, and for any feature unless it says `for`. The report says that
  such a grant pays for "anything", but a `for` list that includes `anything` is a bad line: leave `for` out.
- `correct` gives the units that the named use should have had. Everything since is paid for again,
  and a change to a month that's been billed is an adjustment on the next bill.
- `change` gives an allowance new UNITS from next month on. If that's more than it has given this
  month, the difference is granted at once. The new cap applies at once, and is 0 without `rollover`.
- `cancel` stops a trial at once. An allowance pays until the month ends, with a cap of 0, and isn't
  given again. Neither `change` nor `cancel` touches rollover that's already held.
- `refund` takes back what's left of a pack. Those units come off the units granted.
- `extend` gives a trial or a pack a later last day, which can't be before the line's own date. If the
  grant had expired, the customer has again what was left in it. It doesn't pay for earlier uses, and
  a grant that's used up gets no units.
- Those four name an earlier grant of the right kind, which hasn't been canceled or refunded.
- A bill counts excess units, which are those that no grant paid for. There are no prices.
- Refunded units are a figure of their own, as in `5 (70 refunded)`. If a correction changes what a
  refund took back, the next bill has the difference, which may be negative.

## What the search can miss
It finds usage if the meters have different units to spend, now or after an expiry however distant,
or if any usage in the rest of the line's month could make that so. If they then roll different units
over, it tries the next month in the same way. So "No further usage was found" doesn't rule these out:
- **The meters may part again in a later month,** even if they hold the same today, as when an allowance
  has rollover beside it, or a pack ends in the middle of that month. The search doesn't look for that.
- **Another kind of line may make the difference cost money.** The search adds only uses and month ends,
  and never a new grant, a correction, a change, a cancellation, a refund or an extension.
- **The difference may only show in December 9999,** which can't be ended, and so has no bill.

## How long it takes
A million lines take up to about a minute on a four-core machine. A slow or busy machine can take twice
as long, or more. These things make a log slower, and they can multiply:
- **Each correction replays its customer's lines since the use.** Correcting 3,000 of 3,000 uses, or 500
  of 50,000, takes about five seconds. It takes longer with dozens of features, or with grants that
  often begin, end or are altered.
- **Each line costs more the more grants its customer holds.** Giving one customer 3,000 packs takes up
  to about 15 seconds.
- **An extension looks back through its customer's ended grants.** Extending 10,000 used-up packs takes
  up to about 15 seconds. Extending 3,000 and then correcting 100 uses takes up to a minute and a half.
- **Each customer who differs takes a search,** which copies their history and plays every month until
  the difference shows. A million lines in which everyone differs take about four minutes and 3 GB. If
  their packs last five years, 90,000 lines take a minute, and one difference in 9999 takes 3 seconds.
- **A month end costs about a line for each customer who has an allowance,** and `--all` prints every
  customer's every month. Five years with 300 new allowances a month take about half a minute. So do five
  years with 3,000 short trials a month, which need up to about 700 MB.

## What's proved
These hold in the new meter at every line, including those that a correction replays.
src/rules.stet has their exact terms.
- An account starts empty. Units granted always equal units used, expired and remaining.
- A grant or an allowance adds just the units, features and last day that it names. Units expire
  only after their last day, for being above a rollover cap, or when their trial is canceled.
- A use is paid for only by grants that cover its feature and haven't expired. A grant pays only once
  every eligible grant that expires sooner is empty.
- A use runs into excess only if every eligible grant is then empty. Units paid by grants and excess
  units add up to the corrected usage.
- A month end keeps each allowance's unused units up to its cap, for one month and the same features.
  It keeps all other units that haven't expired. Each allowance that isn't canceled is given afresh,
  on its latest terms, and nothing else is added.
- A change sets an allowance's cap at once, and keeps its features. If the new units are more than it
  has given this month, just the difference is added.
- A canceled allowance keeps this month's units, rolls none over, and isn't given again. What's left
  of a canceled trial expires.
- A refund takes back just what's left in the pack, which is nothing if it has expired. Those units
  come off the units granted, and aren't counted as used or expired.
- An extended trial or pack keeps its units and features, and can pay through its new last day and
  never after. If it had ended, it gets back just what was left then, and those units come off the
  units expired.
- A change, a cancellation, a refund or an extension alters no other grant's units or last day, and
  doesn't pay for earlier excess.
- A correction changes the units of the use that it names, and no other line. The customer then
  holds and owes just what they would have if the right number had been recorded.
- A bill has the month's own excess, and an adjustment that makes the bills so far add up to the
  excess so far. The refunds on the bills, issued and due, add up to those of the corrected history.
  A month end leaves nothing due.

These hold when the meters are compared:
- A customer counts as agreeing just when no difference in holdings was noted, the two bills are
  equal at each month end that the meters were fed, and the same is due at the end of the log.
- Adding a month end to a customer's lines drops at most the month end before it, and only if they had
  no line in that month and no allowance is on record. Keeping that record is only tested.
- A difference in holdings that's noted is real. That every one gets noted is only tested.
- There's no report or verdict unless at least one customer has been compared. That all of them are
  compared, and count towards the verdict, is only tested.

The proofs leave these out:
- Which of two grants that expire on the same day pays first isn't proved.
- Refusing bad lines isn't proved, and that refusal is all that stops a canceled or refunded grant from
  being extended.
- The rules hold if the new meter finishes a line. It isn't proved never to crash.
- The Python meter, reading the log, finding further usage and writing the report aren't proved.

## What's checked as it runs
- Each statement from Python has to add up in the same way, or the run stops.
- Suggested usage is run through copies of both meters, and reported only if their bills differ.
- The new meter panics if a use's name is repeated, a correction names no use, a change names no
  allowance, an extension names no grant, a day goes back, or a grant is given or extended until a day
  that has passed. The log refuses all of these first.

## What's only tested
- The whole new meter is compared with a model that spends one unit at a time. That covers which of two
  grants that expire on the same day pays first, even after a change or an extension.
- The Python meter is tested to lose no unit, to give after a correction what the right number would
  have, and to differ from the new meter only in its choice of grant.
- A copy of the Python meter is tested to share nothing with it, so the search can't change the log's bills.
- Reading the log is tested, and so is that both meters can run every log that's accepted. It's the log
  that refuses a grant of the wrong kind, or one that's been canceled or refunded, and an extension that
  adds no day.
- Tests check that both meters are fed each of a customer's lines, that the statements and bills compared
  are each meter's own, and that the first difference is the one noted.
- A customer's quiet months, which have no line and no allowance, are skipped. Tests check that this gives
  the same report as ending each of them in both meters.
- The search is tested to find usage, from the first difference or the last line, and to miss only what's
  listed above. Where it finds none in the tests' small random logs, they try every use that the day
  allows. What it finds isn't always the least that would do.
- The report is tested, including the one above, and so is the exit code, even if the old meter's process dies.
- Scripts check that a large batch of corrections is done in good time (test/batches.py), and that neither
  quiet months nor packs that never end hold a run up (test/waits.py).
