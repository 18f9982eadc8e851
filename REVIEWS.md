# Reviews

## 2027-01-07, at a8b2577
I found two bugs, both of speed, and no wrong holding, bill or exit code. Times are for `stet build`'s
program on a four-core machine.

### What I tried
- About 245,000 random customers, with every kind of line, against a separate model of both meters.
  The first difference, the holdings, bills and totals, and each suggested usage's bill all matched.
  Where the report found no usage, I searched for some at random.
- 2^63 - 1 units, years 1 and 9999, a leap day, malformed numbers and dates, keywords as names,
  invisible characters, a byte order mark, a 3 MB name and a 100 MB comment.
- 500,000 packs for one customer, 300,000 customers, and five years of month ends.
- A log cut short, given twice or reached by a link, a folder, a full disk, and the report as a log.

### Bug 1: the search takes minutes on a tiny log, if two packs are extended to "never"
A log can only say that a pack never ends with a far date, such as 9999-12-31.

    2027-01-01 allowance a base 100
    2027-01-01 pack a p1 100 until 2027-12-31
    2027-01-01 pack a p2 100 until 2027-06-30
    2027-01-02 use a u1 1 of f1
    2027-01-03 extend a p1 until 9999-12-31
    2027-01-03 extend a p2 until 9999-12-31
    2027-01-04 correct a u1 120

- **Right:** the 12-line report, with "No further usage was found", in well under a second. With
  2028-12-31 as both new days it takes 0.1 s. None of the slow cases in README.md applies.
- **Seen:** that report, after 13 s. It grows with the features that the customer uses. With
  `2027-01-02 use a uN 1 of fN` for each N from 1 to 30, the log has 36 lines and takes **126 s**,
  against 0.1 s for 2028-12-31. That's for one customer, and nothing is printed meanwhile.

### Bug 2: a log of several years is far slower than README.md says
Here 3,000 new customers try the service each month for five years, and each has just two lines.

    from datetime import date, timedelta
    day = date(2022, 1, 1)
    for month in range(60):
        for n in range(3000):
            print(f"{day} trial c{month}-{n} t 50 until {day + timedelta(14)}")
            print(f"{day} use c{month}-{n} u 10 of api")
        day = (day + timedelta(31)).replace(day=1)
        print(f"{day - timedelta(1)} month-end")

- **Right:** about 20 s for these 360,060 lines. README.md says that a million take up to about a
  minute, unless there are corrections, many grants for a customer or extensions, and this has none.
  As many such customers in a single month take 16 s.
- **Seen:** "The meters agree on 180,000 customers.", after **121 s** and with **2 GB** of memory.

### For the owner to decide
README.md or NOTES.md allows each of these, but each could hurt a user.

1. **"No further usage was found" doesn't mean that no bill can differ.** It reads the same whether
   or not the difference is harmless. It's what this log gets:

       2027-01-01 allowance a base 100 rollover 100
       2027-01-01 allowance a team 50 rollover 50
       2027-01-01 allowance a bonus 40 rollover 10
       2027-01-01 pack a p 50 until 2027-01-31
       2027-01-02 use a u 0 of api
       2027-01-03 extend a p until 2027-02-28
       2027-01-04 correct a u 10

   Yet use 150 more that day and 250 on February 1, and February's bill is 0 in the old meter and 10
   in the new. In logs made to provoke this, at least 11 of 819 such reports had missed a bill.
   SPEC.md says that the command finds the usage. Should it have to, or else say that it may have
   missed some?

2. **The meters can "agree" though they've paid differently.** This exits with 0:

       2027-01-01 pack a long 10 until 2027-01-25
       2027-01-01 pack a short 10 until 2027-01-10
       2027-01-02 use a u 0 of api
       2027-01-26 correct a u 10

   The old meter drew on `long` and the new one on `short`, but both have expired. If support then
   extends `long`, the customer gets back 0 units in one meter and 10 in the other. Now that expired
   units can come back, should they be compared?

3. **What's due is compared only at month ends and at the log's end.** Put
   `2027-01-15 use a v 10 of api` before that log's correction, and 10 is due in the old meter and 0
   in the new. Add `2027-01-27 correct a u 0`, and the meters "agree". Holdings that differ for one
   line are reported. Should amounts due be too?

4. **A feature that's slightly wrong is a new feature, with no warning.** A log whose last line is
   cut to `of sea` is accepted. So is `search` with a soft hyphen (U+00AD) or a zero-width joiner
   or non-joiner (U+200D, U+200C), which looks just like `search`. Only invisible spaces and control
   characters are refused. A search-only trial then doesn't pay, and meters that would have differed
   "agree". Should those characters, or a last line with no line break, be refused?

5. **Refunding an expired pack gives back nothing, unless it's extended first.** A pack that expired
   with 10 units refunds 0. Extend it to today and then refund it, and it refunds 10. Is that meant?

## 2027-01-07, a second review, at 67fe93e
The code is the same as in the review above, so its findings still stand. I found two more bugs of
speed and a slip in the report's last line, and no wrong holding, bill or exit code. Times are for
`stet build`'s program on a four-core machine, where README.md's two batches take 4.3 s and 7 s.

### What I tried
- Long histories: 6,300 random customers with about 270 lines each, of every kind, and corrections
  that reach back as far as six months. The first difference, holdings, bills and totals all matched
  a separate model, as did the bill for each suggested usage.
- Ties: 117,000 short random customers whose grants all end at month ends, with overlapping features
  and caps, and no change, cancellation, refund or extension. They matched the model too, and the
  search found usage for every one of their 50,000 differences.
- The search's cost, with many customers who differ, a long history, and many features or allowances.
- A log that's emptied or replaced while it's read, a named pipe, UTF-16, and a name that isn't UTF-8.
- Signals, a stalled Python, too little memory, closed standard streams, a missing main.foreign, a
  stray meter.py on PYTHONPATH, and eight runs at once. None gave a false verdict, and no signal left
  a process behind.

### Bug 1: a large log takes minutes if many of its customers differ
Each customer here has two ordinary packs and one use.

    for n in range(333_333):
        print(f"2027-01-01 pack c{n} long 100 until 2028-12-31")
        print(f"2027-01-01 pack c{n} short 100 until 2027-12-31")
        print(f"2027-01-01 use c{n} u 10 of api")

- **Right:** about a minute, which README.md gives for a million lines. None of its three exceptions
  applies, and the log has no month end. If both packs end on 2027-12-31, the meters agree, in 35 s.
- **Seen:** the report, after **217 s** and with **2.6 GB** of memory. It's worse if the packs last
  longer. With 2032-12-31 and 2031-12-31, just 30,000 customers (90,000 lines) take **68 s**, against
  3.5 s with those dates swapped, when the meters agree.

### Bug 2: the search takes minutes for one busy customer who uses many features
This has no extension and no far date, unlike the first review's slow search.

    print("2027-01-01 allowance a base 1000000 rollover 100")
    for n in range(200_000):
        print(f"2027-01-02 use a u{n} 1 of f{n % 1000}")
    print("2027-01-03 pack a extra 1000 until 2027-01-31")
    print("2027-01-03 use a late 0 of f0")
    print("2027-01-04 cancel a base")
    print("2027-01-05 correct a late 4")

- **Right:** the 12-line report, with "No further usage was found", in under 10 s. There are two
  grants, and the one correction is of a use two lines before it. Without the `correct` line the log
  takes 8.5 s, and without the `cancel` line, when usage is found, 7.2 s.
- **Seen:** that report, after **150 s**. With 100 features it takes about 17 s.

### Bug 3 (cosmetic): the verdict writes its two counts differently
- **Input:** bug 1's log.
- **Right:** "The meters differ on 333,333 of 333,333 customers."
- **Seen:** "The meters differ on 333333 of 333,333 customers."

### For the owner to decide
README.md or NOTES.md allows each of these, but each could hurt a user.

1. **A harmless first difference hides a later one that would cost money.** Only a customer's first
   difference is shown and searched.

       2027-01-01 pack a p1 100 until 2027-12-31
       2027-01-01 pack a p2 100 until 2027-06-30
       2027-01-02 use a u1 0 of api
       2027-01-03 extend a p2 until 2027-12-31
       2027-01-04 correct a u1 10
       2027-01-05 trial a t 50 until 2027-01-20
       2027-01-05 allowance a base 100
       2027-01-06 use a u2 50 of api

   The report shows only the two packs, and says "No further usage was found" and "No bill in the log
   differs". Yet add `2027-01-21 use a u3 290 of api`, and 50 is due in the old meter and 0 in the new.
   When the search finds nothing, should it try again from the log's end?

2. **`for anything` makes a grant that pays for almost nothing, and the report hides that.** The
   report's own word for an unlimited grant is "anything", so someone may well write it in a log.

       2027-01-01 allowance a base 100
       2027-01-01 trial a t 50 until 2027-01-20 for anything
       2027-01-02 use a u 30 of api

   The meters "agree", and `--all` shows that both grants pay for "anything". Without those two words
   the meters differ. Should that feature's name be refused, or be printed another way?

3. **A mistyped customer is a new customer.** If `acme` has that allowance and an unlimited trial, and
   the use says `Acme`, then "The meters agree on 2 customers", where they'd have differed. Should the
   report mention customers who have uses but never had a grant?

4. **An upgrade that doesn't repeat `rollover` forfeits the month's unused units.** After
   `allowance a base 100 rollover 100` and `change a base 200`, the month end expires all 200, in both
   meters and with no warning. Should a change that names no cap keep the old one?

5. **README.md's slow cases multiply.** Its 3,000 used-up packs, all extended, take 2.2 s. Then correct
   the last 100 of their uses, and the 9,100 lines take 81 s, though its table has 3,000 corrections
   take 2.5 s. Is that acceptable?
