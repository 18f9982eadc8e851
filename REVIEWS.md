# Reviews

## 2027-01-07, at a8b2577
I found two bugs, both of speed, and no wrong holding, bill or exit code. Times are for `stet build`'s
program on a four-core machine.

### What I tried
- About 245,000 random customers, with every kind of line, against a separate model of both meters.
  The first difference, the holdings, bills and totals, and each suggested usage's bill all matched.
  Where the report found no usage, I searched for some at random.
- 2^63 - 1 units, years 1 and 9999, a leap day, malformed numbers and dates, keywords as names,
  invisible characters, a byte order mark, a 3 MB name and a 100 MB comment.
- 500,000 packs for one customer, 300,000 customers, and five years of month ends.
- A log cut short, given twice or reached by a link, a folder, a full disk, and the report as a log.

### Bug 1: the search takes minutes on a tiny log, if two packs are extended to "never"
A log can only say that a pack never ends with a far date, such as 9999-12-31.

    2027-01-01 allowance a base 100
    2027-01-01 pack a p1 100 until 2027-12-31
    2027-01-01 pack a p2 100 until 2027-06-30
    2027-01-02 use a u1 1 of f1
    2027-01-03 extend a p1 until 9999-12-31
    2027-01-03 extend a p2 until 9999-12-31
    2027-01-04 correct a u1 120

- **Right:** the 12-line report, with "No further usage was found", in well under a second. With
  2028-12-31 as both new days it takes 0.1 s. None of the slow cases in README.md applies.
- **Seen:** that report, after 13 s. It grows with the features that the customer uses. With
  `2027-01-02 use a uN 1 of fN` for each N from 1 to 30, the log has 36 lines and takes **126 s**,
  against 0.1 s for 2028-12-31. That's for one customer, and nothing is printed meanwhile.

### Bug 2: a log of several years is far slower than README.md says
Here 3,000 new customers try the service each month for five years, and each has just two lines.

    from datetime import date, timedelta
    day = date(2022, 1, 1)
    for month in range(60):
        for n in range(3000):
            print(f"{day} trial c{month}-{n} t 50 until {day + timedelta(14)}")
            print(f"{day} use c{month}-{n} u 10 of api")
        day = (day + timedelta(31)).replace(day=1)
        print(f"{day - timedelta(1)} month-end")

- **Right:** about 20 s for these 360,060 lines. README.md says that a million take up to about a
  minute, unless there are corrections, many grants for a customer or extensions, and this has none.
  As many such customers in a single month take 16 s.
- **Seen:** "The meters agree on 180,000 customers.", after **121 s** and with **2 GB** of memory.

### For the owner to decide
README.md or NOTES.md allows each of these, but each could hurt a user.

1. **"No further usage was found" doesn't mean that no bill can differ.** It reads the same whether
   or not the difference is harmless. It's what this log gets:

       2027-01-01 allowance a base 100 rollover 100
       2027-01-01 allowance a team 50 rollover 50
       2027-01-01 allowance a bonus 40 rollover 10
       2027-01-01 pack a p 50 until 2027-01-31
       2027-01-02 use a u 0 of api
       2027-01-03 extend a p until 2027-02-28
       2027-01-04 correct a u 10

   Yet use 150 more that day and 250 on February 1, and February's bill is 0 in the old meter and 10
   in the new. In logs made to provoke this, at least 11 of 819 such reports had missed a bill.
   SPEC.md says that the command finds the usage. Should it have to, or else say that it may have
   missed some?

2. **The meters can "agree" though they've paid differently.** This exits with 0:

       2027-01-01 pack a long 10 until 2027-01-25
       2027-01-01 pack a short 10 until 2027-01-10
       2027-01-02 use a u 0 of api
       2027-01-26 correct a u 10

   The old meter drew on `long` and the new one on `short`, but both have expired. If support then
   extends `long`, the customer gets back 0 units in one meter and 10 in the other. Now that expired
   units can come back, should they be compared?

3. **What's due is compared only at month ends and at the log's end.** Put
   `2027-01-15 use a v 10 of api` before that log's correction, and 10 is due in the old meter and 0
   in the new. Add `2027-01-27 correct a u 0`, and the meters "agree". Holdings that differ for one
   line are reported. Should amounts due be too?

4. **A feature that's slightly wrong is a new feature, with no warning.** A log whose last line is
   cut to `of sea` is accepted. So is `search` with a soft hyphen (U+00AD) or a zero-width joiner
   or non-joiner (U+200D, U+200C), which looks just like `search`. Only invisible spaces and control
   characters are refused. A search-only trial then doesn't pay, and meters that would have differed
   "agree". Should those characters, or a last line with no line break, be refused?

5. **Refunding an expired pack gives back nothing, unless it's extended first.** A pack that expired
   with 10 units refunds 0. Extend it to today and then refund it, and it refunds 10. Is that meant?
