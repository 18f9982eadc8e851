# Notes

## Rules that must always hold
1. No unit is lost or invented. Each unit that I'm given is used, expired, remaining or refunded, and
   only one of these. Refunded units come off the units granted, so units granted always equal units
   used, expired and remaining.
2. Among my eligible grants, the one that expires soonest pays first. (The new meter only.)
3. Each unit that I use is paid for once, by one eligible grant or on one bill. I'm never charged for
   excess use while an eligible grant still has units left.
4. After every correction, in both meters, I hold, owe and am refunded exactly what I would have been
   if the right number had been recorded, however long my history or the batch. That counts my bills
   that have been issued and what's still due.
5. A month end never costs me units that my rollover cap lets me keep.
6. In any month, even one that it starts partway through, an allowance gives me exactly the largest
   UNITS that was in force for it in that month, however often I change it. It gives nothing after the
   month in which I cancel it.
7. A trial or a pack that's been extended can pay for my later uses through its new last day, and
   never after it. Extending it changes no other grant's units or last day.
8. The meters are said to agree only if at least one customer was compared, the holdings never differ,
   and no bill does, billed or due.
9. The difference that's reported first is the first one, even if it comes and goes within a batch of
   corrections.
10. Any usage that's suggested, put after the line that the report names, gives just the two different
    bills shown. Searching never changes my log's own holdings or bills, the first difference, or the
    exit code.

## Other rules

### Grants
- Rollover has its allowance's name, and isn't counted as granted a second time.
- An allowance that's changed to 0 units isn't canceled, and can be raised again.
- A trial or a pack that's used up or expired, however long ago, can still be extended. Such a trial
  can also be canceled, and such a pack refunded.
- A correction can change what an extension gave back, even from nothing, and those units last until
  the new day. But excess from while the grant had ended stays excess, even if that use is corrected
  after the extension.

### The log
- Lines of the same day take effect in the order in which they're written.
- A name is one word. A customer's grants need distinct names, and so do their uses.
- `Anything` is an ordinary feature. A use may be `of anything`, which only a grant with no `for` pays for.
- Units are whole numbers from 0 to 2^63 - 1, and years run from 1 to 9999.
- Lines end in LF or CR LF, and the last needs no line break. A comment with any other line break
  inside it is a bad line. So is any other line with a no-break, zero-width or other space that isn't ASCII.
- One bad line refuses the whole log, and only that line is reported, even if the log has no customers.

### The report and the search
- Two bills differ even if only their adjustments or their refunded units do.
- A search starts just after its line, under the terms in force there, and plays none of the log's
  later events. A use may be of any feature that the customer's lines name, even later ones, or of
  `other`, which stands for a feature that none of them names.
- Any usage that gives two different bills will do, even if it makes a new difference on the way. The
  suggested lines have every month end until that bill, however distant it is.
- The second search is reported even if it takes only a month end for the bills to differ. Lines
  between the first difference and the customer's last aren't searched.
