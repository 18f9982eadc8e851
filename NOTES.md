# Notes

## Open questions
- Should the search also look for a new difference in a later month, when the one that's reported is
  harmless and doesn't roll over? It doesn't now. Any customer whose allowance rolls over can be made to
  differ within two months, even one on whom the meters agree, so that usage wouldn't show the reported
  difference. README.md lists it under what the search can miss.

## Rules that must always hold
1. No unit is lost or invented: units granted always equal units used, expired and remaining.
2. Among my eligible grants, the one that expires soonest pays first. (The new meter only.)
3. I'm never charged for excess use while an eligible grant still has units left.
4. Each unit that I use is paid for once, by one eligible grant or on one bill.
5. After every correction, in both meters, I hold and owe exactly what I would have if the right
   number had been recorded, however long my history or the batch.
6. The difference that's reported first is the first one. Any usage that's suggested, put after the
   line that the report names, gives just the two different bills shown.
7. A month end never costs me units that my rollover cap lets me keep.
8. Searching never changes my log's own holdings or bills, the first difference, or the exit code.
9. The meters are said to agree only if the holdings never differ, and no bill does, billed or due.
10. The meters are never said to agree unless at least one customer was compared.
11. Each unit of a pack that I bought is used, expired, remaining or refunded, and only one of these.
12. The refunds on my bills, issued and due, add up to just what I'd have been refunded if every use
    had been recorded rightly.
13. In any month, an allowance gives me exactly the largest UNITS that was in force for it in that
    month, however often I change it, and nothing after the month in which I cancel it.
14. A trial or a pack that's been extended can pay for my later uses through its new last day, and
    never after it.
15. Extending one of my grants changes no other grant's units or last day.

## Other rules
- A grant never pays for a use that came before it, even in the same month. It's eligible for a use
  if it was given before that use, hasn't expired, and covers its feature.
- An allowance that can roll over counts as expiring at the end of its own month.
- Soonest first never gives way to spare a customer a charge.
- The old meter goes by kind and ignores expiry: allowances, then rollover, then trials, then packs,
  and the oldest first within a kind. In all else the two meters are meant to agree.
- The holdings are compared after each correction, so a difference that comes and goes within a
  batch is reported at its own line.
- Of grants that expire on the same day, the new meter draws an allowance that can roll over last.
  Otherwise it takes the one with the fewest features, then goes by the old meter's order.
- An allowance that starts mid-month is given in full.
- The units that a change adds pay only for later uses, like a new grant's.
- A month begins with the UNITS that the last one ended with, so a cut or a cancellation on the 1st
  leaves that month's units.
- A change can't say `for`. An allowance keeps its features and its age in both meters' paying orders,
  even if it had run out, or is canceled. Its latest cap decides whether it can roll over.
- An allowance that's changed to 0 units isn't canceled, and can be raised again.
- A trial can be canceled, and a pack refunded, even if it's used up or expired, but only once.
- Refunding an expired pack gives back nothing, unless it's extended first.
- An extended trial or pack keeps its name, its features and its age in both meters' paying orders,
  even if it had ended. It can be extended again, canceled or refunded.
- Extending a grant whose last day has passed gives back what was left in it then, however long ago
  that was. Those units come off the units expired, and aren't counted as granted a second time.
- An extension never changes how an earlier use was paid for, so excess from while the grant had
  ended stays excess, even if that use is corrected after the extension.
- Extending a grant that's used up gives no units. If a correction later leaves units in it, they
  last until the new day. In the same way, a correction can change what an extension gave back.
- Refunded units come off the units granted, and are never set against excess.
- Rollover keeps its allowance's name and features. It isn't counted as granted a second time.
- Lines of the same day take effect in the order in which they're written.
- A customer's grants need distinct names, and so do their uses. A name is one word.
- Names are compared exactly, so `Search` isn't `search`. Outside a comment, a no-break, zero-width or
  other space that isn't ASCII makes a bad line.
- A name that's slightly wrong is a new customer or feature, with no warning. That goes for one with a
  soft hyphen or a joiner in it, and for a last line that's cut short, since it needs no line break.
- Units are whole numbers from 0 to 2^63 - 1. Years run from 1 to 9999, and December 9999 can't be
  ended, so a difference that could only show on its bill isn't found.
- Lines end in LF or CR LF. A comment with any other line break inside it is a bad line.
- One bad line refuses the whole log, and nothing is reported.
- A log in which no line names a customer is refused. If it has a bad line, that's reported instead.
  Any one customer's line is enough, even a use of 0 units.
- Holdings are the units left in each grant. A correction can make bills differ while the holdings
  never do, and that counts as a difference too, even if the month hasn't been billed yet, or only
  the units refunded differ.
- What's due is compared only at month ends and at the log's end.
- Holdings that differ are a difference, even where no bill could show it.
- What was left in an expired grant isn't a holding. If a correction makes the meters differ only in
  that, the difference is reported at the line that extends the grant, if there is one.
- A search starts just after its line, and plays none of the log's later events. It adds only uses
  and month ends, under the terms in force at that line. A use may be of any feature that the
  customer's lines name, even later ones, or of `other`, which stands for a feature that none of them
  names.
- Any usage that gives two different bills will do, even if it makes a new difference on the way.
- The second search is reported even if it takes only a month end for the bills to differ. Lines
  between the first difference and the customer's last aren't searched.
- If a difference can't show until a distant expiry, the suggested lines have every month end till then.
- The report's "anything" stands for a grant with no `for`. `Anything` is an ordinary feature, and a
  use may be `of anything`, which only such a grant pays for.
