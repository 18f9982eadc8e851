// The new meter: a customer's journal, with the names of its uses, and the billing.
import time { Date }
import ./events { Bill, Correction, Event, Statement }
import ./grants { Total }
import ./journal { Journal }
import ./rules

pub type Account {
  journal: Journal,
  positions: Map<Text, Size> = Map(),  // Where each use is in the history, by its name.
  billed: Total = 0,                   // All the excess units on the bills so far.
  credited: Total = 0,                 // All the refunded units on them.
}
  claim every name, at in @positions {
    at < @journal.history.size and rules.is_use_named(@journal.history[at], name)
  }
  claim every at, event in @journal.history {
    if event.action is :use(usage) { @positions.get(usage.name) == at }
  }

pub fn Account.open(day: Date, checkpoint_gap: Size = 64) -> Account {
  claim result.journal.opened == day and result.journal.history.is_empty() and result.billed == 0
  claim result.credited == 0

  Account { journal: Journal.open(day, checkpoint_gap) }
}

// Returns the bill, if the event is a month end. Events have to be in the order of their days.
pub fn Account.apply(edit self, event: Event) -> Bill? {
  require not (event.action is :use(usage) and @positions.has(usage.name))

  // A correction changes the units of the use that it names, and nothing else. The journal's own
  // claim then says that the wallet is what the right number would have made it.
  claim @journal.history == rules.put_right(old @journal.history, event) + [event]
  claim @journal.opened == old @journal.opened
  claim if event.action is not :correct(_) {
    rules.are_kept(old @journal.wallet, event, @journal.wallet)
  }

  // The bills so far add up to the excess use so far, whatever has been corrected.
  claim (result is not none) == (event.action is :end_month)
  claim match result {
    some(bill) => old @billed + bill.excess + bill.adjustment == @billed == @journal.wallet.excess
    none => @billed == old @billed
  }

  // In the same way, their refunds add up to the units refunded so far.
  claim match result {
    some(bill) => old @credited + bill.refunded == @credited == @journal.wallet.refunded
    none => @credited == old @credited
  }

  // A bill is what the last statement said was due.
  claim if result is some(bill) { bill == (old self).due() }

  // A month end leaves nothing due, so a month with no other event bills nothing.
  claim if result is not none { @due() == Bill { excess: 0, adjustment: 0, refunded: 0 } }

  bill = if event.action is :end_month { some(@due()) } else { none }
  if event.action is :use(usage) { @positions[usage.name] = @journal.history.size }
  @journal.record(event)
  if event.action is :correct(correction) { @correct(correction) }
  if bill is not none {
    @billed = @journal.wallet.excess
    @credited = @journal.wallet.refunded
  }

  bill
}

// Only the corrected history matters, and not what its uses were first recorded as. Two customers
// who share it hold the same, and what they've been billed and are due comes to the same.
pub proof fn corrections_leave_no_trace(a: Account, b: Account) {
  require a.journal.opened == b.journal.opened, a.journal.history == b.journal.history
  claim a.statement().grants == b.statement().grants and a.due().excess == b.due().excess
  claim a.billed + a.due().adjustment == b.billed + b.due().adjustment
  claim a.credited + a.due().refunded == b.credited + b.due().refunded
}

pub fn Account.today(self) -> Date { @journal.wallet.today }

pub fn Account.statement(self) -> Statement {
  // The rules that are proved of the wallet hold of what's compared and reported.
  claim result.grants == rules.alive_on(@journal.wallet.grants, @journal.wallet.today)
    .map(grant => rules.stated(grant))
  claim result.granted == result.used + result.expired + result.grants.sum(grant => grant.left)
  claim result.granted == @journal.wallet.granted and result.used == @journal.wallet.used
  claim result.due == @due()

  Statement {
    grants: @journal.wallet.grants.filter_map(grant => if grant.left > 0 {
      some(grant.for_statement())
    } else {
      none
    }),
    granted: @journal.wallet.granted,
    used: @journal.wallet.used,
    expired: @journal.wallet.expired,
    due: @due(),
  }
}

fn Account.due(self) -> Bill {
  // This month's excess is shown apart, and with it the bills come to all the excess so far.
  claim result.excess == @journal.wallet.excess - @journal.wallet.earlier_excess
  claim @billed + result.excess + result.adjustment == @journal.wallet.excess
  claim @credited + result.refunded == @journal.wallet.refunded

  Bill {
    excess: @journal.wallet.excess - @journal.wallet.earlier_excess,
    adjustment: @journal.wallet.earlier_excess - @billed,
    refunded: @journal.wallet.refunded - @credited,
  }
}

fn Account.correct(edit self, correction: Correction) {
  claim @billed == old @billed

  at = @positions.get(correction.name) else panic("a correction names an earlier use")
  @journal.mend(at, correction.units)
}
