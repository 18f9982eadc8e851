// The new meter: a customer's wallet, with the history that corrections need, and the billing.
import time { Date }
import ./events { Bill, Correction, Event, Statement }
import ./grants { Total }
import ./rules
import ./wallet { Wallet }

pub type Account {
  wallet: Wallet,
  history: List<Event> = [],           // Each use has its corrected units.
  positions: Map<Text, Size> = Map(),  // Where each use is in the history, by its name.
  checkpoints: List<Checkpoint>,
  checkpoint_gap: Size,
  billed: Total = 0,  // All the units on the bills so far.
}
  // Each unit of the corrected usage is paid for once, by a grant or as excess.
  claim accounts_for(@wallet, @history)
  claim every saved in @checkpoints {
    saved.at <= @history.size and accounts_for(saved.wallet, @history[..saved.at])
  }
  claim every later in 0..@checkpoints.size {
    every earlier in 0..later { @checkpoints[earlier].at <= @checkpoints[later].at }
  }

// The wallet as it was before the history's event `at`, so that a correction needn't replay it all.
data Checkpoint { at: Size, wallet: Wallet }

spec fn accounts_for(wallet: Wallet, events: [Event]) -> Bool {
  wallet.used + wallet.excess == events.sum(event => rules.units_used(event))
}

pub fn Account.open(day: Date, checkpoint_gap: Size = 64) -> Account {
  wallet = Wallet(day)
  Account { wallet, checkpoints: [Checkpoint { at: 0, wallet }], checkpoint_gap }
}

// Returns the bill, if the event is a month end. Events have to be in the order of their days.
pub fn Account.apply(edit self, event: Event) -> Bill? {
  claim if event.action is not :correct(_) { rules.are_kept(old @wallet, event, @wallet) }

  // The bills so far add up to the excess use so far, whatever has been corrected.
  claim (result is not none) == (event.action is :end_month)
  claim match result {
    some(bill) => old @billed + bill.excess + bill.adjustment == @billed == @wallet.excess
    none => @billed == old @billed
  }

  bill = if event.action is :end_month { some(@due()) } else { none }
  if event.action is :use(usage) { @positions[usage.name] = @history.size }
  @record(event)
  if event.action is :correct(correction) { @correct(correction) }
  if bill is not none { @billed = @wallet.excess }
  bill
}

pub fn Account.today(self) -> Date { @wallet.today }

pub fn Account.statement(self) -> Statement {
  Statement {
    grants: @wallet.grants.filter(grant => grant.left > 0),
    granted: @wallet.granted,
    used: @wallet.used,
    expired: @wallet.expired,
    due: @due(),
  }
}

fn Account.due(self) -> Bill {
  Bill {
    excess: @wallet.excess - @wallet.earlier_excess,
    adjustment: @wallet.earlier_excess - @billed,
  }
}

// Giving the units back wouldn't be enough, since later use may have run into excess for want of
// them. So the history is mended, and paid for again.
fn Account.correct(edit self, correction: Correction) {
  claim @billed == old @billed

  at = @positions.get(correction.name) else panic("a correction names an earlier use")
  var undone = @rewind(at)
  :use(usage) = edit undone[at - @history.size].action else panic("only uses have positions")
  usage.units = correction.units
  for event in take undone { @record(event) }
}

// Goes back to the last checkpoint at or before this position, and returns the events since.
fn Account.rewind(edit self, at: Size) -> List<Event> {
  claim @billed == old @billed and @history + result == old @history

  @checkpoints.retain(saved => saved.at <= at)
  start = copy @last_checkpoint()
  @wallet = start.wallet
  @history.split_off(start.at)
}

fn Account.record(edit self, take event: Event) {
  claim rules.are_kept(old @wallet, old event, @wallet)
  claim @billed == old @billed

  if @history.size - @last_checkpoint().at >= @checkpoint_gap {
    @checkpoints.push(Checkpoint { at: @history.size, wallet: copy @wallet })
  }

  play(edit @wallet, event)
  @history.push(event)
}

fn Account.last_checkpoint(self) -> read Checkpoint {
  @checkpoints.last() else panic("the opening checkpoint is always kept")
}

fn play(edit wallet: Wallet, event: Event) {
  claim rules.are_kept(old wallet, event, wallet)

  wallet.advance(event.day)
  match event.action {
    :subscribe(allowance) => wallet.subscribe(allowance)
    :give(grant) => wallet.give(grant)
    :use(usage) => wallet.pay(usage.feature, usage.units)
    :correct(_) => {}  // The use that it names has been mended.
    :end_month => wallet.end_month()
  }
}
