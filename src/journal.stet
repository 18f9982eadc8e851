// A wallet with the events that led to it, so that an earlier use can be mended.
import time { Date }
import ./events { Event }
import ./grants { Units }
import ./rules
import ./wallet { Wallet }

pub type Journal {
  pub readonly opened: Date,
  pub readonly wallet: Wallet,
  pub readonly history: List<Event> = [],  // Each use has its corrected units.
  checkpoints: List<Checkpoint>,
  checkpoint_gap: Size,
}
  // The wallet is just what it would be if this history had been recorded in the first place.
  claim replayed(@opened, @history) == @wallet
  claim every saved in @checkpoints {
    saved.at <= @history.size and replayed(@opened, @history[..saved.at]) == saved.wallet
  }
  // Each unit of the corrected usage is paid for once, by a grant or as excess.
  claim accounts_for(@wallet, @history)
  claim every saved in @checkpoints {
    saved.at <= @history.size and accounts_for(saved.wallet, @history[..saved.at])
  }
  claim every later in 0..@checkpoints.size {
    every earlier in 0..later { @checkpoints[earlier].at <= @checkpoints[later].at }
  }

// The wallet as it was before the history's event `at`, so that a correction needn't replay it all.
data Checkpoint { at: Size, wallet: Wallet }

// Plays the events from the start, with no checkpoints. It's none if one of them would panic.
spec fn replayed(opened: Date, events: [Event]) -> Wallet? {
  last = events.last() else return Wallet(opened)
  played(try replayed(opened, events[..events.size - 1]), last)
}

// A claim can't call play itself, since that edits its argument.
fn played(take wallet: Wallet, event: Event) -> Wallet? {
  play(edit wallet, event)
  wallet
}

spec fn accounts_for(wallet: Wallet, events: [Event]) -> Bool {
  wallet.used + wallet.excess == events.sum(event => rules.units_used(event))
}

pub fn Journal.open(day: Date, checkpoint_gap: Size) -> Journal {
  wallet = Wallet(day)
  Journal { opened: day, wallet, checkpoints: [Checkpoint { at: 0, wallet }], checkpoint_gap }
}

pub fn Journal.record(edit self, take event: Event) {
  claim rules.are_kept(old @wallet, old event, @wallet)
  claim @history == old @history + [old event] and @opened == old @opened

  if @history.size - @last_checkpoint().at >= @checkpoint_gap {
    @checkpoints.push(Checkpoint { at: @history.size, wallet: copy @wallet })
  }

  play(edit @wallet, event)
  @history.push(event)
}

// Giving the units back wouldn't be enough, since later use may have run into excess for want of
// them. So the history is mended, and paid for again.
pub fn Journal.mend(edit self, at: Size, units: Units) {
  require at < @history.size
  claim @history == (old @history).with_item_at(at, rules.with_units((old @history)[at], units))
  claim @opened == old @opened

  var undone = @rewind(at)
  :use(usage) = edit undone[at - @history.size].action else panic("only a use is mended")
  usage.units = units
  spec kept = @history
  spec mended = undone
  for done, event in take undone {
    invariant @history == kept + mended[..done]

    @record(event)
  }
}

// Goes back to the last checkpoint at or before this position, and returns the events since.
fn Journal.rewind(edit self, at: Size) -> List<Event> {
  claim @history + result == old @history and @opened == old @opened

  @checkpoints.retain(saved => saved.at <= at)
  start = copy @last_checkpoint()
  @wallet = start.wallet
  @history.split_off(start.at)
}

fn Journal.last_checkpoint(self) -> read Checkpoint {
  @checkpoints.last() else panic("the opening checkpoint is always kept")
}

fn play(edit wallet: Wallet, event: Event) {
  claim rules.are_kept(old wallet, event, wallet)

  wallet.advance(event.day)
  match event.action {
    :subscribe(allowance) => wallet.subscribe(allowance)
    :give(grant) => wallet.give(grant)
    :use(usage) => wallet.pay(usage.feature, usage.units)
    :correct(_) => {}  // The use that it names has been mended.
    :change(change) => wallet.change(change)
    :cancel(name) => wallet.cancel(name)
    :refund(name) => wallet.refund(name)
    :extend(extension) => wallet.extend(extension)
    :end_month => wallet.end_month()
  }
}
