// A wallet with the events that led to it, so that an earlier use can be mended.
import time { Date }
import ./events { Event }
import ./grants { Units }
import ./rules
import ./wallet { Wallet }

pub type Journal {
  pub readonly wallet: Wallet,
  pub readonly history: List<Event> = [],  // Each use has its corrected units.
  checkpoints: List<Checkpoint>,
  checkpoint_gap: Size,
}
  // Each unit of the corrected usage is paid for once, by a grant or as excess.
  claim accounts_for(@wallet, @history)
  claim every saved in @checkpoints {
    saved.at <= @history.size and accounts_for(saved.wallet, @history[..saved.at])
  }
  claim every later in 0..@checkpoints.size {
    every earlier in 0..later { @checkpoints[earlier].at <= @checkpoints[later].at }
  }

// The wallet as it was before the history's event `at`, so that a correction needn't replay it all.
data Checkpoint { at: Size, wallet: Wallet }

spec fn accounts_for(wallet: Wallet, events: [Event]) -> Bool {
  wallet.used + wallet.excess == events.sum(event => rules.units_used(event))
}

pub fn Journal.open(day: Date, checkpoint_gap: Size) -> Journal {
  wallet = Wallet(day)
  Journal { wallet, checkpoints: [Checkpoint { at: 0, wallet }], checkpoint_gap }
}

pub fn Journal.record(edit self, take event: Event) {
  claim rules.are_kept(old @wallet, old event, @wallet)

  if @history.size - @last_checkpoint().at >= @checkpoint_gap {
    @checkpoints.push(Checkpoint { at: @history.size, wallet: copy @wallet })
  }

  play(edit @wallet, event)
  @history.push(event)
}

// Giving the units back wouldn't be enough, since later use may have run into excess for want of
// them. So the history is mended, and paid for again.
pub fn Journal.mend(edit self, at: Size, units: Units) {
  var undone = @rewind(at)
  :use(usage) = edit undone[at - @history.size].action else panic("only a use is mended")
  usage.units = units
  for event in take undone { @record(event) }
}

// Goes back to the last checkpoint at or before this position, and returns the events since.
fn Journal.rewind(edit self, at: Size) -> List<Event> {
  claim @history + result == old @history

  @checkpoints.retain(saved => saved.at <= at)
  start = copy @last_checkpoint()
  @wallet = start.wallet
  @history.split_off(start.at)
}

fn Journal.last_checkpoint(self) -> read Checkpoint {
  @checkpoints.last() else panic("the opening checkpoint is always kept")
}

fn play(edit wallet: Wallet, event: Event) {
  claim rules.are_kept(old wallet, event, wallet)

  wallet.advance(event.day)
  match event.action {
    :subscribe(allowance) => wallet.subscribe(allowance)
    :give(grant) => wallet.give(grant)
    :use(usage) => wallet.pay(usage.feature, usage.units)
    :correct(_) => {}  // The use that it names has been mended.
    :end_month => wallet.end_month()
  }
}
