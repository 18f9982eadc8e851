// What a meter is told about one customer, and what it answers.
import time { Date }
import ./grants { Allowance, Grant, Total, Units }

pub data Event { day: Date, action: Action }

pub type Action =
  | subscribe(Allowance)
  | give(Grant)  // A trial, or a pack that was bought.
  | use(Usage)
  | correct(Correction)
  | change(Change)
  | cancel(name: Text)  // It names an allowance or a trial.
  | refund(name: Text)  // It names a pack.
  | extend(Extension)
  | end_month

pub data Usage { name: Text, feature: Text, units: Units }

// Gives the number of units that an earlier use should have had.
pub data Correction { name: Text, units: Units }

// Gives an allowance new terms. It keeps its features.
pub data Change { name: Text, units: Units, rollover_cap: Units }

// Gives a trial or a pack a later last day, even if it has already ended.
pub data Extension { name: Text, last_day: Date }

pub data Bill {
  excess: Total,  // The month's excess use, in units.
  // What corrections add to earlier months' excess use. It's negative if they lower it.
  adjustment: Total,
  // The units refunded so far, less those on earlier bills. A correction can make it negative.
  refunded: Total = 0,
}

// What a meter says that a customer holds.
pub data Statement {
  grants: List<Grant>,  // Those with units left, in the order in which they'd pay.
  granted: Total,
  used: Total,
  expired: Total,
  due: Bill,  // The bill that the customer would get if the month ended now.
}

pub fn Statement.remaining(self) -> Total { @grants.sum(grant => Total(grant.left)) }

pub fn Statement.adds_up(self) -> Bool {
  claim result == (@granted == @used + @expired + @grants.sum(grant => grant.left))

  @granted == @used + @expired + @remaining()
}
