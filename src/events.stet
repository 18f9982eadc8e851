// What a meter is told about one customer, and what it answers.
import time { Date }
import ./grants { Allowance, Grant, Total, Units }

pub data Event { day: Date, action: Action }

pub type Action =
  | subscribe(Allowance)
  | give(Grant)  // A trial, or a pack that was bought.
  | use(Usage)
  | correct(Correction)
  | end_month

pub data Usage { name: Text, feature: Text, units: Units }

// Gives the number of units that an earlier use should have had.
pub data Correction { name: Text, units: Units }

pub data Bill {
  excess: Total,  // The month's excess use, in units.
  // What corrections add to earlier months' excess use. It's negative for a refund.
  adjustment: Total,
}
