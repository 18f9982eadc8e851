// The kinds of credit that a customer can hold.
import time { Date }

pub type Units = Int where it >= 0

// A sum of Units, which may be too large for an Int.
pub type Total = i128

pub type Kind = allowance | rollover | trial | pack

pub data Grant {
  name: Text,
  kind: Kind,
  features: List<Text>,  // The features that it's limited to, or empty if it pays for any.
  last_day: Date,        // It can still pay on this day.
  left: Units,
  // How many unused units roll over at its end. Only an allowance has any.
  rollover_cap: Units = 0,
}

// The terms of a grant that's given afresh each month.
pub data Allowance { name: Text, units: Units, features: List<Text>, rollover_cap: Units }

pub fn Grant.covers(self, feature: Str) -> Bool {
  claim result == (@features.size == 0 or any listed in @features { listed == feature })

  covers(@features, feature)
}

// Whether a grant that's limited to these features pays for this one.
pub fn covers(features: [Text], feature: Str) -> Bool {
  features.is_empty() or features.any(listed => listed == feature)
}
