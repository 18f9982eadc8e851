// What the new meter keeps for each of a customer's grants and allowances.
import time { Date }
import ./grants { Allowance, Grant, Kind, Units }

// A grant's age is kept in one way. The wallet numbers each allowance, trial and pack as it's first
// given, so the lower of two numbers is the older. The number stays with a grant through a change,
// an extension or a rollover, and an allowance passes its own to each month's grant.
pub type Serial = Size

// A Grant with its age. A statement leaves that out, since each meter keeps age in its own way.
pub data HeldGrant {
  name: Text,
  kind: Kind,
  features: List<Text>,
  last_day: Date,
  left: Units,
  rollover_cap: Units,
  serial: Serial,
}

// An allowance that a customer has, and hasn't canceled.
pub data Subscription {
  terms: Allowance,
  serial: Serial,
  given: Units,  // What it has given so far this month.
}

pub fn HeldGrant.new(take grant: Grant, serial: Serial) -> HeldGrant {
  Grant { name, kind, features, last_day, left, rollover_cap } = take grant
  HeldGrant { name, kind, features, last_day, left, rollover_cap, serial }
}

pub fn HeldGrant.for_statement(self) -> Grant {
  HeldGrant { name, kind, features, last_day, left, rollover_cap, .. } = self
  Grant { name, kind, features, last_day, left, rollover_cap }
}

// A name alone isn't enough, since rollover has its allowance's.
pub fn HeldGrant.is_named(self, name: Str, kind: Kind) -> Bool { @kind == kind and @name == name }

pub fn HeldGrant.covers(self, feature: Str) -> Bool {
  claim result == (@features.size == 0 or any listed in @features { listed == feature })

  grants.covers(@features, feature)
}

pub fn Subscription.grant_on(self, day: Date) -> HeldGrant {
  HeldGrant {
    name: @terms.name,
    kind: :allowance,
    features: @terms.features,
    last_day: day.year_month().last_day(),
    left: @terms.units,
    rollover_cap: @terms.rollover_cap,
    serial: @serial,
  }
}
