// The new meter's rules, as terms for claims. None of this runs, and it's kept apart from the code
// that it judges, so that one slip can't change both.
import time { Date }
import ./grants { Allowance, Grant }

// The grants that can still pay on this day.
pub spec fn alive_on(grants: [Grant], day: Date) -> [Grant] {
  grants.filter(grant => day <= grant.last_day and grant.left > 0)
}

pub spec fn starts_next_month(day: Date, next: Date) -> Bool {
  next.day == 1 and next.year * 12 + next.month == day.year * 12 + day.month + 1
}

// What an allowance gives for the month that has this day.
pub spec fn given_by(allowance: Allowance, day: Date) -> Grant {
  Grant {
    name: allowance.name,
    kind: :allowance,
    features: allowance.features,
    last_day: day.year_month().last_day(),
    left: allowance.units,
    rollover_cap: allowance.rollover_cap,
  }
}

// What a month end makes of a grant. With a cap, it becomes rollover for just the next month.
pub spec fn carried_into(grant: Grant, first_day: Date) -> Grant {
  if grant.rollover_cap == 0 { return grant }
  Grant {
    ..grant,
    kind: :rollover,
    last_day: first_day.year_month().last_day(),
    left: min(grant.left, grant.rollover_cap),
    rollover_cap: 0,
  }
}

// A month starts with what's carried into it and each allowance afresh, and with nothing else.
pub spec fn renews(
  before: [Grant],
  allowances: [Allowance],
  first_day: Date,
  after: [Grant],
) -> Bool {
  carried = alive_on(before.map(grant => carried_into(grant, first_day)), first_day)
  is_permutation(after, carried + allowances.map(allowance => given_by(allowance, first_day)))
}

// The units that a month end may cost a customer: those above a cap, or whose time is up.
pub spec fn forfeited(grant: Grant, first_day: Date) -> Int {
  if grant.rollover_cap > 0 { above_cap(grant) } else { lapsed(grant, first_day) }
}

pub spec fn above_cap(grant: Grant) -> Int {
  if grant.rollover_cap > 0 { max(grant.left - grant.rollover_cap, 0) } else { 0 }
}

pub spec fn lapsed(grant: Grant, day: Date) -> Int {
  if grant.last_day < day { grant.left } else { 0 }
}

// A month end writes units off in two goes: first by the caps, and then by the calendar.
pub proof fn forfeits_add_up(grants: [Grant], first_day: Date) {
  claim grants.sum(grant => forfeited(grant, first_day))
    == grants.sum(grant => above_cap(grant))
      + grants.map(grant => carried_into(grant, first_day)).sum(grant => lapsed(grant, first_day))
}
