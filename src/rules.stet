// The new meter's rules, as terms for claims. None of this runs, and it's kept apart from the code
// that it judges, so that one slip can't change both.
import time { Date }
import ./events { Change, Event, Extension, Usage }
import ./grants { Allowance, Grant, Kind, Units }
import ./held_grants { HeldGrant, Serial, Subscription }
import ./wallet { Wallet }

// All that one event may do to a wallet. A correction only moves it on to its day: the rest of what
// it does is to mend an earlier event.
pub spec fn are_kept(before: Wallet, event: Event, after: Wallet) -> Bool {
  holds_rightly(before, event, after)
    and counts_rightly(before, event, after)
    and remembers_rightly(before, event, after)
}

spec fn holds_rightly(before: Wallet, event: Event, after: Wallet) -> Bool {
  held = alive_on(before.grants, event.day)
  match event.action {
    :subscribe(allowance) => {
      first_month = given_by(begun(allowance, before.next_serial), event.day)
      is_permutation(after.grants, held + [first_month])
    }
    :give(grant) => is_permutation(after.grants, held + [numbered(grant, before.next_serial)])
    :use(usage) => only_eligible_pay(held, usage.feature, after.grants)
      and soonest_pays_first(held, usage.feature, after.grants)
      and (after.excess == before.excess or none_left_for(after.grants, usage.feature))
    :correct(_) => after.grants == held
    :change(change) => changes(held, before.subscriptions, change, event.day, after.grants)
    :cancel(name) => cancels(held, before.subscriptions, name, event.day, after.grants)
    :refund(name) => after.grants == without(held, name, :pack)
    :extend(extension) => extends(held, ended_on(before, event.day), extension, after.grants)
    :end_month => renews(held, after.subscriptions, after.today, after.grants)
  }
}

spec fn counts_rightly(before: Wallet, event: Event, after: Wallet) -> Bool {
  held = alive_on(before.grants, event.day)
  granted = match event.action {
    :subscribe(allowance) => allowance.units
    :give(grant) => grant.left
    :change(change) => raise(before.subscriptions, change)
    :end_month => after.subscriptions.sum(subscription => subscription.terms.units)
    :use(_) | :correct(_) | :cancel(_) | :refund(_) | :extend(_) => 0
  }

  refunded = if event.action is :refund(name) { left_in(held, name, :pack) } else { 0 }
  expired = before.grants.sum(grant => lapsed(grant, event.day)) + match event.action {
    :cancel(name) => cut_short(held, before.subscriptions, name)
    :extend(extension) => -revived(held, ended_on(before, event.day), extension.name)
    :end_month => held.sum(grant => forfeited(grant, after.today))
    else => 0
  }

  after.granted == before.granted + granted - refunded
    and after.refunded == before.refunded + refunded
    and after.expired == before.expired + expired
    and after.used + after.excess == before.used + before.excess + units_used(event)
    and after.used >= before.used
    and after.excess >= before.excess
    and after.subscriptions == subscriptions_after(before, event)
    and if event.action is :end_month {
      starts_next_month(event.day, after.today) and after.earlier_excess == after.excess
    } else {
      after.today == event.day and after.earlier_excess == before.earlier_excess
    }
}

// Each trial or pack that ends is remembered just as it was, and nothing else is.
spec fn remembers_rightly(before: Wallet, event: Event, after: Wallet) -> Bool {
  ended = ended_on(before, event.day)
  if event.action is not :end_month { return after.ended.items() == ended }
  ends_with_month(ended, alive_on(before.grants, event.day), after.today, after.ended.items())
}

spec fn ended_on(wallet: Wallet, day: Date) -> [HeldGrant] {
  wallet.ended.items() + ended_by(wallet.grants, day)
}

pub spec fn ends_with_month(
  ended: [HeldGrant],
  held: [HeldGrant],
  first_day: Date,
  after: [HeldGrant],
) -> Bool {
  added = ended_by(held.map(grant => carried_into(grant, first_day)), first_day)
  ended.size <= after.size
    and after[..ended.size] == ended
    and is_permutation(after[ended.size..], added)
}

spec fn subscriptions_after(before: Wallet, event: Event) -> [Subscription] {
  match event.action {
    :subscribe(allowance) => before.subscriptions + [begun(allowance, before.next_serial)]
    :change(change) => with_change(before.subscriptions, change)
    :cancel(name) => with_canceled(before.subscriptions, name)
    :end_month => renewed(before.subscriptions)
    :give(_) | :use(_) | :correct(_) | :refund(_) | :extend(_) => before.subscriptions
  }
}

// A grant is held on just the terms on which it was given, and is stated just as it's held.
pub spec fn numbered(grant: Grant, serial: Serial) -> HeldGrant {
  Grant { name, kind, features, last_day, left, rollover_cap } = grant
  HeldGrant { name, kind, features, last_day, left, rollover_cap, serial }
}

pub spec fn stated(grant: HeldGrant) -> Grant {
  HeldGrant { name, kind, features, last_day, left, rollover_cap, .. } = grant
  Grant { name, kind, features, last_day, left, rollover_cap }
}

// An allowance begins each of its months by giving the units that are then in force.
pub spec fn begun(terms: Allowance, serial: Serial) -> Subscription {
  Subscription { terms, serial, given: terms.units }
}

pub spec fn renewed(subscriptions: [Subscription]) -> [Subscription] {
  subscriptions.map(held => begun(held.terms, held.serial))
}

spec fn position_of(subscriptions: [Subscription], name: Str) -> Int? {
  subscriptions.find_where(held => held.terms.name == name)
}

// What an allowance has given in a month is the most units that have been in force for it.
pub spec fn with_change(subscriptions: [Subscription], change: Change) -> [Subscription] {
  at = position_of(subscriptions, change.name) else return subscriptions
  held = subscriptions[at]
  terms = Allowance { ..held.terms, units: change.units, rollover_cap: change.rollover_cap }
  subscriptions.with_item_at(at, Subscription {
    ..held,
    terms,
    given: max(held.given, change.units),
  })
}

// The units that a change grants at once.
pub spec fn raise(subscriptions: [Subscription], change: Change) -> Int {
  at = position_of(subscriptions, change.name) else return 0
  max(subscriptions[at].given, change.units) - subscriptions[at].given
}

// A change gives this month's grant the raise and the new cap, and touches no other grant.
pub spec fn changes(
  before: [HeldGrant],
  subscriptions: [Subscription],
  change: Change,
  day: Date,
  after: [HeldGrant],
) -> Bool {
  at = position_of(subscriptions, change.name) else return false
  units = left_in(before, change.name, :allowance) + raise(subscriptions, change)
  if not (0 <= units <= Int.max_value()) { return false }
  changed = HeldGrant {
    ..given_by(subscriptions[at], day),
    left: units,
    rollover_cap: change.rollover_cap,
  }

  is_permutation(after, without(before, change.name, :allowance) + [changed])
}

// A canceled allowance keeps this month's units, gets no more, and rolls none over.
spec fn to_nothing(name: Str) -> Change { Change { name, units: 0, rollover_cap: 0 } }

pub spec fn with_canceled(subscriptions: [Subscription], name: Str) -> [Subscription] {
  at = position_of(subscriptions, name) else return subscriptions
  subscriptions[..at] + subscriptions[at + 1..]
}

pub spec fn cancels(
  before: [HeldGrant],
  subscriptions: [Subscription],
  name: Str,
  day: Date,
  after: [HeldGrant],
) -> Bool {
  if position_of(subscriptions, name) is none { return after == without(before, name, :trial) }
  changes(before, subscriptions, to_nothing(name), day, after)
}

// The units that expire at a cancellation. Only a trial's do.
pub spec fn cut_short(grants: [HeldGrant], subscriptions: [Subscription], name: Str) -> Int {
  if position_of(subscriptions, name) is none { left_in(grants, name, :trial) } else { 0 }
}

// An extension changes only a grant's last day. One that isn't held comes back as it last ended.
pub spec fn extends(
  before: [HeldGrant],
  ended: [HeldGrant],
  extension: Extension,
  after: [HeldGrant],
) -> Bool {
  last_day = extension.last_day
  if before.find_where(grant => grant.name == extension.name) is some(at) {
    return is_permutation(after, before.with_item_at(at, HeldGrant { ..before[at], last_day }))
  }

  latest = ended.last_where(grant => grant.name == extension.name) else return false
  is_permutation(after, before + [HeldGrant { ..latest, last_day }])
}

// The expired units that an extension gives back.
pub spec fn revived(held: [HeldGrant], ended: [HeldGrant], name: Str) -> Int {
  if held.any(grant => grant.name == name) { return 0 }
  ended.last_where(grant => grant.name == name)?.left else 0
}

// The trials and packs that can no longer pay on this day.
pub spec fn ended_by(grants: [HeldGrant], day: Date) -> [HeldGrant] {
  grants.filter(grant => grant.kind is :trial | :pack and (grant.last_day < day or grant.left == 0))
}

pub spec fn units_used(event: Event) -> Int {
  if event.action is :use(usage) { usage.units } else { 0 }
}

// The history as it should have been, once this event is known. Only a correction changes it.
pub spec fn put_right(history: [Event], event: Event) -> [Event] {
  :correct(correction) = event.action else return history
  history.map(past => if is_use_named(past, correction.name) {
    with_units(past, correction.units)
  } else {
    past
  })
}

pub spec fn is_use_named(event: Event, name: Str) -> Bool {
  event.action is :use(usage) and usage.name == name
}

pub spec fn with_units(event: Event, units: Units) -> Event {
  :use(usage) = event.action else return event
  Event { ..event, action: :use(Usage { ..usage, units }) }
}

// Paying only takes units away, and only from eligible grants.
pub spec fn only_eligible_pay(before: [HeldGrant], feature: Str, after: [HeldGrant]) -> Bool {
  after.size == before.size and every at, grant in before {
    after[at] == HeldGrant { ..grant, left: after[at].left }
      and after[at].left <= grant.left
      and (grant.covers(feature) or after[at].left == grant.left)
  }
}

// A grant pays only once every eligible grant that expires sooner is empty.
pub spec fn soonest_pays_first(before: [HeldGrant], feature: Str, after: [HeldGrant]) -> Bool {
  after.size == before.size and every at, grant in before {
    if after[at].left < grant.left {
      every other in after {
        if other.covers(feature) and other.last_day < grant.last_day { other.left == 0 }
      }
    }
  }
}

pub spec fn none_left_for(grants: [HeldGrant], feature: Str) -> Bool {
  every grant in grants {
    if grant.covers(feature) { grant.left == 0 }
  }
}

// The grants that can still pay on this day.
pub spec fn alive_on(grants: [HeldGrant], day: Date) -> [HeldGrant] {
  grants.filter(grant => day <= grant.last_day and grant.left > 0)
}

pub spec fn left_in(grants: [HeldGrant], name: Str, kind: Kind) -> Int {
  grants.sum(grant => if grant.kind == kind and grant.name == name { grant.left } else { 0 })
}

pub spec fn without(grants: [HeldGrant], name: Str, kind: Kind) -> [HeldGrant] {
  grants.filter(grant => not (grant.kind == kind and grant.name == name))
}

pub spec fn starts_next_month(day: Date, next: Date) -> Bool {
  next.day == 1 and next.year * 12 + next.month == day.year * 12 + day.month + 1
}

// What an allowance gives for the month that has this day.
pub spec fn given_by(subscription: Subscription, day: Date) -> HeldGrant {
  HeldGrant {
    name: subscription.terms.name,
    kind: :allowance,
    features: subscription.terms.features,
    last_day: day.year_month().last_day(),
    left: subscription.terms.units,
    rollover_cap: subscription.terms.rollover_cap,
    serial: subscription.serial,
  }
}

// What a month end makes of a grant. With a cap, it becomes rollover for just the next month.
pub spec fn carried_into(grant: HeldGrant, first_day: Date) -> HeldGrant {
  if grant.rollover_cap == 0 { return grant }
  HeldGrant {
    ..grant,
    kind: :rollover,
    last_day: first_day.year_month().last_day(),
    left: min(grant.left, grant.rollover_cap),
    rollover_cap: 0,
  }
}

// A month starts with what's carried into it and each allowance afresh, and with nothing else.
pub spec fn renews(
  before: [HeldGrant],
  subscriptions: [Subscription],
  first_day: Date,
  after: [HeldGrant],
) -> Bool {
  carried = alive_on(before.map(grant => carried_into(grant, first_day)), first_day)
  is_permutation(after, carried + subscriptions.map(held => given_by(held, first_day)))
}

// The units that a month end may cost a customer: those above a cap, or whose time is up.
pub spec fn forfeited(grant: HeldGrant, first_day: Date) -> Int {
  if grant.rollover_cap > 0 { above_cap(grant) } else { lapsed(grant, first_day) }
}

pub spec fn above_cap(grant: HeldGrant) -> Int {
  if grant.rollover_cap > 0 { max(grant.left - grant.rollover_cap, 0) } else { 0 }
}

pub spec fn lapsed(grant: HeldGrant, day: Date) -> Int {
  if grant.last_day < day { grant.left } else { 0 }
}

// A month end writes units off in two goes: first by the caps, and then by the calendar.
pub proof fn forfeits_add_up(grants: [HeldGrant], first_day: Date) {
  claim grants.sum(grant => forfeited(grant, first_day))
    == grants.sum(grant => above_cap(grant))
      + grants.map(grant => carried_into(grant, first_day)).sum(grant => lapsed(grant, first_day))
}
