// The new logic: one customer's credit, and the choice of which grant pays.
import time { Date }
import ./events { Change, Extension }
import ./grants { Allowance, Grant, Kind, Total, Units }
import ./held_grants { HeldGrant, Serial, Subscription }
import ./rules
import ./trail { Trail }

pub type Wallet {
  pub readonly today: Date,
  pub readonly grants: List<HeldGrant> = [],  // In the order in which they pay.
  pub readonly subscriptions: List<Subscription> = [],
  pub readonly granted: Total = 0,  // Refunded units come off this.
  pub readonly refunded: Total = 0,
  pub readonly used: Total = 0,  // Usage that grants paid for.
  pub readonly expired: Total = 0,
  pub readonly excess: Total = 0,          // Usage that no grant paid for.
  pub readonly earlier_excess: Total = 0,  // The part of that from before this month.
  // Each trial and pack as it was when it ran out or expired, since it may yet be extended.
  pub readonly ended: Trail<HeldGrant> = Trail(),
  pub readonly next_serial: Serial = 0,
}
  // No unit is lost or invented.
  claim @granted == @used + @expired + @grants.sum(grant => grant.left)
  // An expired grant is never held, so it can't pay.
  claim every grant in @grants { @today <= grant.last_day }
  claim is_soonest_first(@grants)
  // A month's excess is never negative, so only an adjustment can lower what's owed.
  claim 0 <= @earlier_excess <= @excess

spec fn is_soonest_first(grants: [HeldGrant]) -> Bool {
  every later in 0..grants.size {
    every sooner in 0..later { grants[sooner].last_day <= grants[later].last_day }
  }
}

pub fn Wallet.new(today: Date) -> Wallet {
  claim result.today == today and result.grants.is_empty() and result.subscriptions.is_empty()
  claim result.granted == 0 and result.used == 0 and result.expired == 0 and result.excess == 0
  claim result.refunded == 0 and result.ended.items().is_empty()

  Wallet { today }
}

// Of two grants that expire together, one whose units can roll over pays last, since they aren't
// about to be lost. Next, the one with fewer features pays first, since the other may still be
// needed elsewhere. After their kinds, the older one pays first.
fn sort_for_paying(edit grants: List<HeldGrant>) {
  grants.sort_by(grant => {
    rolls_over = grant.rollover_cap > 0
    breadth = (grant.features.is_empty(), grant.features.size)
    (grant.last_day, rolls_over, breadth, Int(grant.kind), grant.serial)
  })
}

fn insert_for_paying(edit grants: List<HeldGrant>, take grant: HeldGrant) {
  claim is_permutation(grants, old grants + [old grant]) and is_soonest_first(grants)

  grants.push(grant)
  sort_for_paying(edit grants)
}

pub fn Wallet.give(edit self, take grant: Grant) {
  require @today <= grant.last_day
  claim is_permutation(@grants, old @grants + [rules.numbered(old grant, old @next_serial)])
  claim @granted == old @granted + (old grant).left
  claim @used == old @used and @expired == old @expired and @excess == old @excess

  @add(HeldGrant(grant, @next_serial))
  @next_serial += 1
}

// Gives this month's units in full, however little of the month is left.
pub fn Wallet.subscribe(edit self, take allowance: Allowance) {
  spec begun = rules.begun(old allowance, old @next_serial)
  claim is_permutation(@grants, old @grants + [rules.given_by(begun, @today)])
  claim @subscriptions == old @subscriptions + [begun]
  claim @granted == old @granted + (old allowance).units
  claim @used == old @used and @expired == old @expired and @excess == old @excess

  subscription = Subscription { terms: allowance, serial: @next_serial, given: allowance.units }
  @add(subscription.grant_on(@today))
  @subscriptions.push(subscription)
  @next_serial += 1
}

fn Wallet.add(edit self, take grant: HeldGrant) {
  require @today <= grant.last_day

  @granted += grant.left
  insert_for_paying(edit @grants, grant)
}

// The new cap applies at once. So do the new units, if they're more than this month has given.
pub fn Wallet.change(edit self, change: Change) {
  claim rules.changes(old @grants, old @subscriptions, change, @today, @grants)
  claim @subscriptions == rules.with_change(old @subscriptions, change)
  claim @granted == old @granted + rules.raise(old @subscriptions, change)

  // A change never costs the customer a unit that they hold, nor pays for an earlier use.
  claim @grants.sum(grant => grant.left) >= (old @grants).sum(grant => grant.left)
  claim @used == old @used and @expired == old @expired and @excess == old @excess

  at = @find_subscription(change.name) else panic("a change names an allowance")
  edit subscription = @subscriptions[at]
  raise = max(change.units - subscription.given, 0)
  subscription.given += raise
  subscription.terms.units = change.units
  subscription.terms.rollover_cap = change.rollover_cap

  // This month's grant is made anew, since it's been forgotten if it ran out.
  left = withdraw(edit @grants, change.name, :allowance) + raise
  insert_for_paying(edit @grants, HeldGrant { ..subscription.grant_on(@today), left: Int(left) })
  @granted += raise
}

fn Wallet.find_subscription(self, name: Str) -> Int? {
  @subscriptions.find_where(held => held.terms.name == name)
}

// A trial stops at once. An allowance keeps this month's units, but isn't given again.
pub fn Wallet.cancel(edit self, name: Str) {
  claim rules.cancels(old @grants, old @subscriptions, name, @today, @grants)
  claim @subscriptions == rules.with_canceled(old @subscriptions, name)
  claim @expired == old @expired + rules.cut_short(old @grants, old @subscriptions, name)
  claim @granted == old @granted and @used == old @used and @excess == old @excess

  if @find_subscription(name) is some(at) {
    @change(Change { name, units: 0, rollover_cap: 0 })
    _ = @subscriptions.remove(at)
  } else {
    @expired += withdraw(edit @grants, name, :trial)
  }
}

// Takes back what's left of a pack, which is nothing if it's no longer held.
pub fn Wallet.refund(edit self, name: Str) {
  claim @grants == rules.without(old @grants, name, :pack)
  claim @refunded == old @refunded + rules.left_in(old @grants, name, :pack)

  // The customer is paid back for each unit that they lose, and for no other.
  claim @refunded + @grants.sum(grant => grant.left)
    == old @refunded + (old @grants).sum(grant => grant.left)
  claim @used == old @used and @expired == old @expired and @excess == old @excess

  left = withdraw(edit @grants, name, :pack)
  @granted -= left
  @refunded += left
}

// Removes a grant if it's held, and returns the units that it had left.
fn withdraw(edit grants: List<HeldGrant>, name: Str, kind: Kind) -> Total {
  claim grants == rules.without(old grants, name, kind)
  claim result == rules.left_in(old grants, name, kind)
  claim result + grants.sum(grant => grant.left) == (old grants).sum(grant => grant.left)

  left = grants.sum(grant => if grant.is_named(name, kind) { Total(grant.left) } else { 0 })
  grants.retain(grant => not grant.is_named(name, kind))
  left
}

// A grant that has ended comes back with the units that it had left, which are no longer expired.
pub fn Wallet.extend(edit self, extension: Extension) {
  require @today <= extension.last_day
  claim rules.extends(old @grants, (old @ended).items(), extension, @grants)
  claim @expired == old @expired - rules.revived(old @grants, (old @ended).items(), extension.name)

  // No other grant's units or last day change, and nor does how any earlier use was paid for.
  claim every grant in old @grants { grant.name == extension.name or @grants.has(grant) }
  claim every grant in @grants { grant.name == extension.name or (old @grants).has(grant) }
  claim @granted == old @granted and @used == old @used and @excess == old @excess

  Extension { name, last_day } = extension
  extended = if @grants.find_where(grant => grant.name == name) is some(at) {
    @grants.remove(at)
  } else {
    ended = @ended.last_where(grant => grant.name == name)
      else panic("an extension names a trial or a pack")
    @expired -= ended.left
    ended
  }

  insert_for_paying(edit @grants, HeldGrant { ..extended, last_day })
}

// Moves on to a later day. Grants that have run out are dropped too.
pub fn Wallet.advance(edit self, day: Date) {
  require @today <= day
  claim @today == day

  // No unit expires early.
  claim @grants == rules.alive_on(old @grants, day)
  claim @expired == old @expired + (old @grants).sum(grant => rules.lapsed(grant, day))
  claim @granted == old @granted and @used == old @used and @excess == old @excess
  claim @ended.items() == (old @ended).items() + rules.ended_by(old @grants, day)

  for grant in @grants {
    has_ended = grant.last_day < day or grant.left == 0
    if has_ended and grant.kind is :trial | :pack { @ended.push(grant) }
  }

  @expired += @grants.sum(grant => if grant.last_day < day { Total(grant.left) } else { 0 })
  @grants.retain(grant => day <= grant.last_day and grant.left > 0)
  @today = day
}

// Pays for today's use of a feature. What the grants can't pay for is excess.
pub fn Wallet.pay(edit self, feature: Str, units: Units) {
  // Each unit is paid for once, by a grant or as excess.
  claim @used + @excess == old @used + old @excess + units
  claim @used >= old @used and @excess >= old @excess
  claim @granted == old @granted and @expired == old @expired and @today == old @today

  claim rules.only_eligible_pay(old @grants, feature, @grants)
  claim rules.soonest_pays_first(old @grants, feature, @grants)

  // There's no excess use while an eligible grant has units left.
  claim if @excess > old @excess { rules.none_left_for(@grants, feature) }

  var unpaid = units
  for at, edit grant in @grants {
    // Units only reach a grant once the eligible ones before it are empty.
    invariant unpaid == 0 or rules.none_left_for(@grants[..at], feature)
    invariant every payer in 0..at {
      @grants[payer].left == (old @grants)[payer].left
        or rules.none_left_for(@grants[..payer], feature)
    }

    if not grant.covers(feature) { continue }
    drawn = min(grant.left, unpaid)
    grant.left -= drawn
    unpaid -= drawn
  }

  @used += units - unpaid
  @excess += unpaid
}

// Ends today's month, and starts the next with its rollover and fresh allowances.
pub fn Wallet.end_month(edit self) {
  claim rules.starts_next_month(old @today, @today)
  claim @subscriptions == rules.renewed(old @subscriptions)
  claim rules.renews(old @grants, @subscriptions, @today, @grants)
  claim rules.ends_with_month((old @ended).items(), old @grants, @today, @ended.items())
  claim @granted == old @granted + @subscriptions.sum(held => held.terms.units)

  // No unit is written off that the customer was entitled to keep.
  claim @expired == old @expired + (old @grants).sum(grant => rules.forfeited(grant, @today))
  claim @used == old @used and @excess == old @excess and @earlier_excess == @excess

  next = @today.year_month().plus_months(1) else panic("the calendar's last month never ends")
  @earlier_excess = @excess
  @roll_over(next.first_day())
  spec first_day = next.first_day()
  spec rolled = (old @grants).map(grant => rules.carried_into(grant, first_day))
  prove is_permutation(rules.alive_on(@grants, first_day), rules.alive_on(rolled, first_day))
  proof rules.forfeits_add_up(old @grants, first_day)
  @advance(next.first_day())
  for edit subscription in @subscriptions { subscription.given = subscription.terms.units }
  @renew()
}

fn Wallet.renew(edit self) {
  claim is_permutation(
    @grants,
    old @grants + @subscriptions.map(held => rules.given_by(held, @today)),
  )
  claim @granted == old @granted + @subscriptions.sum(held => held.terms.units)
  claim identical(self, Wallet { ..old self, grants: @grants, granted: @granted })

  for at, subscription in copy @subscriptions {
    invariant is_permutation(
      @grants,
      old @grants + @subscriptions[..at].map(held => rules.given_by(held, @today)),
    )

    @add(subscription.grant_on(@today))
    prove @subscriptions[..at + 1].map(held => rules.given_by(held, @today))
      == @subscriptions[..at].map(held => rules.given_by(held, @today))
        + [rules.given_by(subscription, @today)]
  }
}

// What an allowance has left, up to its cap, becomes rollover. Those units were granted already,
// so they aren't counted again, and they don't roll over a second time.
fn Wallet.roll_over(edit self, first_day: Date) {
  require @today <= first_day
  claim is_permutation(@grants, (old @grants).map(grant => rules.carried_into(grant, first_day)))
  claim @expired == old @expired + (old @grants).sum(grant => rules.above_cap(grant))
  claim @granted == old @granted and @used == old @used and @excess == old @excess
  claim @today == old @today

  last_day = first_day.year_month().last_day()
  for edit grant in @grants {
    if grant.rollover_cap == 0 { continue }
    kept = min(grant.left, grant.rollover_cap)
    @expired += grant.left - kept
    grant = HeldGrant { ..grant, kind: :rollover, last_day, left: kept, rollover_cap: 0 }
  }

  sort_for_paying(edit @grants)
}
