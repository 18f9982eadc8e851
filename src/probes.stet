// Works out which usage would tell two holdings apart.
import time { Date }
import ./grants { Grant, Total }
import ./meters { Statements }

pub data Probe { day: Date, feature: Text, units: Total }

// The calendar's last month can't be ended, so no bill shows what's held after this day.
const last_billed_day = Date { year: 9999, month: 11, day: 30 }

// The first day on which the meters would have different units to spend, if nothing more were used.
// Later months' allowances are the same in both, so only what's held now can bring such a day.
pub fn showing_day(statements: Statements, today: Date) -> Date? {
  first_uneven_day(statements.older.grants, statements.newer.grants, today)
}

// The same, after one more use. Until that use, the meters have to have as much to spend.
pub fn showing_day_after(statements: Statements, probe: Probe) -> Date? {
  older = left_after(statements.older.grants, probe)
  newer = left_after(statements.newer.grants, probe)
  first_uneven_day(older, newer, probe.day)
}

// A statement lists its grants in the order in which they pay.
fn left_after(take grants: List<Grant>, probe: Probe) -> List<Grant> {
  var unpaid = probe.units
  for edit grant in grants {
    if not grant.covers(probe.feature) { continue }
    drawn = min(Total(grant.left), unpaid)
    grant.left -= Int(drawn)
    unpaid -= drawn
  }

  grants
}

fn first_uneven_day(older: [Grant], newer: [Grant], today: Date) -> Date? {
  if not uneven_grants(older, newer).is_empty() { return today }
  var gaps = Map<(List<Text>, Date), Total>()
  for lot in lots(older) {
    gaps.get_or_insert((lot.features, lot.last_day), 0) += lot.left
  }

  for lot in lots(newer) {
    gaps.get_or_insert((lot.features, lot.last_day), 0) -= lot.left
  }

  uneven_until = gaps.filter_map((terms, gap) => if gap != 0 { some(terms.1) } else { none })
  (try uneven_until.min()).plus_days(1)
}

// Splits the grants by the last day on which their units could affect a bill, in paying order. An
// allowance's last units, up to its cap, would roll over, and so last for another month.
fn lots(grants: [Grant]) -> List<Grant> {
  var split = List<Grant>()
  for grant in grants {
    kept = min(grant.left, grant.rollover_cap)
    last_day = min(grant.last_day, last_billed_day)
    if grant.left > kept {
      split.push(Grant { ..grant, last_day, left: grant.left - kept })
    }

    if kept == 0 { continue }
    next_month = last_day.year_month().plus_months(1) else panic("a billed month has a next one")
    split.push(Grant { ..grant, last_day: min(next_month.last_day(), last_billed_day), left: kept })
  }

  split
}

// Returns probes for the first day of this month on which any would show a difference, or no probes
// if there's no such day. `features` has all that the grants list, and one that none does.
//
// Each probe uses up all that either meter has for its feature. That leaves neither one a choice of
// grant, so if their excess then differs, it's because of what they held.
pub fn revealing(statements: Statements, today: Date, features: [Text]) -> List<Probe> {
  for day in changing_days(statements, today) {
    older = statements.older.grants.filter(grant => day <= grant.last_day)
    newer = statements.newer.grants.filter(grant => day <= grant.last_day)
    probes = probes_on(day, older, newer, features)
    if not probes.is_empty() { return probes }
  }

  []
}

// Returns uses for which the meters would draw units with different features or last days, when
// there's no showing day without one. There's one for each feature that has any, except that of
// features that the same grants cover, only the first counts.
//
// If there are none, no usage this month can help. The meters then draw alike for every feature,
// and a use or an expiry takes the same from both, so they go on drawing alike.
pub fn partings(statements: Statements, today: Date, features: [Text]) -> List<Probe> {
  (older_lots, newer_lots) = (lots(statements.older.grants), lots(statements.newer.grants))
  var probes = List<Probe>(), seen = Set<List<Stretch>>()
  for feature in features {
    (older, newer) = (stretches(older_lots, feature), stretches(newer_lots, feature))
    if older == newer or not seen.add(older) { continue }
    var at = 0
    while older[at] == newer[at] { at += 1 }  // Both end at the same total.
    probes.push(Probe { day: today, feature, units: max(older[at].end, newer[at].end) })
  }

  probes
}

// Units that are alike, and pay one after another. A use of `end` units would just take the last.
data Stretch { features: List<Text>, last_day: Date, end: Total }

fn stretches(paying: [Grant], feature: Str) -> List<Stretch> {
  var found = List<Stretch>(), end: Total = 0
  for lot in paying {
    if not lot.covers(feature) { continue }
    end += lot.left
    if edit found.last() is some(last)
        and last.features == lot.features
        and last.last_day == lot.last_day {
      last.end = end
    } else {
      found.push(Stretch { features: lot.features, last_day: lot.last_day, end })
    }
  }

  found
}

// Returns each use that would just empty one of the old meter's capped allowances. The new meter
// saves those for last, so it would then have more to roll over.
pub fn nudges(statements: Statements, today: Date, features: [Text]) -> List<Probe> {
  var probes = List<Probe>()
  for at, grant in statements.older.grants {
    if grant.rollover_cap == 0 { continue }
    probes.append(emptying(statements.older.grants, at, today, features))
  }

  probes
}

// Returns each use that would just empty, in one meter, a grant on which the two differ. The other
// meter may by then have drawn on a grant with other terms.
pub fn emptying_differences(statements: Statements, today: Date, features: [Text]) -> List<Probe> {
  var probes = Set<Probe>()
  (older, newer) = (statements.older.grants, statements.newer.grants)
  shared = Set.of(older).intersection(Set.of(newer))
  for grants in [older, newer] {
    for at, grant in grants {
      if not shared.has(grant) { probes.extend(emptying(grants, at, today, features)) }
    }
  }

  probes.keys()
}

// The uses that would just empty one of a meter's grants: one for each feature that it covers.
fn emptying(grants: [Grant], at: Size, day: Date, features: [Text]) -> List<Probe> {
  features
    .filter(feature => grants[at].covers(feature))
    .map(feature => Probe { day, feature, units: units_for(grants[..at + 1], feature) })
}

// Today, and each later day of the month that follows an expiry.
fn changing_days(statements: Statements, today: Date) -> List<Date> {
  month_end = today.year_month().last_day()
  var days: List<Date> = [today]
  for grant in statements.older.grants + statements.newer.grants {
    if grant.last_day >= month_end { continue }
    days.push(grant.last_day.plus_days(1) else panic("the month has a later day"))
  }

  days.sort()
  days.dedup()
  days
}

// One probe is enough if some feature has more units in one meter. But grants for overlapping
// features can cancel out. Then this picks the narrowest set of features whose units differ, and
// uses up the other sets' grants until nothing hides it.
fn probes_on(
  day: Date,
  take older: List<Grant>,
  take newer: List<Grant>,
  features: [Text],
) -> List<Probe> {
  var probes = List<Probe>()
  loop {
    uneven = uneven_grants(older, newer)
    narrowest =
      uneven.min_by(grant => (grant.features.is_empty(), grant.features.size)) else return probes
    telling =
      features.first_where(feature => units_for(older, feature) != units_for(newer, feature))
    feature = telling
      else features.first_where(each => not narrowest.covers(each) and units_for(uneven, each) > 0)
      else panic("if no feature shows the narrowest set's difference, another set hides it")

    units = max(units_for(older, feature), units_for(newer, feature))
    probes.push(Probe { day, feature, units })
    if telling is not none { return probes }
    older.retain(grant => not grant.covers(feature))
    newer.retain(grant => not grant.covers(feature))
  }
}

// The grants whose exact set of features has more units in one meter than in the other.
fn uneven_grants(older: [Grant], newer: [Grant]) -> List<Grant> {
  var gaps = Map<List<Text>, Total>()
  for grant in older { gaps.get_or_insert(grant.features, 0) += grant.left }
  for grant in newer { gaps.get_or_insert(grant.features, 0) -= grant.left }
  (older + newer).filter(grant => gaps[grant.features] != 0)
}

fn units_for(grants: [Grant], feature: Str) -> Total {
  grants.sum(grant => if grant.covers(feature) { Total(grant.left) } else { 0 })
}
