// Works out from two statements which usage would tell them apart. It never calls a meter.
import time { Date }
import ./grants { Grant, Total, Units }
import ./meters { Statements }

pub data Probe { day: Date, feature: Text, units: Total }

// What the search knows from all of a customer's lines, even those after its own.
pub data Background {
  features: List<Text>,  // All that the lines name, and then one that they don't.
  has_altered_grants: Bool,
}

// How to reach a showing day, which is one on which the meters have different units to spend.
pub data Plan { parting_use: Probe?, showing_day: Date }

// Waiting is enough if it brings a showing day. If not, a use today may part the meters.
pub fn plan(statements: Statements, today: Date, background: Background) -> Plan? {
  if first_showing_day(statements.older.grants, statements.newer.grants, today)
      is some(showing_day) {
    return Plan { parting_use: none, showing_day }
  }

  // The partings decide whether any use can help, and each of them would. But a use that just
  // empties a grant is easier for a reader to follow, so one is suggested if it helps too.
  sure = partings(statements, today, background.features)
  telling: List<Text> = sure.map(parting => copy parting.feature)
  plainer = emptying_uses(statements, today, telling, background.has_altered_grants)
  for use in plainer + sure {
    showing_day = showing_day_after(statements, use) else continue
    return Plan { parting_use: use, showing_day }
  }

  none
}

// Supposes that nothing more is used. Later months' allowances are the same in both meters, so only
// what's held now can bring a showing day.
fn first_showing_day(older: [Grant], newer: [Grant], today: Date) -> Date? {
  if not uneven_grants(older, newer).is_empty() { return today }
  uneven = uneven_terms(lots(older), lots(newer), lot => {
    ((lot.grant.features[..], lot.counts_until), lot.units)
  })

  (try uneven.map(((_, counts_until)) => counts_until).min()).plus_days(1)
}

fn showing_day_after(statements: Statements, use: Probe) -> Date? {
  older = left_after(statements.older.grants, use)
  newer = left_after(statements.newer.grants, use)
  first_showing_day(older, newer, use.day)
}

// A statement lists its grants in the order in which they pay.
fn left_after(take grants: List<Grant>, probe: Probe) -> List<Grant> {
  var unpaid = probe.units
  for edit grant in grants {
    if not grant.covers(probe.feature) { continue }
    drawn = min(Total(grant.left), unpaid)
    grant.left -= Int(drawn)
    unpaid -= drawn
  }

  grants
}

// Some of a grant's units, and the last day on which they could affect a bill.
data Lot { grant: read Grant, units: Units, counts_until: Date }

// The calendar's last month can't be ended, so no bill shows what's held after this day.
const last_billed_day = Date { year: 9999, month: 11, day: 30 }

// Splits the grants into lots, in paying order. An allowance's last units, up to its cap, would
// roll over, and so count for another month.
fn lots(grants: [Grant]) -> List<Lot> {
  var split = List<Lot>()
  for grant in grants {
    kept = min(grant.left, grant.rollover_cap)
    counts_until = min(grant.last_day, last_billed_day)
    if grant.left > kept {
      split.push(Lot { grant, units: grant.left - kept, counts_until })
    }

    if kept == 0 { continue }
    next = counts_until.year_month().plus_months(1) else panic("a billed month has a next one")
    split.push(Lot { grant, units: kept, counts_until: min(next.last_day(), last_billed_day) })
  }

  split
}

// Returns uses that the meters would pay for with unlike lots. There's one for each feature that
// has any, except that of features that the same grants cover, only the first counts. The meters
// have to have as much to spend today.
//
// If there are none, no usage this month can help. The meters then draw alike for every feature,
// and a use or an expiry takes the same from both, so they go on drawing alike.
fn partings(statements: Statements, today: Date, features: [Text]) -> List<Probe> {
  (older_lots, newer_lots) = (lots(statements.older.grants), lots(statements.newer.grants))
  var probes = List<Probe>(), seen = Set<List<Stretch>>()
  for feature in features {
    (older, newer) = (stretches(older_lots, feature), stretches(newer_lots, feature))
    if older == newer or not seen.add(older) { continue }
    var at = 0
    while older[at] == newer[at] { at += 1 }  // Both end at the same total.
    probes.push(Probe { day: today, feature, units: max(older[at].end, newer[at].end) })
  }

  probes
}

// Lots that are alike, and pay one after another. A use of `end` units would just take the last.
data Stretch { features: List<Text>, counts_until: Date, end: Total }

fn stretches(paying: [Lot], feature: Str) -> List<Stretch> {
  var found = List<Stretch>(), end: Total = 0
  for lot in paying {
    if not lot.grant.covers(feature) { continue }
    end += lot.units
    if edit found.last() is some(last)
        and last.features == lot.grant.features
        and last.counts_until == lot.counts_until {
      last.end = end
    } else {
      found.push(Stretch { features: lot.grant.features, counts_until: lot.counts_until, end })
    }
  }

  found
}

// Returns the uses that would just empty, in one meter, a grant that explains the difference.
// These only choose among uses that work, but changing their order changes the suggested lines.
fn emptying_uses(
  statements: Statements,
  today: Date,
  features: [Text],
  has_altered_grants: Bool,
) -> List<Probe> {
  (older, newer) = (statements.older.grants, statements.newer.grants)

  // The new meter saves a capped allowance for last, so it would have more to roll over.
  capped = uses_to_empty(older, today, features, grant => grant.rollover_cap > 0)
  if not has_altered_grants { return capped }

  // The meters may have chosen by earlier terms, between grants that are now alike.
  shared = Set.of(older).intersection(Set.of(newer))
  var differing = Set<Probe>()
  for grants in [older, newer] {
    differing.extend(uses_to_empty(grants, today, features, grant => not shared.has(grant)))
  }

  capped + differing.keys()
}

// For each wanted grant and each feature that it covers, the use that would just empty it.
fn uses_to_empty(
  grants: [Grant],
  day: Date,
  features: [Text],
  is_wanted: fn(Grant) -> Bool,
) -> List<Probe> {
  var uses = List<Probe>()
  for at, grant in grants {
    if not is_wanted(grant) { continue }
    for feature in features {
      if not grant.covers(feature) { continue }
      uses.push(Probe { day, feature, units: units_for(grants[..at + 1], feature) })
    }
  }

  uses
}

// Returns the probes for this month's first showing day, or no probes if it has none. `features`
// has all that the grants list, and one that none does.
//
// Each probe uses up all that either meter has for its feature. That leaves neither one a choice of
// grant, so if their excess then differs, it's because of what they held.
pub fn revealing(statements: Statements, today: Date, features: [Text]) -> List<Probe> {
  for day in changing_days(statements, today) {
    older = statements.older.grants.filter(grant => day <= grant.last_day)
    newer = statements.newer.grants.filter(grant => day <= grant.last_day)
    probes = probes_on(day, older, newer, features)
    if not probes.is_empty() { return probes }
  }

  []
}

// Today, and each later day of the month that follows an expiry.
fn changing_days(statements: Statements, today: Date) -> List<Date> {
  month_end = today.year_month().last_day()
  var days: List<Date> = [today]
  for grant in statements.older.grants + statements.newer.grants {
    if grant.last_day >= month_end { continue }
    days.push(grant.last_day.plus_days(1) else panic("the month has a later day"))
  }

  days.sort()
  days.dedup()
  days
}

// One probe is enough if some feature has more units in one meter. But grants for overlapping
// features can cancel out. Then this picks the narrowest set of features whose units differ, and
// uses up the other sets' grants until nothing hides it.
fn probes_on(
  day: Date,
  take older: List<Grant>,
  take newer: List<Grant>,
  features: [Text],
) -> List<Probe> {
  var probes = List<Probe>()
  loop {
    uneven = uneven_grants(older, newer)
    narrowest =
      uneven.min_by(grant => (grant.features.is_empty(), grant.features.size)) else return probes
    telling =
      features.first_where(feature => units_for(older, feature) != units_for(newer, feature))
    feature = telling
      else features.first_where(each => not narrowest.covers(each) and units_for(uneven, each) > 0)
      else panic("if no feature shows the narrowest set's difference, another set hides it")

    units = max(units_for(older, feature), units_for(newer, feature))
    probes.push(Probe { day, feature, units })
    if telling is not none { return probes }
    older.retain(grant => not grant.covers(feature))
    newer.retain(grant => not grant.covers(feature))
  }
}

// The grants whose exact set of features has more units in one meter than in the other.
fn uneven_grants(older: [Grant], newer: [Grant]) -> List<Grant> {
  uneven = uneven_terms(older, newer, grant => (grant.features[..], grant.left))
  (older + newer).filter(grant => uneven.has(grant.features))
}

// Adds up each meter's units by their terms, and returns the terms whose totals differ.
fn uneven_terms<T, Terms: Copy + Key>(
  older: [T],
  newer: [T],
  terms_and_units: fn(T) -> (Terms, Units),
) -> Set<Terms> {
  var gaps = Map<Terms, Total>()
  for (held, sign) in [(older, 1), (newer, -1)] {
    for item in held {
      (terms, units) = terms_and_units(item)
      gaps.get_or_insert(terms, 0) += sign * units
    }
  }

  gaps.retain((_, gap) => gap != 0)
  Set.of(gaps.keys())
}

fn units_for(grants: [Grant], feature: Str) -> Total {
  grants.sum(grant => if grant.covers(feature) { Total(grant.left) } else { 0 })
}
