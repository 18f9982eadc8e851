// These tests call the real Python.
import ./account { Account }
import ./events { Usage }
import ./grants { Grant }
import ./helpers { Scope, Step, date, events_from, events_in, many_steps, quiet_steps }

fn old_meter_after(events: [Event]) -> OldAccount {
  var meter = OldAccount.open()
  for event in events { _ = meter.apply(event) }
  meter
}

// The paying order

test "the old meter draws by kind and then by age, whatever expires first" {
  var meter = OldAccount.open()
  for event in events_in([
    "2027-01-01 pack a older 10 until 2027-12-31",
    "2027-01-01 pack a newer 10 until 2027-02-02",
    "2027-01-01 trial a welcome 10 until 2027-06-30",
    "2027-01-01 allowance a base 10 rollover 4",
    "2027-01-31 month-end",
  ]) {
    _ = meter.apply(event)
  }

  expect meter.statement().grants.map(grant => "{grant.name} {grant.kind.name} {grant.left}") == [
    "base allowance 10", "base rollover 4", "welcome trial 10", "older pack 10", "newer pack 10",
  ]
  _ = meter.apply(events_in(["2027-02-01 use a u 27 of api"])[0])
  expect meter.statement().grants.map(grant => "{grant.name} {grant.left}")
    == ["older 7", "newer 10"]
}

test "in the old meter, an allowance that had run out keeps its age when it's raised" {
  meter = old_meter_after(events_in([
    "2027-01-01 allowance a first 10 rollover 4",
    "2027-01-01 allowance a second 10 for search",
    "2027-01-01 allowance a third 10",
    "2027-01-01 allowance a fourth 10",
    "2027-01-31 month-end",
    "2027-02-01 use a u 22 of api",
    "2027-02-02 change a third 15",
  ]))
  expect meter.statement().grants.map(grant => "{grant.name} {grant.left}")
    == ["second 10", "third 5", "fourth 8", "first 4"]
}

test "in the old meter, an extended pack keeps its age, even if it had expired" {
  meter = old_meter_after(events_in([
    "2027-01-01 pack a first 10 until 2027-06-30",
    "2027-01-01 pack a second 10 until 2027-01-10",
    "2027-01-01 pack a third 10 until 2027-01-20",
    "2027-01-01 trial a welcome 10 until 2027-01-20",
    "2027-01-{each(10, 11)} extend a second until 2027-03-31",
  ]))
  expect meter.statement().grants.map(grant => copy grant.name)
    == ["welcome", "first", "second", "third"]
}

// The books

test "the old meter loses no unit, and charges no excess beside an eligible grant" (
  steps: List<Step>,
) {
  expect_rules_kept(steps)
}

test "in a long log, the old meter loses no unit and charges no excess beside an eligible grant" (
  seed: u64,
) {
  expect_rules_kept(many_steps(seed))
}

fn expect_rules_kept(steps: [Step]) {
  var meter = OldAccount.open()
  for event in events_from(steps) {
    before = meter.statement()
    _ = meter.apply(event)
    after = meter.statement()
    expect after.adds_up() and after.grants.all(grant => event.day <= grant.last_day)
    if event.action is :use(usage) {
      excess = after.due.excess - before.due.excess
      expect after.used - before.used + excess == usage.units
      expect excess == 0 or not after.grants.any(grant => grant.covers(usage.feature))
      expect after.grants.filter(grant => not grant.covers(usage.feature)) == before.grants.filter(
        grant => not grant.covers(usage.feature) and event.day <= grant.last_day
      )
    }

    if event.action is :refund(name) {
      held = before.grants.filter(grant => event.day <= grant.last_day)
      left = held.first_where(grant => grant.name == name)?.left else 0
      expect after.grants == held.filter(grant => grant.name != name)
      expect after.granted == before.granted - left and after.used == before.used
      expect after.due == Bill { ..before.due, refunded: before.due.refunded + left }
    }
  }
}

// Corrections

// The log as it would be if each use had been recorded rightly, and so never corrected.
fn recorded_rightly(events: [Event]) -> List<Event> {
  var right = List<Event>()
  for event in events {
    :correct(correction) = event.action else {
      right.push(event)
      continue
    }

    for edit past in right {
      if edit past.action is :use(usage) and usage.name == correction.name {
        usage.units = correction.units
      }
    }
  }

  right
}

// The statement as it would be if these bills were still due.
fn with_bills(take statement: Statement, bills: [Bill]) -> Statement {
  statement.due.adjustment += bills.sum(bill => bill.excess + bill.adjustment)
  statement.due.refunded += bills.sum(bill => bill.refunded)
  statement
}

fn held_and_owed(events: [Event]) -> Statement {
  var meter = OldAccount.open(), bills = List<Bill>()
  for event in events {
    if meter.apply(event) is some(bill) { bills.push(bill) }
  }

  with_bills(meter.statement(), bills)
}

test "after corrections, the old meter has what the right numbers would have given" (seed: u64) {
  // The last use brings both meters to the same day.
  events = events_from(many_steps(seed)[..each(20, 70, 200)] + [Step.use(0, :api)])
  expect held_and_owed(events) == held_and_owed(recorded_rightly(events))
}

test "each correction of a quiet history gives the old meter what the right number would" (
  seed: u64,
) {
  events = events_from(quiet_steps(seed))
  var meter = OldAccount.open(), bills = List<Bill>()
  for at, event in events {
    if meter.apply(event) is some(bill) { bills.push(bill) }
    if event.action is not :correct(_) { continue }

    statement = with_bills(meter.statement(), bills)
    same_day = Event { ..event, action: :use(Usage { name: "last", feature: "api", units: 0 }) }
    expect statement == held_and_owed(recorded_rightly(events[..at + 1]) + [same_day])
  }
}

// Forks

// Stet can't see into Python's objects, so only a test can show that a copy shares none of them.
// The two futures give the same names to different uses, and both correct the past that they share.
test "a meter and its fork each act as if the other weren't there" (seed: u64) {
  past = many_steps(seed)[..each(5, 70)]
  expect_apart(past, many_steps(seed +% 1)[..100], many_steps(seed +% 2)[..100])
}

test "a meter and its fork stay apart in a long, quiet history" (seed: u64) {
  expect_apart(quiet_steps(seed), quiet_steps(seed +% 1)[160..], quiet_steps(seed +% 2)[160..])
}

fn expect_apart(past: [Step], our_future: [Step], their_future: [Step]) {
  shared_count = events_from(past).size
  ours = events_from(past + our_future)
  theirs = events_from(past + their_future)
  var meter = old_meter_after(ours[..shared_count]), fork = meter.fork()
  var meter_alone = old_meter_after(ours[..shared_count])
  var fork_alone = old_meter_after(ours[..shared_count])
  for at in shared_count..max(ours.size, theirs.size) {
    if theirs.get(at) is some(event) { expect fork.apply(event) == fork_alone.apply(event) }
    if ours.get(at) is some(event) { expect meter.apply(event) == meter_alone.apply(event) }
    expect meter.statement() == meter_alone.statement()
    expect fork.statement() == fork_alone.statement()
  }
}

// Both meters

test "in both meters, an allowance gives the most units in force in each month" (seed: u64) {
  // With no other grants and no uses, all that an allowance has given this month is still there.
  steps = many_steps(seed).filter(step => step is not :trial(_, _, _) | :pack(_, _, _) | :use(_, _))
  var older = OldAccount.open(), newer = Account.open(date("2027-01-01"))
  var in_force = Map<Text, Int>(), most = Map<Text, Int>(), in_earlier_months = 0
  for event in events_from(steps) {
    match event.action {
      :subscribe(terms) => in_force[terms.name] = terms.units
      :change(change) => in_force[change.name] = change.units
      :cancel(name) => _ = in_force.swap_remove(name)
      :end_month => in_earlier_months += replace(edit most, Map()).values().sum()
      else => panic("no other step makes an event")
    }

    for name, units in in_force {
      if units > (most.get(name) else 0) { most[name] = units }
    }

    expect older.apply(event) == newer.apply(event)
    for statement in [older.statement(), newer.statement()] {
      given = statement.grants.filter(grant => grant.kind is :allowance)
      expect Map.of(given, grant => (grant.name, Int(grant.left))) == most
      expect statement.granted == in_earlier_months + most.values().sum()
    }
  }
}

test "in both meters, an extension brings back its grant as last seen, and touches no other" (
  seed: u64,
) {
  // A correction could change a grant that no statement shows any more.
  events = events_from(many_steps(seed).filter(step => step is not :correct(_, _)))
  var older = OldAccount.open(), newer = Account.open(date("2027-01-01"))
  var before = newer.statement(), last_seen = Map<Text, Grant>()
  is_old = each(true, false)
  for event in events {
    _ = if is_old { older.apply(event) } else { newer.apply(event) }
    after = if is_old { older.statement() } else { newer.statement() }
    held = before.grants.filter(grant => event.day <= grant.last_day)
    match event.action {
      :give(grant) => last_seen[grant.name] = grant
      :use(_) => for grant in held { last_seen[grant.name].left = 0 }  // Unless it's still listed.
      :extend(extension) => {
        extended = Grant { ..last_seen[extension.name], last_day: extension.last_day }
        expected = held.filter(grant => grant.name != extension.name) + [extended]
        expect Set.of(after.grants) == Set.of(expected.filter(grant => grant.left > 0))
        expect (after.granted, after.used, after.due) == (before.granted, before.used, before.due)
      }
      else => {}
    }

    for grant in after.grants { last_seen[grant.name] = grant }
    before = after
  }
}

// When each use is of nothing or empties every eligible grant, there's no choice to make.
test "the two meters differ in nothing but their choice of grant" (steps: List<Step>) {
  expect_agreement(steps)
}

test "with no choice of grant, the meters agree when corrections reach past their checkpoints" {
  var steps: List<Step> = [:subscribe(9, Scope { api: true, export: false, search: false }, 5)]
  for round in 0..60 {
    steps.append([:use(0, :api), :end_month, :use(round % 2, :api), :use(1, :search)])
    steps.push(:correct(u8.wrap(round * 37), round % 3))
  }

  expect_agreement(steps)
}

fn expect_agreement(steps: [Step]) {
  var older = OldAccount.open(), newer = Account.open(date("2027-01-01"))
  var events = events_from(steps)
  for edit event in events {
    if edit event.action is :use(usage) { usage.units *= 100_000 }
    if edit event.action is :correct(correction) { correction.units *= 100_000 }
    expect older.apply(event) == newer.apply(event)
    expect in_name_order(older.statement()) == in_name_order(newer.statement())
  }
}

fn in_name_order(take statement: Statement) -> Statement {
  statement.grants.sort_by(grant => (grant.name[..], Int(grant.kind)))
  statement
}
