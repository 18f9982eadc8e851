// Searches for further usage that makes a difference in holdings show on a bill. The usage is run
// through copies of both real meters, so the bills in the answer are theirs and not a forecast.
import time { Date }
import ./event_log { Customer }
import ./events { Event, Statement, Usage }
import ./grants { Grant, Total, Units }
import ./meters { Bills, Meters, Statements }
import ./probes { Probe }

// Uses and month ends that could follow the log's line, and the bills at the last month end.
pub type Witness { pub readonly events: List<Event>, pub readonly bills: Bills }
  claim @bills.older != @bills.newer

// A possible future, and the events that led to it.
type Rehearsal { meters: Meters, events: List<Event> = [], last_number: Size = 0 }

pub fn find(meters: Meters, customer: Customer) -> Witness? {
  var rehearsal = Rehearsal { meters: meters.fork() }, statements = meters.statements()
  if not statements.due().differ() {
    features = features_to_try(customer)
    day = try (probes.showing_day(statements, meters.today())
      else rehearsal.nudge(statements, customer, features)
      else rehearsal.nudge_next_month(customer, features))
    while rehearsal.today().year_month() < day.year_month() { _ = try rehearsal.end_month() }
    if not rehearsal.events.is_empty() { statements = rehearsal.meters.statements() }
    for probe in probes.revealing(statements, rehearsal.today(), features) {
      rehearsal.use(probe, customer)
    }
  }

  bills = try rehearsal.end_month()
  if bills.differ() { Witness { events: rehearsal.events, bills } } else { none }
}

fn Rehearsal.today(self) -> Date { @meters.today() }

// Adds a use after which waiting would show the difference, and returns the day on which it would.
fn Rehearsal.nudge(
  edit self,
  statements: Statements,
  customer: Customer,
  features: [Text],
) -> Date? {
  // No use can help unless the meters would part ways on its feature.
  partings = probes.partings(statements, @today(), features)
  telling: List<Text> = partings.map(parting => copy parting.feature)

  // A rollover cap can wipe the difference out, unless an allowance is brought below it first.
  var nudges = probes.nudges(statements, @today(), telling)

  // A difference that arose under earlier terms may lie between grants that are now alike.
  if customer.entries.any(entry => alters_terms(entry.event)) {
    nudges.append(probes.emptying_differences(statements, @today(), telling))
  }

  // Any parting would do, but a use that just empties a grant is easier to follow.
  for nudge in nudges + partings {
    day = probes.showing_day_after(statements, nudge) else continue
    @use(nudge, customer)
    return day
  }

  none
}

// Units that roll over move in both paying orders, so a difference in them gets a second try.
fn Rehearsal.nudge_next_month(edit self, customer: Customer, features: [Text]) -> Date? {
  _ = try @end_month()
  statements = @meters.statements()
  if rollover_in(statements.older) == rollover_in(statements.newer) { return none }
  probes.showing_day(statements, @today()) else @nudge(statements, customer, features)
}

fn rollover_in(statement: Statement) -> Set<Grant> {
  Set.of(statement.grants.filter(grant => grant.kind is :rollover))
}

fn alters_terms(event: Event) -> Bool {
  event.action is :change(_) | :cancel(_) | :refund(_) | :extend(_)
}

// Adds uses that the log would accept: their names are new, and each one's units fit on a line.
fn Rehearsal.use(edit self, probe: Probe, customer: Customer) {
  var unused = probe.units
  while unused > 0 {
    @last_number += 1
    name = "probe-{@last_number}"
    if customer.use_names.has(name) { continue }
    units: Units = Int(min(unused, Total(Int.max_value())))
    unused -= units
    _ = @play(Event { day: probe.day, action: :use(Usage { name, feature: probe.feature, units }) })
  }
}

// Returns none in the calendar's last month, which can't be ended.
fn Rehearsal.end_month(edit self) -> Bills? {
  day = @today().year_month().last_day()
  if day.plus_days(1) is none { return none }
  @play(Event { day, action: :end_month })
}

fn Rehearsal.play(edit self, event: Event) -> Bills? {
  @events.push(event)
  @meters.apply(event)
}

// The features that the customer's lines name, and then one that they don't.
fn features_to_try(customer: Customer) -> List<Text> {
  var features = Set<Text>()
  for entry in customer.entries {
    match entry.event.action {
      :subscribe(allowance) => features.extend(allowance.features)
      :give(grant) => features.extend(grant.features)
      :use(usage) => _ = features.add(usage.feature)
      :correct(_) | :change(_) | :cancel(_) | :refund(_) | :extend(_) | :end_month => {}
    }
  }

  var unnamed = "other"
  while features.has(unnamed) { unnamed = "yet-{unnamed}" }
  features.keys() + [unnamed]
}
