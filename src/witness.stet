// Searches for further usage that makes a difference in holdings show on a bill. The usage is run
// through copies of both real meters, so the bills in the answer are theirs and not a forecast.
import time { Date }
import ./event_log { Customer }
import ./events { Event, Statement, Usage }
import ./grants { Grant, Total, Units }
import ./meters { Bills, Meters }
import ./probes { Background, Probe }

// Uses and month ends that could follow the log's line, and the bills at the last month end.
pub type Witness { pub readonly events: List<Event>, pub readonly bills: Bills }
  claim @bills.older != @bills.newer

// A possible future, and the events that led to it.
type Rehearsal { meters: Meters, events: List<Event> = [], last_number: Size = 0 }

pub fn find(meters: Meters, customer: Customer) -> Witness? {
  var rehearsal = Rehearsal { meters: meters.fork() }, statements = meters.statements()

  // 1. If different amounts are due already, it only takes the month's end to show them.
  if statements.due().differ() { return rehearsal.bill() }

  // 2. Plan how to reach a day on which the meters have different units to spend.
  background = background_of(customer)
  var found = probes.plan(statements, rehearsal.today(), background)

  // 3. Failing that, plan from next month, but only if different units roll over into it, since
  // those then move in both paying orders.
  if found is none {
    _ = try rehearsal.end_month()
    statements = rehearsal.meters.statements()
    if rollover_in(statements.older) == rollover_in(statements.newer) { return none }
    found = probes.plan(statements, rehearsal.today(), background)
  }

  // 4. Follow the plan, as far as the month that has that day.
  plan = try found
  if plan.parting_use is some(use) { rehearsal.use(use, customer) }
  while rehearsal.today().year_month() < plan.showing_day.year_month() {
    _ = try rehearsal.end_month()
  }

  if not rehearsal.events.is_empty() { statements = rehearsal.meters.statements() }

  // 5. Use up the units, so that the meter with fewer runs into excess, and bill that month.
  for probe in probes.revealing(statements, rehearsal.today(), background.features) {
    rehearsal.use(probe, customer)
  }

  rehearsal.bill()
}

fn background_of(customer: Customer) -> Background {
  var features = Set<Text>(), has_altered_grants = false
  for entry in customer.entries {
    match entry.event.action {
      :subscribe(allowance) => features.extend(allowance.features)
      :give(grant) => features.extend(grant.features)
      :use(usage) => _ = features.add(usage.feature)
      :change(_) | :cancel(_) | :refund(_) | :extend(_) => has_altered_grants = true
      :correct(_) | :end_month => {}
    }
  }

  var unnamed = "other"
  while features.has(unnamed) { unnamed = "yet-{unnamed}" }
  Background { features: features.keys() + [unnamed], has_altered_grants }
}

fn rollover_in(statement: Statement) -> Set<Grant> {
  Set.of(statement.grants.filter(grant => grant.kind is :rollover))
}

fn Rehearsal.today(self) -> Date { @meters.today() }

// Ends the month, and returns the rehearsal as a witness if its bills differ.
fn Rehearsal.bill(take self) -> Witness? {
  bills = try @end_month()
  if bills.differ() { Witness { events: @events, bills } } else { none }
}

// Adds uses that the log would accept: their names are new, and each one's units fit on a line.
fn Rehearsal.use(edit self, probe: Probe, customer: Customer) {
  var unused = probe.units
  while unused > 0 {
    @last_number += 1
    name = "probe-{@last_number}"
    if customer.use_names.has(name) { continue }
    units: Units = Int(min(unused, Total(Int.max_value())))
    unused -= units
    _ = @play(Event { day: probe.day, action: :use(Usage { name, feature: probe.feature, units }) })
  }
}

// Returns none in the calendar's last month, which can't be ended.
fn Rehearsal.end_month(edit self) -> Bills? {
  day = @today().year_month().last_day()
  if day.plus_days(1) is none { return none }
  @play(Event { day, action: :end_month })
}

fn Rehearsal.play(edit self, event: Event) -> Bills? {
  @events.push(event)
  @meters.apply(event)
}
