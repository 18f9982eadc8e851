import glue
import random
import ./account { Account }
import ./event_log { EventLog }
import ./events { Bill, Event, Statement }
import ./helpers {
  Step, customer_with, events_from, events_in, many_steps, only_bills_differ, outcome_of, report_of,
}
import ./meters { OldMeterFailed }
import ./old_meter { OldAccount, OldMeter }

// Which difference is noted

test "the first difference is kept, even if the holdings come together again" {
  outcome = outcome_of(events_in([
    "2027-01-01 allowance a base 10",
    "2027-01-02 use a one 1 of api",
    "2027-01-03 trial a welcome 10 until 2027-01-20",
    "2027-01-04 use a two 1 of api",
    "2027-01-05 use a three 99 of api",
  ]))
  expect outcome.differences.first()?.entry.line_number == 4
  expect not outcome.closing.holdings_differ() and not outcome.agrees()
}

test "a correction can change what's owed while the holdings never differ" {
  outcome = outcome_of(events_in(only_bills_differ))
  expect outcome.differences.is_empty() and not outcome.agrees()
  expect (outcome.closing.older.due.excess, outcome.closing.newer.due.excess) == (10, 0)
}

test "a correction changes what an extension gave back, but not the excess in between" {
  outcome = outcome_of(events_in([
    "2027-01-01 pack a extra 100 until 2027-01-10",
    "2027-01-02 use a before {each(10, 100)} of api",
    "2027-01-15 use a between 5 of api",
    "2027-01-31 month-end",
    "2027-02-03 extend a extra until 2027-02-20",
    "2027-02-04 use a after 20 of api",
    "2027-02-05 refund a extra",
    "2027-02-06 correct a before 30",
    "2027-02-06 correct a between 8",
  ]))
  expect outcome.agrees()
  expect outcome.closing.newer.due == Bill { excess: 0, adjustment: 3, refunded: 50 }
}

test "a difference in an expired grant is reported at the line that extends it" {
  outcome = outcome_of(events_in([
    "2027-01-01 pack a long 10 until 2027-01-20",
    "2027-01-01 pack a short 10 until 2027-01-10",
    "2027-01-02 use a u 0 of api",
    "2027-01-25 correct a u 4",
    "2027-01-26 extend a short until 2027-01-26",
  ]))
  difference = outcome.differences.first() else panic("the meters drew on different packs")
  expect difference.entry.line_number == 5 and difference.witness is not none
  expect holdings(difference.statements.older) == ["short pack 10"]
  expect holdings(difference.statements.newer) == ["short pack 6"]
}

fn holdings(statement: Statement) -> List<Text> {
  statement.grants.map(grant => "{grant.name} {grant.kind.name} {grant.left}").sorted()
}

test "the difference is at the first line after which the meters hold different units" (
  steps: List<Step>,
) {
  customer = customer_with(events_from(steps)) else return
  var older = OldAccount.open(), newer = Account.open(customer.entries[0].event.day)
  var differing = List<Size>()
  for entry in customer.entries {
    _ = older.apply(entry.event)
    _ = newer.apply(entry.event)
    if holdings(older.statement()) != holdings(newer.statement()) {
      differing.push(entry.line_number)
    }
  }

  expect run(customer).differences.first()?.entry.line_number == differing.min()
}

// Searching changes nothing else

// Whatever the search tried, the log's own bills and holdings are those of meters that only saw it.
fn expect_untouched_by_search(events: [Event]) {
  customer = customer_with(events) else return
  opened = customer.entries[0].event.day
  var older = OldAccount.open(), newer = Account.open(opened), months = List<BilledMonth>()
  for entry in customer.entries {
    (some(old_bill), some(new_bill)) =
      (older.apply(entry.event), newer.apply(entry.event)) else continue
    bills = Bills { older: old_bill, newer: new_bill }
    months.push(BilledMonth { month: entry.event.day.year_month(), bills })
  }

  outcome = run(customer)
  expect outcome.months == months
  expect outcome.closing == Statements { older: older.statement(), newer: newer.statement() }
}

test "the search leaves the log's own bills alone" (seed: u64) {
  expect_untouched_by_search(events_from(many_steps(seed)))
}

// It takes three years of month ends to show this difference, so the search turns a page of its
// journal. The log then turns that page too, and corrects a use that's on it.
test "a search that runs on for years leaves the log's own bills alone" {
  var texts: List<Text> = [
    "2027-01-01 allowance a base 10 for search",
    "2027-01-01 pack a long 10 until 2035-12-31",
    "2027-01-01 pack a short 10 until 2030-01-15",
    "2027-01-02 use a first 4 of api",
  ]
  for number in 0..40 { texts.push("2027-01-03 use a u{number} 1 of search") }
  texts.append(["2027-01-31 month-end", "2027-02-01 correct a u39 2", "2027-02-28 month-end"])
  expect_untouched_by_search(events_in(texts))
}

// Quiet months

// Now and then, months go by with no line for the customer, who may then revive or correct
// anything.
fn with_quiet_months(seed: u64, has_allowances: Bool) -> List<Event> {
  var rng = random.new(seed), steps: List<Step> = [:use(3, :api)]
  for step in many_steps(seed)[..rng.below(60)] {
    if has_allowances or step is not :subscribe(_, _, _) { steps.push(step) }
    if rng.below(6) == 0 { steps.append(List.filled(rng.below(15), Step.end_month)) }
  }

  events_from(steps)
}

test "quiet months are reported just as if both meters had ended each of them" (seed: u64) {
  events = with_quiet_months(seed, has_allowances: each(true, false))
  var meters = Meters.open(events[0].day), months = List<BilledMonth>(), differing = List<Size>()
  for at, event in events {
    if meters.apply(event) is some(bills) {
      months.push(BilledMonth { month: event.day.year_month(), bills })
    }

    if meters.statements().holdings_differ() { differing.push(at + 1) }
  }

  outcome = outcome_of(events)
  expect outcome.differences.first()?.entry.line_number == differing.min()
  expect outcome.last_entry.line_number == events.size and outcome.closing == meters.statements()

  shows_all = each(true, false)
  expect report_of(outcome, shows_all) == report_of(Outcome { ..outcome, months }, shows_all)
}

// Entries and bills take the memory, and calls to Python the time.
test "a customer's cost grows with their own lines and their months with an allowance alone" (
  seed: u64,
) {
  events = with_quiet_months(seed, has_allowances: each(true, false))
  var allowances = Set<Text>(), allowed = 0
  for event in events {
    if event.action is :subscribe(terms) { _ = allowances.add(terms.name) }
    if event.action is :cancel(name) { _ = allowances.swap_remove(name) }
    allowed += if event.action is not :end_month { 3 } else { min(allowances.size, 1) }
  }

  customer = customer_with(events) else panic("the test has a customer")
  outcome = run(customer)
  expect customer.entries.size <= allowed and outcome.months.size <= allowed

  // Each of the two searches may end one month in vain.
  suggested = outcome.differences.last()?.witness?.events.size else 0
  expect OldMeter.apply.calls.size <= allowed + suggested + 2
}

// Meters that fail

test "an old meter whose books don't add up isn't believed" {
  due = Bill { excess: 0, adjustment: 0 }
  OldMeter.statement.answer_next(Statement { grants: [], granted: 1, used: 0, expired: 0, due })
  expect outcome_of(events_in(["2027-01-01 allowance a base 1"])) fails OldMeterFailed { .. }
}

test "an old meter that raises an error, or gives no bill, stops the run" {
  log = events_in(["2027-01-01 use a u 0 of api", "2027-01-31 month-end"])
  OldMeter.apply.answer_next(glue.LibraryError { message: "no journal" })
  expect outcome_of(log) fails OldMeterFailed { reason: "no journal" }

  OldMeter.statement.answer_next(glue.LibraryError { message: "no books" })
  expect outcome_of(log) fails OldMeterFailed { reason: "no books" }

  for _ in log { OldMeter.apply.answer_next(none) }
  expect outcome_of(log) fails OldMeterFailed { reason: "it gave no bill on 2027-01-31" }
}

// Lines that come in any order, with few names, and with days around the calendar's last month end.
type Day = early | month_end | next_month | calendar_end
type Name = x | y
type Verb = allowance | trial | pack | use | correct | change | cancel | refund | extend | month_end
data CarelessLine { day: Day, verb: Verb, customer: Name, name: Name, is_huge: Bool, until: Day }

table date_of(day: Day) -> Str {
  :early        => "9999-11-10"
  :month_end    => "9999-11-30"
  :next_month   => "9999-12-01"
  :calendar_end => "9999-12-31"
}

fn CarelessLine.written(self) -> Text {
  units = if @is_huge { Int.max_value() } else { 3 }
  named = "{date_of(@day)} {@verb.name} {@customer.name} {@name.name}"
  start = "{named} {units}"
  match @verb {
    :allowance | :change => "{start} rollover 2"
    :trial | :pack => "{start} until {date_of(@until)}"
    :use => "{start} of api"
    :correct => start
    :cancel | :refund => named
    :extend => "{named} until {date_of(@until)}"
    :month_end => "{date_of(@day)} month-end"
  }
}

// The meters panic at an event that they can't take, and count on the log to have refused it.
test "both meters can run whatever lines the log accepts" (careless: List<CarelessLine>) {
  var log = EventLog()
  for line in careless {
    var longer = copy log
    longer.add_line(line.written()) catch _ { continue }
    log = longer
  }

  for _, customer in log.customers { expect run(customer) succeeds }
}
