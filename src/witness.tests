import random
import time { Date }
import ./helpers {
  Step, altered_events, corrected_after_expiry, customer_with, date, events_from, events_in,
  many_steps, outcome_of, report_of,
}
import ./lines
import ./meters { Statements }
import ./old_meter { OldMeter }
import ./shadow

fn both_meters_after(events: [Event]) -> Meters {
  var meters = Meters.open(events[0].day)
  for event in events { _ = meters.apply(event) }
  meters
}

// The further lines, and then each meter's excess on the last bill.
fn found_for(texts: [Text]) -> List<Text> { found_in(events_in(texts)) }

fn found_in(events: [Event]) -> List<Text> {
  difference = outcome_of(events).differences.first() else return ["no difference"]
  witness = difference.witness else return ["not found"]
  witness.events.map(event => lines.format("a", event))
    + ["old {witness.bills.older.excess}, new {witness.bills.newer.excess}"]
}

// The usage that's suggested

test "a difference between packs shows once the sooner one has expired" {
  expect found_for([
    "2027-01-01 pack a long 10 until 2027-12-31",
    "2027-01-01 pack a short 10 until 2027-02-14",
    "2027-01-02 use a probe-1 4 of api",
  ])
    == [
      "2027-01-31 month-end",
      "2027-02-15 use a probe-2 10 of api",
      "2027-02-28 month-end",
      "old 4, new 0",
    ]
}

test "the new meter's bill can be the higher one" {
  expect found_for([
    "2027-01-01 allowance a base 10 for other",
    "2027-01-01 pack a general 10 until 2027-01-20",
    "2027-01-02 use a u 4 of other",
  ]) == ["2027-01-02 use a probe-1 10 of yet-other", "2027-01-31 month-end", "old 0, new 4"]
}

test "a difference that the rollover cap would wipe out shows after the allowance is spent" {
  expect found_for([
    "2027-01-01 allowance a base 100 rollover 50",
    "2027-01-31 month-end",
    "2027-02-10 use a u 10 of api",
  ])
    == [
      "2027-02-10 use a probe-1 90 of api",
      "2027-02-28 month-end",
      "2027-03-01 use a probe-2 150 of api",
      "2027-03-31 month-end",
      "old 50, new 0",
    ]
}

test "no usage is added when a correction has made the bills differ already" {
  expect found_for(corrected_after_expiry(second_use: 5))
    == ["2027-01-31 month-end", "old 5, new 0"]
}

test "a probe that's too large for one line takes two" {
  most = Int.max_value()
  expect found_for([
    "2027-01-01 pack a long {most} until 2027-12-31",
    "2027-01-01 pack a longer 7 until 2028-12-31",
    "2027-01-01 pack a short 1 until 2027-01-02",
    "2027-01-02 use a u 1 of api",
  ])
    == [
      "2027-01-03 use a probe-1 {most} of api",
      "2027-01-03 use a probe-2 7 of api",
      "2027-01-31 month-end",
      "old 1, new 0",
    ]
}

test "the search keeps the terms in force at its line, and not earlier or later ones" {
  expect found_for([
    "2027-01-01 allowance a base 100",
    "2027-01-01 allowance a gone 100",
    "2027-01-01 pack a long 10 until 2027-12-31",
    "2027-01-01 pack a short 10 until 2027-02-14",
    "2027-01-02 change a base 7",
    "2027-01-02 cancel a gone",
    "2027-01-02 use a u 204 of api",
    "2027-01-03 change a base 50",
    "2027-01-03 refund a long",
  ])
    == [
      "2027-01-31 month-end",
      "2027-02-15 use a probe-1 17 of api",
      "2027-02-28 month-end",
      "old 4, new 0",
    ]
}

// Grants that are alike

// The new meter spared the allowance for a rollover that it then lost. Both grants now end
// together.
fn found_after_canceling(trial_units: Units) -> List<Text> {
  trial = "2027-01-01 trial a welcome {trial_units} until 2027-06-30"
  found_for([
    "2027-01-01 allowance a base 10 rollover 10",
    "2027-01-01 pack a extra 10 until 2027-01-31",
    trial,
    "2027-01-02 use a u 0 of api",
    "2027-01-03 cancel a base",
    "2027-01-04 correct a u 4",
  ])
}

test "a difference between grants that a cancellation made alike shows only by way of a third" {
  expect found_after_canceling(trial_units: 0) == ["not found"]
  expect found_after_canceling(trial_units: 5) == [
    "2027-01-04 use a probe-1 10 of api",
    "2027-01-31 month-end",
    "2027-02-01 use a probe-2 5 of api",
    "2027-02-28 month-end",
    "old 4, new 0",
  ]
}

// The new meter drew on the pack that was to end sooner. Both packs now end together.
fn found_after_extending(middle_units: Units) -> List<Text> {
  middle = "2027-01-01 pack a middle {middle_units} until 2027-06-30"
  found_for([
    "2027-01-01 pack a first 10 until 2027-01-20",
    middle,
    "2027-01-01 pack a last 10 until 2027-01-10",
    "2027-01-02 use a u 0 of api",
    "2027-01-03 extend a last until 2027-01-20",
    "2027-01-04 correct a u 4",
  ])
}

test "a difference between grants that an extension made alike shows only by way of a third" {
  expect found_after_extending(middle_units: 0) == ["not found"]
  expect found_after_extending(middle_units: 5) == [
    "2027-01-04 use a probe-1 10 of api",
    "2027-01-21 use a probe-2 5 of api",
    "2027-01-31 month-end",
    "old 4, new 0",
  ]
}

// This late in the calendar, grants can be alike for every bill though none has been altered.
test "a use that empties a differing grant is preferred only if some line alters a grant" {
  log: List<Text> = [
    "9999-11-01 allowance a base 3 rollover 3",
    "9999-11-01 trial a wide 2 until 9999-12-31 for x,y",
    "9999-11-01 pack a extra 6 until 9999-11-30",
    "9999-11-01 trial a narrow 5 until 9999-11-30 for x",
    "9999-11-01 use a u 7 of api",
  ]
  expect found_for(log)[0] == "9999-11-01 use a probe-1 5 of x"
  expect found_for(log + ["9999-11-02 refund a extra"])[0] == "9999-11-01 use a probe-1 7 of x"
}

// The new meter drew on the pack, which was to end sooner, and the old one on an allowance.
fn with_three_allowances(units: [Int], caps: [Int], pack: Int, corrected: Int) -> List<Event> {
  events_in([
    "2027-01-01 allowance a base {units[0]} rollover {caps[0]}",
    "2027-01-01 allowance a team {units[1]} rollover {caps[1]}",
    "2027-01-01 allowance a bonus {units[2]} rollover {caps[2]}",
    "2027-01-01 pack a p {pack} until 2027-01-31",
    "2027-01-02 use a u 0 of api",
    "2027-01-03 extend a p until 2027-02-28",
    "2027-01-04 correct a u {corrected}",
  ])
}

test "a difference shows if only one meter is brought below another allowance's cap" {
  events = with_three_allowances([100, 50, 40], caps: [100, 50, 10], pack: 50, corrected: 10)
  witness = outcome_of(events).differences.first()?.witness
  expect witness is some(found)
    and outcome_of(events + found.events).months.last()?.bills == found.bills
}

test "a difference under caps that keep every unit shows once the units have rolled over" {
  events = with_three_allowances([100, 50, 40], caps: [100, 50, 40], pack: 50, corrected: 10)
  expect found_in(events) == [
    "2027-01-31 month-end",
    "2027-02-01 use a probe-1 100 of api",
    "2027-02-28 month-end",
    "2027-03-01 use a probe-2 380 of api",
    "2027-03-31 month-end",
    "old 100, new 0",
  ]
}

// Distant days

test "nothing is found if it could only show on a bill after the calendar's end" {
  expect found_for([
    "9999-10-01 pack a long 10 until 9999-12-31",
    "9999-10-01 pack a short 10 until 9999-12-15",
    "9999-10-02 use a u 4 of api",
  ]) == ["not found"]
}

test "nothing is found if different units roll over into the calendar's last month" {
  expect found_for([
    "9999-11-01 allowance a capped 1 rollover 1 for api",
    "9999-11-01 pack a extra 3 until 9999-12-31",
    "9999-11-01 allowance a plain 4 for api",
    "9999-11-01 use a u 4 of api",
  ]) == ["not found"]
}

test "a difference that can only show at a distant expiry is found, with every month end" {
  found = found_for([
    "2027-01-01 allowance a base 100",
    "2027-01-01 pack a endless 10 until 9999-12-31",
    "2027-01-01 pack a distant 10 until 2127-01-15",
    "2027-01-02 use a u 104 of api",
  ])
  expect found.size == 1200 + 3 and found[..1200].all(line => line.ends_with("month-end"))
  expect found[1200..]
    == ["2127-01-16 use a probe-1 110 of api", "2127-01-31 month-end", "old 4, new 0"]
}

// Random logs: what's found is true, and nothing is missed

test "each difference gets further lines, which as a log give the bills that were reported" (
  steps: List<Step>,
) {
  expect_true_witness(steps)
}

test "a difference late in a long log gets lines that give the reported bills" (seed: u64) {
  // Uses of nothing let grants pile up before the meters have a choice to make.
  var steps = many_steps(seed)
  for edit step in steps[..80] {
    if step is :use(_, _) | :correct(_, _) { step = :use(0, :api) }
  }

  expect_true_witness(steps)
}

fn expect_true_witness(steps: [Step]) {
  events = events_from(each(copy steps, steps.filter(step => not alters_a_grant(step))))
  difference = shadow.run(customer_with(events) else return).differences.first() else return
  so_far = events[..difference.entry.line_number]
  witness = difference.witness else return expect_made_alike(so_far)
  continued = outcome_of(so_far + witness.events)
  expect continued.months.last()?.bills == witness.bills
}

fn alters_a_grant(step: Step) -> Bool {
  step is :change(_, _, _) | :cancel_allowance(_) | :cancel_trial(_) | :refund(_) | :extend(_, _)
}

// The search may only give up if a grant has been altered, and both meters are left with as many
// units for the same features until the same days, before the month's end and after it.
fn expect_made_alike(events: [Event]) {
  expect events.any(event => event.action is :change(_) | :cancel(_) | :refund(_) | :extend(_))
  expect_alike_through_month_end(both_meters_after(events))
}

fn expect_alike_through_month_end(take meters: Meters) {
  month_end = meters.today().year_month().last_day()
  expect_same_units(meters.statements(), month_end)
  expect meters.apply(Event { day: month_end, action: :end_month }) is some(bills)
    and not bills.differ()
  expect_same_units(meters.statements(), date("9999-12-31"))
}

fn expect_same_units(statements: Statements, through: Date) {
  var gaps = Map<(List<Text>, Date), Int>()
  for (statement, sign) in [(statements.older, 1), (statements.newer, -1)] {
    for grant in statement.grants {
      gaps.get_or_insert((grant.features, min(grant.last_day, through)), 0) += sign * grant.left
    }
  }

  expect gaps.all((_, gap) => gap == 0)
}

// Tries every use that today allows on the real meters, with no thought for which might tell.
fn expect_no_use_shows(meters: Meters, features: [Str]) {
  for feature in features {
    var used = meters.fork()
    for number in 0..=Int(meters.statements().older.remaining()) {
      expect_alike_through_month_end(used.fork())
      usage = Usage { name: "try-{number}", feature, units: 1 }
      _ = used.apply(Event { day: used.today(), action: :use(usage) })
    }
  }
}

// Returns whether the search gave up on the last line's difference. What it finds has to be true.
fn gives_up_on(events: [Event]) -> Bool {
  difference = outcome_of(events).differences.first() else return false
  witness = difference.witness else return true
  expect outcome_of(events + witness.events).months.last()?.bills == witness.bills
  false
}

test "the search only gives up if no usage in the line's month could show on a bill" (seed: u64) {
  var rng = random.new(seed)
  features = ["api", "export", "other"]
  for _ in 0..40 {
    events = altered_events(edit rng, ["2027-01-31", "2027-02-28", "2027-02-28", "2027-02-28"])
    if not gives_up_on(events) { continue }
    var meters = both_meters_after(events)
    expect_no_use_shows(meters, features)

    // Nor could several uses, of different features on different days.
    for day in ["2027-01-04", "2027-01-11", "2027-01-12", "2027-01-31"] {
      usage = Usage { name: day, feature: features[rng.below(3)], units: rng.below(6) }
      _ = meters.apply(Event { day: date(day), action: :use(usage) })
      expect_alike_through_month_end(meters.fork())
    }
  }
}

test "with three allowances, the search only gives up if no usage next month could show" (
  seed: u64,
) {
  var rng = random.new(seed)
  for _ in 0..20 {
    (units, caps) = (List.filled_by(3, _ => rng.below(9)), List.filled_by(3, _ => rng.below(12)))
    events = with_three_allowances(units, caps, pack: rng.below(9), corrected: rng.below(9))
    if not gives_up_on(events) { continue }
    var meters = both_meters_after(events)
    expect_no_use_shows(meters, ["api"])
    _ = meters.apply(Event { day: date("2027-01-31"), action: :end_month })
    expect_no_use_shows(meters, ["api"])
  }
}

// The lines that a report's suggestion keeps and adds, and its row of bills.
fn suggested_in(text: Str, events: [Event]) -> (List<Event>, List<Str>)? {
  rows = text.lines()
  from = try rows.find_where(row => row.ends_with("with:") or row.ends_with("followed by:"))
  until = try rows.find_where(row => row.contains("The bill would then be"))
  line_number = try rows[from].words().filter_map(word => word.to_int()).first()
  added = events_in(rows[from + 1..until])
  (events[..line_number] + added, rows[until + 2].words().list())
}

fn expect_honest_report(events: [Event], shows_all: Bool) {
  outcome = outcome_of(events)
  text = report_of(outcome, shows_all)
  if suggested_in(text, events) is some((continued, row)) {
    billed = outcome_of(continued).months.last() else panic("a suggestion ends a month")
    expect billed.bills.differ() and row[0] == "{billed.month}"
    expect row[1] == "{billed.bills.older.excess}" and row.has("{billed.bills.newer.excess}")
  } else if outcome.closing.holdings_differ() {
    expect_no_use_shows(both_meters_after(events), ["api", "export", "search", "other"])
  }
}

test "after a harmless difference, a report suggests true usage if the log's end has any" (
  seed: u64,
) {
  var rng = random.new(seed)
  for _ in 0..30 {
    start = altered_events(edit rng, ["2027-02-28"])
    if not gives_up_on(start) { continue }
    later = events_from([Step.wait_ten_days] + many_steps(u64(rng.below(1_000_000)))[..8])
    for size in 0..=later.size {
      expect_honest_report(start + later[..size], shows_all: rng.below(2) == 0)
    }
  }
}

// What a search costs

fn calls_to_python() -> Int { OldMeter.apply.calls.size + OldMeter.statement.calls.size }

// Calls to Python take most of a search's time, and a fork copies the customer's whole history.
test "a search costs little more than the lines that it suggests, however long grants last" (
  seed: u64,
) {
  var rng = random.new(seed)
  last_days =
    each(["2031-06-15", "2031-06-30"], ["2027-01-31", "2027-02-28"], ["9999-11-30", "9999-12-31"])
  for _ in 0..20 {
    events = altered_events(edit rng, last_days)
    customer = customer_with(events) else panic("the test has a customer")
    meters = both_meters_after(events)
    (calls, forks) = (calls_to_python(), OldMeter.fork.calls.size)
    suggested = find(meters, customer)?.events.size else 0
    expect calls_to_python() - calls <= suggested + 6
    expect OldMeter.fork.calls.size - forks <= 1
  }
}
