import random
import time { Date }
import ./event_log { Customer, EventLog }
import ./events { Change, Correction, Event, Extension, Usage }
import ./grants { Allowance, Grant, Kind, Units }
import ./lines
import ./report
import ./shadow { Outcome }

pub fn date(text: Str) -> Date { Date.parse(text) else panic("a test's date is valid") }

pub fn pack(name: Str, units: Units, last_day: Str = "2027-12-31", features: [Text] = []) -> Grant {
  Grant { name, kind: :pack, features, last_day: date(last_day), left: units }
}

// Here and below, a Line is a Str or a Text, so that tests can write lines out or build them.
pub fn log_of<Line: Shown>(texts: [Line]) -> EventLog {
  var log = EventLog()
  for text in texts { log.add_line("{text}") }
  log
}

// Reads one customer's events from the lines of a log.
pub fn events_in<Line: Shown>(texts: [Line]) -> List<Event> {
  texts.map(text => (lines.parse("{text}") else panic("a test's line isn't blank")).event)
}

// Returns the one customer of a log that has these events, or none if it has only month ends.
pub fn customer_with(events: [Event]) -> Customer? {
  log_of(events.map(event => lines.format("a", event))).customers.get("a")
}

pub fn outcome_of(events: [Event]) -> Outcome {
  shadow.run(customer_with(events) else panic("the test has a customer"))
}

pub fn report_of(outcome: Outcome, shows_all: Bool) -> Text {
  report.write(Map.of_pairs([("a", outcome)]), shows_all)
}

// In each meter the correction empties a different grant, and by then the trial has expired.
pub fn corrected_after_expiry(second_use: Units) -> List<Text> {
  [
    "2027-01-01 allowance a base 10",
    "2027-01-01 trial a welcome 10 until 2027-01-20",
    "2027-01-02 use a one 0 of api",
    "2027-01-25 use a two {second_use} of api",
    "2027-01-26 correct a one 10",
  ]
}

// The second use empties the allowance in both meters, so their holdings never differ.
pub const only_bills_differ = corrected_after_expiry(second_use: 10)

// The steps from which tests generate one customer's events. Features are few, and amounts and
// lifetimes are small, so that grants often overlap, tie and run out.
pub type Step =
  | subscribe(Amount, Scope, cap: Amount)
  | trial(Amount, Scope, Lifetime)
  | pack(Amount, Scope, Lifetime)
  | use(Amount, Feature)
  | correct(which: u8, Amount)
  | change(which: u8, Amount, cap: Amount?)
  | cancel_allowance(which: u8)
  | cancel_trial(which: u8)
  | refund(which: u8)
  | extend(which: u8, Lifetime)
  | wait_ten_days
  | end_month

pub type Amount = Int where 0 <= it <= 12
pub type Feature = api | export | search
pub data Scope { api: Bool, export: Bool, search: Bool }

pub table Lifetime  | days: Int {
  today             | 0
  ten_days          | 10
  thirty_days       | 30
  to_month_end      | 0
  to_next_month_end | 31
  a_quarter         | 90
}

fn Scope.features(self) -> List<Text> {
  var features = List<Text>()
  if @api { features.push("api") }
  if @export { features.push("export") }
  if @search { features.push("search") }
  features
}

fn later(day: Date, days: Int) -> Date { day.plus_days(days) else panic("tests stay near 2027") }

fn Lifetime.last_day(self, from: Date) -> Date {
  day = later(from, @days)
  if self is :to_month_end | :to_next_month_end { day.year_month().last_day() } else { day }
}

fn grant(name: Str, kind: Kind, left: Amount, scope: Scope, day: Date, life: Lifetime) -> Grant {
  Grant { name, kind, features: scope.features(), last_day: life.last_day(day), left }
}

// Generated lists are short. These steps are enough to fill several pages of the old meter's
// journal, and to pass several of the new meter's checkpoints.
pub fn many_steps(seed: u64) -> List<Step> {
  var rng = random.new(seed), steps = List<Step>()
  for _ in 0..200 {
    (units, cap) = (rng.below(13), rng.below(13))
    scope = Scope { api: rng.below(3) == 0, export: rng.below(3) == 0, search: rng.below(3) == 0 }
    life = Lifetime.all[rng.below(Lifetime.all.size)]
    steps.push(match rng.below(54) {
      0 | 26 => :subscribe(units, scope, cap)
      1..=4 => :trial(units, scope, life)
      5..=8 => :pack(units, scope, life)
      9..=13 => :correct(u8(rng.below(256)), units)
      14..=17 => :wait_ten_days
      18..=19 => :end_month
      20..=21 => :refund(u8(rng.below(3)))
      22..=23 => :change(u8(rng.below(256)), units, cap)
      24..=25 => :change(u8(rng.below(256)), units, none)
      27 => :cancel_allowance(u8(rng.below(256)))
      28 => :cancel_trial(u8(rng.below(3)))
      29..=33 => :extend(u8(rng.below(6)), life)
      else => :use(units, Feature.all[rng.below(Feature.all.size)])
    })
  }

  steps
}

// These are mostly small uses, so that grants last for pages of the old meter's journal, and then
// run out or expire in the middle of one. A batch of corrections comes last.
pub fn quiet_steps(seed: u64) -> List<Step> {
  var rng = random.new(seed), steps = List<Step>()
  for number in 0..200 {
    scope = Scope { api: rng.below(3) == 0, export: rng.below(3) == 0, search: rng.below(3) == 0 }
    life = Lifetime.all[rng.below(Lifetime.all.size)]
    feature = Feature.all[rng.below(Feature.all.size)]
    steps.push(match if number < 4 { number } else { rng.below(400) } {
      0 => :subscribe(12, scope, rng.below(13))
      1..=3 => :pack(12, scope, life)
      4..=5 => :end_month
      6..=11 => :wait_ten_days
      12..=17 => :correct(u8(rng.below(256)), rng.below(13))
      18..=99 => :use(1, feature)
      100..=102 => :refund(u8(rng.below(3)))
      103..=105 => :change(0, rng.below(13), rng.below(13))
      106 => :cancel_allowance(0)
      107..=110 => :extend(u8(rng.below(3)), life)
      else => :use(0, feature)
    })
  }

  for _ in 0..6 { steps.push(:correct(u8(rng.below(256)), rng.below(13))) }
  steps
}

// A few grants, a use of nothing, new terms for most of the grants, and the use's correction. The
// meters chose by the earlier terms, so they often differ just in grants that are now alike.
pub fn altered_events(edit rng: random.Rng, new_last_days: [Str]) -> List<Event> {
  var given = List<Text>(), altered = List<Text>()
  for number in 0..2 + rng.below(4) {
    (named, units) = ("a g{number}", 1 + rng.below(8))
    scope = ["", "", "", "", " for api", " for api,export"][rng.below(6)]
    kind = ["allowance", "allowance", "trial", "pack", "pack"][rng.below(5)]
    if kind == "allowance" {
      given.push("2027-01-01 allowance {named} {units} rollover {rng.below(3) * 4}{scope}")
      match rng.below(6) {
        0 => altered.push("2027-01-03 cancel {named}")
        1 => altered.push("2027-01-03 change {named} {rng.below(9)} rollover {rng.below(9)}")
        else => {}
      }
    } else {
      given.push("2027-01-01 {kind} {named} {units} until 2027-01-{10 + rng.below(3)}{scope}")
      last_day = new_last_days[rng.below(new_last_days.size)]
      if rng.below(8) > 0 { altered.push("2027-01-03 extend {named} until {last_day}") }
    }
  }

  given.push("2027-01-02 use a u 0 of api")
  altered.push("2027-01-04 correct a u {1 + rng.below(8)}")
  events_in(given + altered)
}

// Counts back from the newest name, whose grant is the likeliest to have units left.
fn position_of(which: u8, names: [Text]) -> Size { names.size - 1 - Int(which) % names.size }

// Returns valid events, which start on 2027-01-01.
pub fn events_from(steps: [Step]) -> List<Event> {
  var events = List<Event>(), uses = List<Text>(), day = date("2027-01-01")
  var allowances = List<Text>(), trials = List<Text>(), packs = List<Text>()
  var last_days = Map<Text, Date>()
  for number, step in steps {
    name = "n{number}"
    month_end = day.year_month().last_day()
    match step {
      :subscribe(units, scope, rollover_cap) => {
        allowance = Allowance { name, units, features: scope.features(), rollover_cap }
        events.push(Event { day, action: :subscribe(allowance) })
        allowances.push(name)
      }
      :trial(units, scope, life) => {
        events.push(Event { day, action: :give(grant(name, :trial, units, scope, day, life)) })
        trials.push(name)
        last_days[name] = life.last_day(day)
      }
      :pack(units, scope, life) => {
        events.push(Event { day, action: :give(grant(name, :pack, units, scope, day, life)) })
        packs.push(name)
        last_days[name] = life.last_day(day)
      }
      :use(units, feature) => {
        events.push(Event { day, action: :use(Usage { name, feature: feature.name, units }) })
        uses.push(name)
      }
      :correct(which, units) => if not uses.is_empty() {
        correction = Correction { name: uses[Int(which) % uses.size], units }
        events.push(Event { day, action: :correct(correction) })
      }
      :change(which, units, cap) => if not allowances.is_empty() {
        changed = allowances[position_of(which, allowances)]
        change = Change { name: changed, units, rollover_cap: cap else 0 }
        events.push(Event { day, action: :change(change) })
      }
      :cancel_allowance(which) => if not allowances.is_empty() {
        canceled = allowances.remove(position_of(which, allowances))
        events.push(Event { day, action: :cancel(canceled) })
      }
      :cancel_trial(which) => if not trials.is_empty() {
        events.push(Event { day, action: :cancel(trials.remove(position_of(which, trials))) })
      }
      :refund(which) => if not packs.is_empty() {
        events.push(Event { day, action: :refund(packs.remove(position_of(which, packs))) })
      }
      :extend(which, life) => {
        open = last_days.keys().filter(given => trials.has(given) or packs.has(given))
        if open.is_empty() { continue }
        extended = open[position_of(which, open)]
        last_day = max(life.last_day(day), later(last_days[extended], 1))
        last_days[extended] = last_day
        events.push(Event { day, action: :extend(Extension { name: extended, last_day }) })
      }
      :wait_ten_days => day = min(later(day, 10), month_end)
      :end_month => {
        events.push(Event { day: month_end, action: :end_month })
        day = later(month_end, 1)
      }
    }
  }

  events
}
