// A whole log, sorted out by customer. Neither meter is fed an event that's refused here.
import time { Date, YearMonth }
import ./events { Event, Extension }
import ./grants { Kind }
import ./lines { BadLine }

pub data Entry { line_number: Size, event: Event }

pub type Customer {
  // With the month ends since the first of them, except for those of quiet months.
  pub readonly entries: List<Entry> = [],
  pub readonly use_names: Set<Text> = Set(),
  grants: Map<Text, Standing> = Map(),
  last_days: Map<Text, Date> = Map(),  // Those of the trials and packs, as extended so far.
}

// A grant stays open here even once it's used up or expired, since only the meters know that.
type Standing = open(Kind) | canceled | refunded

pub type EventLog {
  pub readonly customers: Map<Text, Customer> = Map(),
  pub readonly line_count: Size = 0,
  today: Date? = none,  // No later line may be dated before this, or in another month.
}

pub fn EventLog.new() -> EventLog { EventLog {} }

pub fn EventLog.add_line(edit self, bytes: [u8]) {
  @line_count += 1
  line = lines.parse(bytes) else return
  @today = day_after_event(@today else line.event.day, line.event)

  entry = Entry { line_number: @line_count, event: line.event }
  if line.customer is some(name) {
    edit customer = @customers.get_or_insert(name, Customer {})
    customer.check_names(entry.event)
    customer.entries.push(entry)
  } else {
    for _, edit customer in @customers { customer.end_month(entry) }
  }
}

// A month is quiet if the customer has no line in it, and no allowance. It bills nothing, and what
// expires in it has also expired by any later line. So of a run of them, only the latest is kept.
fn Customer.end_month(edit self, entry: Entry) {
  // No line of the customer's is lost, nor the month end that bills one or renews an allowance.
  claim @entries == old @entries + [entry]
    or (old @entries is [.., before, dropped]
      and @entries == (old @entries)[..@entries.size - 1] + [entry]
      and before.event.action is :end_month
      and dropped.event.action is :end_month
      and every _, standing in @grants { standing != :open(:allowance) })

  was_quiet = @entries is [.., before, last]
    and before.event.action is :end_month
    and last.event.action is :end_month
    and not @grants.any((_, standing) => standing is :open(:allowance))
  if was_quiet { _ = @entries.pop() }
  @entries.push(entry)
}

// Returns the earliest day that the next event may have.
fn day_after_event(today: Date, event: Event) -> Date {
  month: YearMonth = today.year_month()
  if event.day < today {
    fail BadLine { reason: "the log has already reached {today}" }
  }

  if event.day > month.last_day() {
    fail BadLine { reason: "\"{month.last_day()} month-end\" has to come first" }
  }

  if event.action is not :end_month { return event.day }
  if event.day != month.last_day() {
    fail BadLine { reason: "this month ends on {month.last_day()}" }
  }

  event.day.plus_days(1) else fail BadLine { reason: "no month follows {month}" }
}

fn Customer.check_names(edit self, event: Event) {
  match event.action {
    :subscribe(allowance) => @add_grant(allowance.name, :allowance)
    :give(grant) => {
      @add_grant(grant.name, grant.kind)
      @last_days[grant.name] = grant.last_day
    }
    :use(usage) => if not @use_names.add(usage.name) { fail name_taken("use", usage.name) }
    :correct(correction) => if not @use_names.has(correction.name) {
      fail BadLine { reason: "this customer has no earlier use named \"{correction.name}\"" }
    }
    :change(change) => @check_open(change.name, [:allowance], "only an allowance can be changed")
    :cancel(name) => {
      @check_open(name, [:allowance, :trial], "only an allowance or a trial can be canceled")
      @grants[name] = :canceled
    }
    :refund(name) => {
      @check_open(name, [:pack], "only a pack can be refunded")
      @grants[name] = :refunded
    }
    :extend(extension) => @extend(extension, event.day)
    :end_month => {}
  }
}

fn Customer.extend(edit self, extension: Extension, today: Date) {
  Extension { name, last_day } = extension
  @check_open(name, [:trial, :pack], "only a trial or a pack can be extended")
  refusal = "\"{name}\" can't be extended until {last_day}"
  if last_day < today {
    fail BadLine { reason: "{refusal}, which is before this line's date" }
  }

  if last_day <= @last_days[name] {
    fail BadLine { reason: "{refusal}, since its last day is already {@last_days[name]}" }
  }

  @last_days[name] = last_day
}

fn Customer.add_grant(edit self, name: Str, kind: Kind) {
  if @grants.has(name) { fail name_taken("grant", name) }
  @grants[name] = :open(kind)
}

fn name_taken(what: Str, name: Str) -> BadLine {
  BadLine { reason: "this customer already has a {what} named \"{name}\"" }
}

// `rule` is what to tell the user if the grant isn't of one of these kinds.
fn Customer.check_open(self, name: Str, kinds: [Kind], rule: Str) {
  reason = match @grants.get(name) {
    none => "this customer has no earlier grant named \"{name}\""
    some(:canceled) => "\"{name}\" has already been canceled"
    some(:refunded) => "\"{name}\" has already been refunded"
    some(:open(kind)) if kinds.has(kind) => return
    some(:open(kind)) => "{rule}, and not the {kind.name} \"{name}\""
  }

  fail BadLine { reason }
}
