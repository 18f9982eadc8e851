// A whole log, sorted out by customer. Neither meter is fed an event that's refused here.
import time { Date, YearMonth }
import ./events { Event, Extension }
import ./grants { Kind }
import ./lines { BadLine }

pub data Entry { line_number: Size, event: Event }

pub type Customer {
  // With the month ends since the first of them, except for those of quiet months.
  pub readonly entries: List<Entry> = [],
  pub readonly use_names: Set<Text> = Set(),
  grants: Map<Text, GrantRecord> = Map(),
}

// What the log has said of a grant so far.
data GrantRecord {
  kind: Kind,
  last_day: Date? = none,  // A trial's or a pack's, as extended. An allowance has none.
  standing: Standing = :open,
}

// A grant stays open here even once it's used up or expired, since only the meters know that.
type Standing = open | canceled | refunded

pub type EventLog {
  pub readonly customers: Map<Text, Customer> = Map(),
  pub readonly line_count: Size = 0,
  today: Date? = none,  // No later line may be dated before this, or in another month.
}

pub fn EventLog.new() -> EventLog { EventLog {} }

pub fn EventLog.add_line(edit self, bytes: [u8]) {
  @line_count += 1
  line = lines.parse(bytes) else return
  @today = day_after_event(@today else line.event.day, line.event)

  entry = Entry { line_number: @line_count, event: line.event }
  if line.customer is some(name) {
    edit customer = @customers.get_or_insert(name, Customer {})
    customer.check(entry.event)
    customer.record(entry)
  } else {
    for _, edit customer in @customers { customer.end_month(entry) }
  }
}

// Adds an entry that has been checked. Later checks, and end_month, go by what's recorded here.
fn Customer.record(edit self, take entry: Entry) {
  match entry.event.action {
    :subscribe(allowance) => @grants[allowance.name] = GrantRecord { kind: :allowance }
    :give(grant) => @grants[grant.name] = GrantRecord { kind: grant.kind, last_day: grant.last_day }
    :use(usage) => _ = @use_names.add(usage.name)
    :cancel(name) => @grants[name].standing = :canceled
    :refund(name) => @grants[name].standing = :refunded
    :extend(extension) => @grants[extension.name].last_day = extension.last_day
    :correct(_) | :change(_) | :end_month => {}
  }

  @entries.push(entry)
}

// A month is quiet if the customer has no line in it, and no allowance. It bills nothing, and what
// expires in it has also expired by any later line. So of a run of them, only the latest is kept.
fn Customer.end_month(edit self, entry: Entry) {
  // No line of the customer's is lost, nor the month end that bills one or renews an allowance.
  claim @entries == old @entries + [entry]
    or (old @entries is [.., before, dropped]
      and @entries == (old @entries)[..@entries.size - 1] + [entry]
      and before.event.action is :end_month
      and dropped.event.action is :end_month
      and every _, grant in @grants { grant.kind != :allowance or grant.standing != :open })

  was_quiet = @entries is [.., before, last]
    and before.event.action is :end_month
    and last.event.action is :end_month
    and not @grants.any((_, grant) => grant.kind is :allowance and grant.standing is :open)
  if was_quiet { _ = @entries.pop() }
  @entries.push(entry)
}

// Returns the earliest day that the next event may have.
fn day_after_event(today: Date, event: Event) -> Date {
  month: YearMonth = today.year_month()
  if event.day < today {
    fail BadLine { reason: "the log has already reached {today}" }
  }

  if event.day > month.last_day() {
    fail BadLine { reason: "\"{month.last_day()} month-end\" has to come first" }
  }

  if event.action is not :end_month { return event.day }
  if event.day != month.last_day() {
    fail BadLine { reason: "this month ends on {month.last_day()}" }
  }

  event.day.plus_days(1) else fail BadLine { reason: "no month follows {month}" }
}

// Fails unless the event can follow the customer's earlier ones.
fn Customer.check(self, event: Event) {
  match event.action {
    :subscribe(allowance) => @check_new_grant(allowance.name)
    :give(grant) => @check_new_grant(grant.name)
    :use(usage) => if @use_names.has(usage.name) { fail name_taken("use", usage.name) }
    :correct(correction) => if not @use_names.has(correction.name) {
      fail BadLine { reason: "this customer has no earlier use named \"{correction.name}\"" }
    }
    :change(change) => @check_open(change.name, [:allowance], "only an allowance can be changed")
    :cancel(name) =>
      @check_open(name, [:allowance, :trial], "only an allowance or a trial can be canceled")
    :refund(name) => @check_open(name, [:pack], "only a pack can be refunded")
    :extend(extension) => @check_extension(extension, event.day)
    :end_month => {}
  }
}

fn Customer.check_extension(self, extension: Extension, today: Date) {
  Extension { name, last_day } = extension
  @check_open(name, [:trial, :pack], "only a trial or a pack can be extended")
  refusal = "\"{name}\" can't be extended until {last_day}"
  if last_day < today {
    fail BadLine { reason: "{refusal}, which is before this line's date" }
  }

  if @grants[name].last_day is some(so_far) and last_day <= so_far {
    fail BadLine { reason: "{refusal}, since its last day is already {so_far}" }
  }
}

fn Customer.check_new_grant(self, name: Str) {
  if @grants.has(name) { fail name_taken("grant", name) }
}

fn name_taken(what: Str, name: Str) -> BadLine {
  BadLine { reason: "this customer already has a {what} named \"{name}\"" }
}

// `rule` is what to tell the user if the grant isn't of one of these kinds.
fn Customer.check_open(self, name: Str, kinds: [Kind], rule: Str) {
  grant = @grants.get(name)
    else fail BadLine { reason: "this customer has no earlier grant named \"{name}\"" }

  reason = match grant.standing {
    :canceled => "\"{name}\" has already been canceled"
    :refunded => "\"{name}\" has already been refunded"
    :open if kinds.has(grant.kind) => return
    :open => "{rule}, and not the {grant.kind.name} \"{name}\""
  }

  fail BadLine { reason }
}
