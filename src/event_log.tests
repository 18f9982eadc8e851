import ./helpers { Step, events_from, log_of }

fn refusal(texts: [Str]) -> Text {
  _ = log_of(texts) catch e { return e.reason }
  "accepted"
}

test "each customer gets their own lines, and the month ends after the first of them" {
  log = log_of([
    "# January",
    "2027-01-05 use ann u 1 of api",
    "2027-01-31 month-end",
    "2027-02-01 use bob u 1 of api",
    "2027-02-28 month-end",
  ])
  numbers = log.customers.map((name, customer) => {
    "{name} {customer.entries.map(entry => entry.line_number)}"
  })

  expect numbers == ["ann [2, 3, 5]", "bob [4, 5]"]
}

test "of a run of months with no line and no allowance, a customer keeps the last one's end" {
  log = log_of([
    "2027-01-05 trial ann t 1 until 2027-03-15",
    "2027-01-05 allowance bob base 1",
    "2027-01-05 allowance cy base 1",
    "2027-01-06 cancel cy base",
    "2027-01-31 month-end",
    "2027-02-28 month-end",
    "2027-03-31 month-end",
    "2027-04-30 month-end",
  ])
  numbers = log.customers.map((name, customer) => {
    "{name} {customer.entries.map(entry => entry.line_number)}"
  })

  expect numbers == ["ann [1, 5, 8]", "bob [2, 5, 6, 7, 8]", "cy [3, 4, 5, 8]"]
}

test "days never go back, and each month is ended once, on its last day" {
  use = "2028-02-05 use a u 1 of f"
  end = "2028-02-29 month-end"
  expect refusal([use, "2028-02-04 use b u 1 of f"]) == "the log has already reached 2028-02-05"
  expect refusal([use, "2028-03-01 use a v 1 of f"]) == `"2028-02-29 month-end" has to come first`
  expect refusal([use, "2028-02-28 month-end"]) == "this month ends on 2028-02-29"
  expect refusal([end, end]) == "the log has already reached 2028-03-01"
  expect refusal([end, "2028-02-29 use a u 1 of f"]) == "the log has already reached 2028-03-01"
  expect refusal(["9999-12-31 month-end"]) == "no month follows 9999-12"
}

test "a name stands for one grant or one use of its customer" {
  use = "2027-01-05 use a x 1 of f"
  pack = "2027-01-05 pack a x 1 until 2027-01-05"
  expect refusal([use, pack, "2027-01-05 correct a x 2"]) == "accepted"
  expect refusal([use, use]) == `this customer already has a use named "x"`
  expect refusal([pack, "2027-01-05 allowance a x 1"])
    == `this customer already has a grant named "x"`
  expect refusal([use, "2027-01-05 correct b x 2"]) == `this customer has no earlier use named "x"`
}

// The refusal of these lines, which have no dates, after a grant of each kind and a use.
fn refusal_after_grants(texts: [Str]) -> Text {
  var log = log_of([
    "2027-01-01 allowance a base 1",
    "2027-01-01 trial a welcome 1 until 2027-01-02",
    "2027-01-01 pack a extra 1 until 2027-01-02",
    "2027-01-01 use a u 1 of f",
  ])
  for text in texts {
    log.add_line("2027-01-05 {text}") catch e { return e.reason }
  }

  "accepted"
}

test "a change names one of its customer's allowances" {
  expect refusal_after_grants(["change a base 0", "change a base 2 rollover 1"]) == "accepted"
  expect refusal_after_grants(["change b base 2"])
    == `this customer has no earlier grant named "base"`
  expect refusal_after_grants(["change a welcome 2"])
    == `only an allowance can be changed, and not the trial "welcome"`
  expect refusal_after_grants(["change a extra 2"])
    == `only an allowance can be changed, and not the pack "extra"`
}

test "a cancellation names one of its customer's allowances or trials, once" {
  name = each("base", "welcome")
  cancel = "cancel a {name}"
  expect refusal_after_grants([cancel]) == "accepted"
  expect refusal_after_grants([cancel, cancel]) == "\"{name}\" has already been canceled"
  expect refusal_after_grants([cancel, "allowance a {name} 1"])
    == "this customer already has a grant named \"{name}\""
  expect refusal_after_grants(["cancel b base"])
    == `this customer has no earlier grant named "base"`
  expect refusal_after_grants(["cancel a extra"])
    == `only an allowance or a trial can be canceled, and not the pack "extra"`
}

test "a refund names one of its customer's packs, once" {
  refund = "refund a extra"
  expect refusal_after_grants([refund]) == "accepted"
  expect refusal_after_grants([refund, refund]) == `"extra" has already been refunded`
  expect refusal_after_grants([refund, "pack a extra 1 until 2027-01-09"])
    == `this customer already has a grant named "extra"`
  expect refusal_after_grants(["refund b extra"])
    == `this customer has no earlier grant named "extra"`
  expect refusal_after_grants(["refund a u"]) == `this customer has no earlier grant named "u"`
  expect refusal_after_grants(["refund a welcome"])
    == `only a pack can be refunded, and not the trial "welcome"`
}

test "an extension names one of its customer's trials or packs, until it's canceled or refunded" {
  (name, verb, standing) = each(("welcome", "cancel", "canceled"), ("extra", "refund", "refunded"))
  (extend, close) = ("extend a {name} until 2027-01-09", "{verb} a {name}")
  expect refusal_after_grants([extend, close]) == "accepted"
  expect refusal_after_grants([close, extend]) == "\"{name}\" has already been {standing}"
  expect refusal_after_grants(["extend b extra until 2027-01-09"])
    == `this customer has no earlier grant named "extra"`
  expect refusal_after_grants(["extend a base until 2027-02-09"])
    == `only a trial or a pack can be extended, and not the allowance "base"`
}

test "an extension's day is no earlier than its line's, and later than the last day so far" {
  extend = "extend a extra until"
  expect refusal_after_grants(["{extend} 2027-01-05", "{extend} 2027-01-06"]) == "accepted"
  expect refusal_after_grants(["{extend} 2027-01-04"])
    == `"extra" can't be extended until 2027-01-04, which is before this line's date`

  day = each("2027-01-08", "2027-01-09")
  reason = "can't be extended until {day}, since its last day is already 2027-01-09"
  expect refusal_after_grants(["{extend} 2027-01-09", "{extend} {day}"]) == "\"extra\" {reason}"
  expect refusal_after_grants(["pack a more 1 until 2027-01-09", "extend a more until {day}"])
    == "\"more\" {reason}"
}

// Puts back the month ends that are left out between two others.
fn with_quiet_month_ends(entries: [Entry]) -> List<Event> {
  var events = List<Event>()
  for entry in entries {
    while events.last() is some(last)
        and last.action is :end_month
        and entry.event.action is :end_month {
      next = last.day.year_month().plus_months(1) else panic("tests stay near 2027")
      if next.last_day() >= entry.event.day { break }
      events.push(Event { day: next.last_day(), action: :end_month })
    }

    events.push(entry.event)
  }

  events
}

// Each of the ways in which Unicode ends a line.
table Ending          | text: Str  | is_read: Bool {
  lf                  | "\n"       | true
  cr_lf               | "\r\n"     | true
  cr_cr_lf            | "\r\r\n"   | true
  cr                  | "\r"       | false
  vertical_tab        | "\u{b}"    | false
  form_feed           | "\u{c}"    | false
  next_line           | "\u{85}"   | false
  line_separator      | "\u{2028}" | false
  paragraph_separator | "\u{2029}" | false
}

test "however a line ends, the next event is read or the log is refused" (
  steps: List<Step>,
  place: u8,
  is_after_comment: Bool,
  ending: Ending,
) {
  events = events_from([Step.use(1, :api)] + steps + [Step.use(1, :api)])
  var text = "", odd_at = Int(place) % (events.size - 1)
  for at, event in events {
    text.add(lines.format("acme", event))
    if at == odd_at and is_after_comment { text.add("\n# A note") }
    text.add(if at == odd_at { ending.text } else { "\n" })
  }

  if ending.is_read {
    expect with_quiet_month_ends(log_of(text.lines()).customers["acme"].entries) == events
  } else {
    expect log_of(text.lines()) fails BadLine { .. }
  }
}
