import ./helpers { Step, customer_with, events_from, events_in, many_steps }
import ./lines
import ./shadow { Outcome }

fn outcome_of(events: [Event]) -> Outcome {
  shadow.run(customer_with(events) else panic("the test has a customer"))
}

// The further lines, and then each meter's excess on the last bill.
fn found_for(texts: [Str]) -> List<Text> {
  difference = outcome_of(events_in(texts)).difference else return ["no difference"]
  witness = difference.witness else return ["not found"]
  witness.events.map(event => lines.format("a", event))
    + ["old {witness.bills.older.excess}, new {witness.bills.newer.excess}"]
}

test "a difference between packs shows once the sooner one has expired" {
  expect found_for([
    "2027-01-01 pack a long 10 until 2027-12-31",
    "2027-01-01 pack a short 10 until 2027-02-14",
    "2027-01-02 use a probe-1 4 of api",
  ])
    == [
      "2027-01-31 month-end",
      "2027-02-15 use a probe-2 10 of api",
      "2027-02-28 month-end",
      "old 4, new 0",
    ]
}

test "the new meter's bill can be the higher one" {
  expect found_for([
    "2027-01-01 allowance a base 10 for other",
    "2027-01-01 pack a general 10 until 2027-01-20",
    "2027-01-02 use a u 4 of other",
  ]) == ["2027-01-02 use a probe-1 10 of yet-other", "2027-01-31 month-end", "old 0, new 4"]
}

test "a difference that the rollover cap would wipe out shows after the allowance is spent" {
  expect found_for([
    "2027-01-01 allowance a base 100 rollover 50",
    "2027-01-31 month-end",
    "2027-02-10 use a u 10 of api",
  ])
    == [
      "2027-02-10 use a probe-1 90 of api",
      "2027-02-28 month-end",
      "2027-03-01 use a probe-2 150 of api",
      "2027-03-31 month-end",
      "old 50, new 0",
    ]
}

test "no usage is added when a correction has made the bills differ already" {
  expect found_for([
    "2027-01-01 allowance a base 10",
    "2027-01-01 trial a welcome 10 until 2027-01-20",
    "2027-01-02 use a one 0 of api",
    "2027-01-25 use a two 5 of api",
    "2027-01-26 correct a one 10",
  ]) == ["2027-01-31 month-end", "old 5, new 0"]
}

test "a probe that's too large for one line takes two" {
  most = Int.max_value()
  expect found_for([
    "2027-01-01 pack a long {most} until 2027-12-31",
    "2027-01-01 pack a longer 7 until 2028-12-31",
    "2027-01-01 pack a short 1 until 2027-01-02",
    "2027-01-02 use a u 1 of api",
  ])
    == [
      "2027-01-03 use a probe-1 {most} of api",
      "2027-01-03 use a probe-2 7 of api",
      "2027-01-31 month-end",
      "old 1, new 0",
    ]
}

test "nothing is found if it could only show on a bill after the calendar's end" {
  expect found_for([
    "9999-10-01 pack a long 10 until 9999-12-31",
    "9999-10-01 pack a short 10 until 9999-12-15",
    "9999-10-02 use a u 4 of api",
  ]) == ["not found"]
}

test "each difference gets further lines, which as a log give the bills that were reported" (
  steps: List<Step>,
) {
  expect_true_witness(steps)
}

test "so does a difference that comes late in a long log" (seed: u64) {
  // Uses of nothing let grants pile up before the meters have a choice to make.
  var steps = many_steps(seed)
  for edit step in steps[..80] {
    if step is :use(_, _) | :correct(_, _) { step = :use(0, :api) }
  }

  expect_true_witness(steps)
}

fn expect_true_witness(steps: [Step]) {
  events = events_from(steps)
  difference = shadow.run(customer_with(events) else return).difference else return
  witness = difference.witness else panic("the search missed a difference")
  continued = outcome_of(events[..difference.entry.line_number] + witness.events)
  expect continued.months.last()?.bills == witness.bills
}
