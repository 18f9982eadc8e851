import ./account { Account }
import ./events { Bill, Event, Statement }
import ./helpers { Step, customer_with, events_from, events_in }
import ./meters { OldMeterFailed }
import ./old_meter { OldAccount, OldMeter }

fn outcome_of(texts: [Str]) -> Outcome {
  run(customer_with(events_in(texts)) else panic("the test has a customer"))
}

test "the first difference is kept, even if the holdings come together again" {
  outcome = outcome_of([
    "2027-01-01 allowance a base 10",
    "2027-01-02 use a one 1 of api",
    "2027-01-03 trial a welcome 10 until 2027-01-20",
    "2027-01-04 use a two 1 of api",
    "2027-01-05 use a three 99 of api",
  ])
  expect outcome.difference?.entry.line_number == 4
  expect not outcome.closing.holdings_differ() and not outcome.agrees()
}

test "a correction can change what's owed while the holdings never differ" {
  outcome = outcome_of([
    "2027-01-01 allowance a base 10",
    "2027-01-01 trial a welcome 10 until 2027-01-20",
    "2027-01-02 use a one 0 of api",
    "2027-01-25 use a two 10 of api",
    "2027-01-26 correct a one 10",
  ])
  expect outcome.difference is none and not outcome.agrees()
  expect (outcome.closing.older.due.excess, outcome.closing.newer.due.excess) == (10, 0)
}

fn holdings(statement: Statement) -> List<Text> {
  statement.grants.map(grant => "{grant.name} {grant.kind.name} {grant.left}").sorted()
}

test "the difference is at the first line after which the meters hold different units" (
  steps: List<Step>,
) {
  customer = customer_with(events_from(steps)) else return
  var older = OldAccount.open(), newer = Account.open(customer.entries[0].event.day)
  var differing = List<Size>()
  for entry in customer.entries {
    _ = older.apply(entry.event)
    _ = newer.apply(entry.event)
    if holdings(older.statement()) != holdings(newer.statement()) {
      differing.push(entry.line_number)
    }
  }

  expect run(customer).difference?.entry.line_number == differing.min()
}

test "an old meter whose books don't add up isn't believed" {
  due = Bill { excess: 0, adjustment: 0 }
  OldMeter.statement.answer_next(Statement { grants: [], granted: 1, used: 0, expired: 0, due })
  expect outcome_of(["2027-01-01 allowance a base 1"]) fails OldMeterFailed { .. }
}
