// The old and the new meter side by side, for one customer. Every event goes to both.
import time { Date }
import ./account { Account }
import ./events { Bill, Event, Statement }
import ./old_meter { OldAccount }

pub type Meters { older: OldAccount, newer: Account }

pub data Bills { older: Bill, newer: Bill }
pub data Statements { older: Statement, newer: Statement }

pub data OldMeterFailed { reason: Text }

pub fn Meters.open(day: Date) -> Meters {
  Meters { older: OldAccount.open(), newer: Account.open(day) }
}

pub fn Meters.fork(self) -> Meters { Meters { older: @older.fork(), newer: @newer } }

// The earliest day that the next event may have.
pub fn Meters.today(self) -> Date { @newer.today() }

// Returns the bills, if the event is a month end.
pub fn Meters.apply(edit self, event: Event) -> Bills? {
  claim if succeeds { (result is not none) == (event.action is :end_month) }

  old_bill = @older.apply(event) catch e { fail OldMeterFailed { reason: e.message } }
  newer = try @newer.apply(event)
  older = old_bill else fail OldMeterFailed { reason: "it gave no bill on {event.day}" }
  Bills { older, newer }
}

pub fn Meters.statements(self) -> Statements {
  // Nothing is proved about Python, so its books are checked here before anything relies on them.
  claim if succeeds { result.older.adds_up() }

  older = @older.statement() catch e { fail OldMeterFailed { reason: e.message } }
  if not older.adds_up() {
    fail OldMeterFailed { reason: "its units granted aren't those used, expired and remaining" }
  }

  Statements { older, newer: @newer.statement() }
}

pub fn Bills.differ(self) -> Bool { @older != @newer }

// The meters list their grants in different orders, which isn't a difference in holdings.
pub fn Statements.holdings_differ(self) -> Bool {
  claim result
    == (any grant in @older.grants { not @newer.grants.has(grant) }
      or any grant in @newer.grants { not @older.grants.has(grant) })

  @older.grants != @newer.grants and Set.of(@older.grants) != Set.of(@newer.grants)
}

pub fn Statements.due(self) -> Bills { Bills { older: @older.due, newer: @newer.due } }
