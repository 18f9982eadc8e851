// Runs one customer's part of a log through both meters, and notes where they part.
import tasks
import time { YearMonth }
import ./event_log { Customer, Entry }
import ./events { Bill }
import ./meters { Bills, Meters, Statements }
import ./witness { Witness }

pub data Outcome {
  difference: Difference?,
  months: List<BilledMonth>,  // Any that's missing between two of them was quiet.
  last_entry: Entry,
  closing: Statements,
  closing_witness: Witness?,  // It's only sought if none was found for the first difference.
}

// The first entry after which the holdings differed, and what they were then.
pub type Difference {
  pub readonly entry: Entry,
  pub readonly statements: Statements,
  pub readonly witness: Witness?,
}
  claim @statements.holdings_differ()

pub data BilledMonth { month: YearMonth, bills: Bills }

pub fn run(customer: Customer) -> Outcome {
  // The verdict is given the bills of every month end among the customer's entries.
  claim if succeeds {
    result.months.map(billed => billed.month)
      == customer.entries
        .filter(entry => entry.event.action is :end_month)
        .map(entry => entry.event.day.year_month())
  }

  last_entry = customer.entries.last() else panic("a customer comes from a line")
  var meters = Meters.open(customer.entries[0].event.day)
  var difference: Difference? = none, months = List<BilledMonth>()
  for entry in customer.entries {
    _ = tasks.yield_now()  // A development build warns of an isolated task that never does this.
    if meters.apply(entry.event) is some(bills) {
      months.push(BilledMonth { month: entry.event.day.year_month(), bills })
    }

    if difference is not none { continue }
    statements = meters.statements()
    if statements.holdings_differ() {
      difference = Difference { entry, statements, witness: witness.find(meters, customer) }
    }
  }

  // A harmless first difference mustn't hide a later one.
  closing = meters.statements()
  searches_again = difference is some(first)
    and first.witness is none
    and first.entry.line_number < last_entry.line_number
    and closing.holdings_differ()
  closing_witness = if searches_again { witness.find(meters, customer) } else { none }
  Outcome { difference, months, last_entry, closing, closing_witness }
}

// With the quiet months too, which bill nothing in either meter.
pub fn Outcome.every_month(self) -> List<BilledMonth> {
  (some(first), some(last)) = (@months.first(), @months.last()) else return []
  billed = Map.of(@months, each => (each.month, each.bills))
  nothing = Bill { excess: 0, adjustment: 0 }
  first.month.through(last.month).map(month => {
    BilledMonth { month, bills: billed.get(month) else Bills { older: nothing, newer: nothing } }
  })
}

// A correction can make the bills differ though the holdings never did, so both are asked.
pub fn Outcome.agrees(self) -> Bool {
  claim result
    == (@difference is none
      and every billed in @months { billed.bills.older == billed.bills.newer }
      and @closing.older.due == @closing.newer.due)

  @difference is none
    and not @months.any(billed => billed.bills.differ())
    and not @closing.due().differ()
}
