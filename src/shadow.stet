// Runs one customer's part of a log through both meters, and notes where they part.
import tasks
import time { YearMonth }
import ./event_log { Customer, Entry }
import ./events { Bill }
import ./meters { Bills, Meters, Statements }
import ./searches { Difference }

pub data Outcome {
  differences: List<Difference>,  // The first, and then the last entry's if only it has usage.
  months: List<BilledMonth>,      // Any that's missing between two of them was quiet.
  last_entry: Entry,
  closing: Statements,
}

pub data BilledMonth { month: YearMonth, bills: Bills }

pub fn run(customer: Customer) -> Outcome {
  // The verdict is given the bills of every month end among the customer's entries.
  claim if succeeds {
    result.months.map(billed => billed.month)
      == customer.entries
        .filter(entry => entry.event.action is :end_month)
        .map(entry => entry.event.day.year_month())
  }

  last_entry = customer.entries.last() else panic("a customer comes from a line")
  var meters = Meters.open(customer.entries[0].event.day)
  var differences = List<Difference>(), months = List<BilledMonth>()
  for entry in customer.entries {
    _ = tasks.yield_now()  // A development build warns of an isolated task that never does this.
    if meters.apply(entry.event) is some(bills) {
      months.push(BilledMonth { month: entry.event.day.year_month(), bills })
    }

    searches.after_entry(edit differences, entry, meters, customer)
  }

  closing = meters.statements()
  searches.after_last_entry(edit differences, last_entry, closing, meters, customer)
  Outcome { differences, months, last_entry, closing }
}

// With the quiet months too, which bill nothing in either meter.
pub fn Outcome.every_month(self) -> List<BilledMonth> {
  (some(first), some(last)) = (@months.first(), @months.last()) else return []
  billed = Map.of(@months, each => (each.month, each.bills))
  nothing = Bill { excess: 0, adjustment: 0 }
  first.month.through(last.month).map(month => {
    BilledMonth { month, bills: billed.get(month) else Bills { older: nothing, newer: nothing } }
  })
}

// A correction can make the bills differ though the holdings never did, so both are asked.
pub fn Outcome.agrees(self) -> Bool {
  claim result
    == (@differences.is_empty()
      and every billed in @months { billed.bills.older == billed.bills.newer }
      and @closing.older.due == @closing.newer.due)

  @differences.is_empty()
    and not @months.any(billed => billed.bills.differ())
    and not @closing.due().differ()
}
