// Decides which of a customer's differences in holdings are searched for usage, and reported.
import ./event_log { Customer, Entry }
import ./meters { Meters, Statements }
import ./witness { Witness }

// An entry after which the holdings differed, what they were, and any usage that would show it.
pub type Difference {
  pub readonly entry: Entry,
  pub readonly statements: Statements,
  pub readonly witness: Witness?,
}
  claim @statements.holdings_differ()

// The first difference is always reported, whether or not usage is found for it.
pub fn after_entry(edit noted: List<Difference>, entry: Entry, meters: Meters, customer: Customer) {
  if not noted.is_empty() { return }
  if search(entry, meters.statements(), meters, customer) is some(first) { noted = [first] }
}

// A harmless first difference mustn't hide a later one. So a difference after the customer's last
// entry is searched too, and is reported if usage is found for it.
pub fn after_last_entry(
  edit noted: List<Difference>,
  entry: Entry,
  closing: Statements,
  meters: Meters,
  customer: Customer,
) {
  [first] = noted else return
  if first.witness is not none or first.entry.line_number == entry.line_number { return }
  last = search(entry, closing, meters, customer) else return
  if last.witness is not none { noted.push(last) }
}

// Returns none if the holdings are the same.
fn search(
  entry: Entry,
  take statements: Statements,
  meters: Meters,
  customer: Customer,
) -> Difference? {
  if not statements.holdings_differ() { return none }
  Difference { entry, statements, witness: witness.find(meters, customer) }
}
