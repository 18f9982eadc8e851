// Puts what the shadow run found into words.
import unicode
import ./events { Bill, Statement }
import ./grants { Grant, Units }
import ./lines
import ./meters { Bills, Statements }
import ./searches { Difference }
import ./shadow { Outcome }
import ./witness { Witness }

// Customers who differ come first, in the order in which their holdings parted.
pub fn write(outcomes: Map<Text, Outcome>, shows_all: Bool) -> Text {
  var shown = outcomes.filter_map((customer, outcome) => {
    if shows_all or not outcome.agrees() { some((customer, outcome)) } else { none }
  })

  shown.sort_by(
    ((_, outcome)) => (outcome.differences.is_empty(), outcome.agrees(), parted_at(outcome))
  )

  var text = ""
  for (customer, outcome) in shown { text.add("{section(customer, outcome, shows_all)}\n") }
  differing = outcomes.count((_, outcome) => not outcome.agrees())
  customers = outcomes.size.with_noun("customer", "customers")
  if differing == 0 { return text + "The meters agree on {customers}.\n" }
  text + "The meters differ on {differing} of {customers}.\n"
}

fn parted_at(outcome: Outcome) -> Size { outcome.differences.first()?.entry.line_number else 0 }

fn section(customer: Str, outcome: Outcome, shows_all: Bool) -> Text {
  var paragraphs = List<Text>()
  if outcome.differences.is_empty() { paragraphs.push("{customer}: the holdings never differ.\n") }
  for at, difference in outcome.differences {
    paragraphs.push(describe_difference(customer, difference, is_first: at == 0))
  }

  paragraphs.push(indented(describe_bills(outcome, shows_all)))
  if shows_all { paragraphs.push(indented(describe_closing(outcome))) }
  paragraphs.join("\n")
}

fn describe_difference(customer: Str, difference: Difference, is_first: Bool) -> Text {
  line_number = difference.entry.line_number
  table = indented(holdings_table(difference.statements))
  holdings = if is_first {
    line = indented(indented(lines.format(customer, difference.entry.event)))
    "{customer}: the holdings first differ after line {line_number}.\n{line}\n{table}"
  } else {
    indented("The holdings also differ after line {line_number}, this customer's last:\n{table}")
  }

  outlook = if difference.witness is some(witness) {
    describe_witness(customer, line_number, witness)
  } else {
    "No further usage was found that would show this on a bill.\n"
  }

  "{holdings}\n{indented(outlook)}"
}

fn describe_witness(customer: Str, line_number: Size, witness: Witness) -> Text {
  var text = if witness.events.any(event => event.action is :use(_)) {
    "This would show on a bill if the log went on from line {line_number} with:\n"
  } else {
    "It takes no further usage for the bills to differ, if line {line_number} is followed by:\n"
  }

  for event in witness.events { text.add(indented(lines.format(customer, event))) }
  month_end = witness.events.last() else panic("a bill comes from a month end")
  table = bills_table([("{month_end.day.year_month()}", witness.bills)])
  "{text}The bill would then be, in excess units:\n{table}"
}

fn holdings_table(statements: Statements) -> Text {
  var left = Map<Grant, (Units, Units)>()
  for grant in statements.newer.grants { left[emptied(grant)] = (0, grant.left) }
  for grant in statements.older.grants { left.get_or_insert(emptied(grant), (0, 0)).0 = grant.left }

  var rows: List<List<Text>> = [["grant", "kind", "pays for", "last day", "old", "new"]]
  for row in left.entry_list().sorted_by(row => row.key.last_day) {
    grant = row.key
    (older, newer) = row.value
    features = if grant.features.is_empty() {
      lines.every_feature
    } else {
      grant.features.join(",")
    }

    var cells: List<Text> = [grant.name, grant.kind.name, features, "{grant.last_day}"]
    cells.append(["{older}", "{newer}"])
    if older != newer { cells.push("*") }
    rows.push(cells)
  }

  unicode.format_table(rows, [:left, :left, :left, :left, :right, :right])
}

// What's the same about a grant in both meters.
fn emptied(grant: Grant) -> Grant { Grant { ..grant, left: 0 } }

fn describe_bills(outcome: Outcome, shows_all: Bool) -> Text {
  months = if shows_all { outcome.every_month() } else { outcome.months }
  var labeled: List<(Text, Bills)> = months.map(billed => ("{billed.month}", billed.bills))
  labeled.push(("not billed yet", outcome.closing.due()))
  if not shows_all { labeled.retain(((_, bills)) => bills.differ()) }
  if labeled.is_empty() { return "No bill in the log differs.\n" }

  heading = if shows_all { "The log's bills" } else { "The log's bills that differ" }
  "{heading}, in excess units:\n{bills_table(labeled)}"
}

fn bills_table(labeled: [(Text, Bills)]) -> Text {
  var rows: List<List<Text>> = [["month", "old", "new"]]
  for (label, bills) in labeled { rows.push([label, amount(bills.older), amount(bills.newer)]) }
  indented(unicode.format_table(rows, [:left, :right, :right]))
}

fn amount(bill: Bill) -> Text {
  var text = "{bill.excess}"
  sign = if bill.adjustment > 0 { "+" } else { "" }
  if bill.adjustment != 0 { text.add(" ({sign}{bill.adjustment} for earlier months)") }
  if bill.refunded != 0 { text.add(" ({bill.refunded} refunded)") }
  text
}

fn describe_closing(outcome: Outcome) -> Text {
  rows: List<List<Text>> = [
    ["meter", "granted", "used", "expired", "remaining"],
    totals_row("old", outcome.closing.older),
    totals_row("new", outcome.closing.newer),
  ]
  totals = unicode.format_table(rows, [:left, :right, :right, :right, :right])
  heading = "After line {outcome.last_entry.line_number}, this customer's last:\n"
  heading + indented("{holdings_table(outcome.closing)}\n{totals}")
}

fn totals_row(meter: Str, books: Statement) -> List<Text> {
  [meter, "{books.granted}", "{books.used}", "{books.expired}", "{books.remaining()}"]
}

fn indented(text: Str) -> Text {
  text.lines().map(line => if line.is_empty() { "\n" } else { "  {line}\n" }).join("")
}
