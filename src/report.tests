import ./helpers { events_in, outcome_of, report_of }

fn report_on(texts: [Text]) -> Text { report_of(outcome_of(events_in(texts)), shows_all: true) }

// It takes the words from the report, so it holds whatever the report calls an unlimited grant.
test "what a report says that a grant pays for means the same in a log, or is refused" {
  given = each("allowance a g 50", "trial a g 50 until 2027-01-20", "pack a g 50 until 2027-01-20")
  scope = each("", " for api", " for api,search")
  grant = "2027-01-01 {given}"
  row = report_on(["{grant}{scope}"]).lines().first_where(text => text.trim().starts_with("g "))
  pays_for = row?.words().get(2) else panic("the report lists the grant")

  // A feature that's added to the list mustn't take any away.
  listed = each("{pays_for}", "{pays_for},unused", "unused,{pays_for}")
  use = "2027-01-02 use a u 80 of {each("api", "search", "export")}"
  copied = report_on(["{grant} for {listed}", use]) catch _ {
    expect scope == ""
    return
  }

  expect bills_in(copied) == bills_in(report_on(["{grant}{scope}", use]))
}

fn bills_in(report: Str) -> Text { report.cut_text("After line").0 }
