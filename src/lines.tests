import ./helpers { Step, date, events_from }

test "a line that's written reads back the same" (steps: List<Step>) {
  for event in events_from(steps) {
    line = parse(format("acme", event)) else panic("it isn't blank")
    expect line.event == event
    expect line.customer == if event.action is :end_month { none } else { some("acme") }
  }
}

test "spacing is free, and features are a set" {
  line = parse("  2027-01-03\ttrial  acme welcome 50 until 2027-01-20 for b,a,b ")
  grant = Grant {
    name: "welcome",
    kind: :trial,
    features: ["a", "b"],
    last_day: date("2027-01-20"),
    left: 50,
  }

  expect line?.event == Event { day: date("2027-01-03"), action: :give(grant) }
}

test "blank lines and comments hold no event" { expect parse(each("", " \t", " # note")) is none }

test "a comment may have tabs, and needn't be UTF-8" {
  expect parse(concat(["#\tcaf", [0xe9, 0x85], " closed"])) is none
}

fn refusal(bytes: [u8]) -> Text {
  _ = parse(bytes) catch e { return e.reason }
  "accepted"
}

test "a bad line is refused with its reason" {
  expect refusal([0xff]) == "the line isn't UTF-8"
  expect refusal(concat(["2027-01-01 use a", [27], " u 1 of f"]))
    == "the line has a control character"
  expect refusal(each("2027-02-30 month-end", "0000-01-31 month-end"))
    .starts_with("expected a date")
  expect refusal("2027-01-01 rollover a r 1").starts_with("expected allowance, trial")
  expect refusal("2027-01-01 use a u 1") == `expected "of", but the line ends`
  expect refusal("2027-01-01 use a u 1 for f") == `expected "of", but found "for"`
  expect refusal("2027-01-01 use a u 1 of f,g") == `expected one feature, but found "f,g"`
  expect refusal("2027-01-01 allowance a b 1 for f,").starts_with("expected features")
  expect refusal("2027-01-02 pack a p 1 until 2027-01-01") == "the pack expires before it's given"
  expect refusal("2027-01-01 change a b 1 for f") == `expected the end of the line, but found "for"`
  expect refusal("2027-01-01 refund a p 5") == `expected the end of the line, but found "5"`
  expect refusal("2027-01-01 extend a p 2027-01-09") == `expected "until", but found "2027-01-09"`
  expect refusal("2027-01-01 extend a p until 2027-01-09 for f")
    == `expected the end of the line, but found "for"`
  expect refusal("2027-01-31 month-end a") == `expected the end of the line, but found "a"`
}

test "units are whole numbers that fit an Int" {
  expect refusal("2027-01-01 correct a u 9223372036854775807") == "accepted"
  units = each("-1", "1.5", "9223372036854775808", "99999999999999999999999")
  expect refusal("2027-01-01 correct a u {units}").starts_with("expected a whole number")
}

// Every blank character but ASCII's own. The two joiners are left out, since some scripts need
// them.
fn other_blanks() -> List<Char> {
  var blanks = List<Char>()
  for code in 0x80..0x10000 {
    char = Char.of(u32(code)) else continue
    if "{char}".is_blank() and char is not '\u{200c}' | '\u{200d}' { blanks.push(char) }
  }

  blanks
}

test "a blank that isn't ASCII is refused, wherever it is in a line" {
  line =
    each("2027-01-03 trial acme welcome 50 until 2027-01-20 for a,b", "2027-01-03 use a u 1 of f")
  for blank in other_blanks() {
    for at in 0..=line.size {
      expect parse("{line[..at]}{blank}{line[at..]}") fails BadLine { .. }
    }
  }
}

test "a name may be in any script" {
  name = each("客户", "café", "می\u{200c}شود", "👩\u{200d}💻")
  expect parse("2027-01-03 use {name} u 1 of f")?.customer == name
}
