// How one event is written as a line of a log.
import time { Date }
import ./events { Action, Change, Correction, Event, Extension, Usage }
import ./grants { Allowance, Grant, Kind, Units }

// A month end has no customer, since it's for all of them.
pub data Line { customer: Text?, event: Event }

pub data BadLine { reason: Text }

// What the report says that a grant with no "for" pays for, so it can't also name one feature.
pub const every_feature = "anything"

type Words { words: List<Str>, at: Size = 0 }

fn Words.next(edit self, expected: Str) -> Text {
  word = @words.get(@at) else fail BadLine { reason: "expected {expected}, but the line ends" }
  @at += 1
  word
}

// Passes over the next word if it's this one.
fn Words.skip(edit self, keyword: Str) -> Bool {
  is_there = @words.get(@at) is some(word) and word == keyword
  if is_there { @at += 1 }
  is_there
}

fn unexpected(expected: Str, word: Str) -> BadLine {
  BadLine { reason: "expected {expected}, but found \"{word}\"" }
}

fn Words.keyword(edit self, keyword: Str) {
  word = @next("\"{keyword}\"")
  if word != keyword { fail unexpected("\"{keyword}\"", word) }
}

fn Words.date(edit self) -> Date {
  expected = "a date such as 2027-01-31"
  word = @next(expected)

  // The old meter's calendar has no year 0.
  if Date.parse(word) is some(date) and date.year > 0 { return date }
  fail unexpected(expected, word)
}

fn Words.units(edit self) -> Units {
  expected = "a whole number of units from 0 to {Int.max_value()}"
  word = @next(expected)
  if word.parse_digits(10) is some(number) and Units.of(number) is some(units) { return units }
  fail unexpected(expected, word)
}

// Reads the optional "for a,b". Features are sorted, so that equal sets of them compare as equal.
fn Words.features(edit self) -> List<Text> {
  if not @skip("for") { return [] }
  expected = "features such as export,search"
  word = @next(expected)
  var features: List<Text> = word.split(',').map(feature => "{feature}").sorted()
  if features.has("") { fail unexpected(expected, word) }
  if features.has(every_feature) {
    refusal = "\"{every_feature}\" can't be listed as a feature"
    fail BadLine { reason: "{refusal}, so leave \"for\" out if the grant pays for any" }
  }

  features.dedup()
  features
}

fn Words.rollover_cap(edit self) -> Units {
  if @skip("rollover") { @units() } else { 0 }
}

fn Words.allowance(edit self, take name: Text, units: Units) -> Allowance {
  Allowance { name, units, rollover_cap: @rollover_cap(), features: @features() }
}

fn Words.until(edit self) -> Date {
  @keyword("until")
  @date()
}

fn Words.grant(edit self, take name: Text, kind: Kind, units: Units, today: Date) -> Grant {
  last_day = @until()
  if last_day < today {
    fail BadLine { reason: "the {kind.name} expires before it's given" }
  }

  Grant { name, kind, last_day, left: units, features: @features() }
}

fn Words.usage(edit self, take name: Text, units: Units) -> Usage {
  @keyword("of")
  feature = @next("a feature")
  if feature.has(',') { fail unexpected("one feature", feature) }
  Usage { name, feature, units }
}

type Verb = allowance | trial | pack | use | correct | change | cancel | refund | extend

fn Words.customer_line(edit self, day: Date) -> Line {
  expected = "allowance, trial, pack, use, correct, change, cancel, refund, extend or month-end"
  word = @next(expected)
  verb = Verb.from_name(word) else fail unexpected(expected, word)
  customer = @next("a customer")
  name = @next("a name")
  action: Action = match verb {
    :allowance => :subscribe(@allowance(name, @units()))
    :trial => :give(@grant(name, :trial, @units(), day))
    :pack => :give(@grant(name, :pack, @units(), day))
    :use => :use(@usage(name, @units()))
    :correct => :correct(Correction { name, units: @units() })
    :change => :change(Change { name, units: @units(), rollover_cap: @rollover_cap() })
    :cancel => :cancel(name)
    :refund => :refund(name)
    :extend => :extend(Extension { name, last_day: @until() })
  }

  Line { customer, event: Event { day, action } }
}

fn is_line_break(char: Char) -> Bool { char is '\n'..='\r' | '\u{85}' | '\u{2028}' | '\u{2029}' }

// In a name, one of these would make a new name that looks just like the one that was meant.
fn is_invisible(char: Char) -> Bool {
  char.is_space() or char is '\u{200b}' | '\u{2060}' | '\u{feff}'
}

// Names are compared, and printed in the report.
fn check_chars(word: Str) {
  for char in word.chars {
    if char.is_unsafe_to_print() { fail BadLine { reason: "the line has a control character" } }
    if is_invisible(char) {
      code = Int(char).hex(4).upper_ascii()
      fail BadLine { reason: "the line has an invisible character, U+{code}" }
    }
  }
}

// Returns none for a blank line or a comment.
pub fn parse(bytes: [u8]) -> Line? {
  if bytes.trim().is_empty() { return none }
  if bytes.trim().starts_with("#") {
    // The log is only split at LF, so an event after any other break would be skipped too.
    if bytes.trim().utf8_lossy().chars.any(is_line_break) {
      fail BadLine { reason: "the comment has a line break that isn't LF or CR LF" }
    }

    return none
  }

  text = bytes.utf8() else fail BadLine { reason: "the line isn't UTF-8" }
  var words = Words { words: text.words().list() }
  for word in words.words { check_chars(word) }

  day = words.date()
  line = if words.skip("month-end") {
    Line { customer: none, event: Event { day, action: :end_month } }
  } else {
    words.customer_line(day)
  }

  if words.words.get(words.at) is some(extra) { fail unexpected("the end of the line", extra) }
  line
}

pub fn format(customer: Str, event: Event) -> Text {
  rest = match event.action {
    :subscribe(terms) => {
      rollover = capped_at(terms.rollover_cap)
      "allowance {customer} {terms.name} {terms.units}{rollover}{limited_to(terms.features)}"
    }
    :give(grant) => {
      terms = "until {grant.last_day}{limited_to(grant.features)}"
      "{grant.kind.name} {customer} {grant.name} {grant.left} {terms}"
    }
    :use(usage) => "use {customer} {usage.name} {usage.units} of {usage.feature}"
    :correct(correction) => "correct {customer} {correction.name} {correction.units}"
    :change(change) => {
      "change {customer} {change.name} {change.units}{capped_at(change.rollover_cap)}"
    }
    :cancel(name) => "cancel {customer} {name}"
    :refund(name) => "refund {customer} {name}"
    :extend(extension) => "extend {customer} {extension.name} until {extension.last_day}"
    :end_month => "month-end"
  }

  "{event.day} {rest}"
}

fn capped_at(cap: Units) -> Text {
  if cap > 0 { " rollover {cap}" } else { "" }
}

fn limited_to(features: [Text]) -> Text {
  if features.is_empty() { "" } else { " for {features.join(",")}" }
}
