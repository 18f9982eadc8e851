import ./events { Action, Change, Extension, Usage }
import ./grants { Grant, Kind }
import ./helpers { Step, date, events_from, many_steps, pack }

fn Account.on(edit self, day: Str, action: Action) -> Bill? {
  @apply(Event { day: date(day), action })
}

// An account with a pack of 100 units, which paid for "first" and left 50 of "second" as excess.
fn overdrawn() -> Account {
  var account = Account.open(date("2027-01-01"))
  _ = account.on("2027-01-01", :give(pack("pack", 100, "2027-01-20")))
  _ = account.on("2027-01-02", :use(Usage { name: "first", feature: "api", units: 100 }))
  _ = account.on("2027-01-03", :use(Usage { name: "second", feature: "api", units: 50 }))
  account
}

test "excess use is billed once" {
  var account = overdrawn()
  expect account.on("2027-01-31", :end_month) == Bill { excess: 50, adjustment: 0 }
  expect account.on("2027-02-28", :end_month) == Bill { excess: 0, adjustment: 0 }
}

test "units that a correction frees pay for later excess use" {
  var account = overdrawn()
  _ = account.on("2027-01-04", :correct(Correction { name: "first", units: 20 }))
  expect account.journal.wallet.grants[0].left == 30
  expect account.due() == Bill { excess: 0, adjustment: 0 }
}

test "a correction to a billed month adjusts the next bill, and revives no expired grant" {
  var account = overdrawn()
  _ = account.on("2027-01-31", :end_month)
  _ = account.on("2027-02-02", :correct(Correction { name: "first", units: 20 }))
  expect account.journal.wallet.grants.is_empty() and account.journal.wallet.expired == 30
  expect account.on("2027-02-28", :end_month) == Bill { excess: 0, adjustment: -50 }

  _ = account.on("2027-03-02", :correct(Correction { name: "first", units: 60 }))
  expect account.on("2027-03-31", :end_month) == Bill { excess: 0, adjustment: 10 }
}

// A slow model, which has a token for each unit and spends them one at a time.
data Token { name: Text, kind: Kind, features: List<Text>, last_day: Date, cap: Int }

// Each month, an allowance gives this many of its token.
data Monthly { token: Token, count: Int }

data Model {
  tokens: List<Token> = [],
  lapsed: List<Token> = [],  // Those whose last day has passed.
  monthly: Map<Text, Monthly> = Map(),
  given_this_month: List<Text> = [],  // The name of each token.
  granted: Int = 0,
  expired: Int = 0,
  refunded: Int = 0,
  excess_by_month: List<Int> = [0],
}

fn Model.add(edit self, token: Token, count: Int) {
  for _ in 0..count { @tokens.push(token) }
  @given_this_month.grow_by(count, token.name)
  @granted += count
}

fn Model.expire_before(edit self, day: Date) {
  @expired += @tokens.count(token => token.last_day < day)
  @lapsed.append(@tokens.filter(token => token.last_day < day))
  @tokens.retain(token => token.last_day >= day)
}

fn Model.spend_one(edit self, feature: Str) {
  best = @tokens
    .filter(token => token.features.is_empty() or token.features.has(feature))
    .min_by(token => {
      breadth = if token.features.is_empty() { 99 } else { token.features.size }
      age = token.name.trim_prefix("n").to_int() else panic("generated names are numbered")
      (token.last_day, token.cap > 0, breadth, Int(token.kind), age)
    })
    .map(token => copy token)
  if best is some(token) {
    _ = @tokens.remove(@tokens.find(token) else panic("it was just chosen"))
  } else {
    @excess_by_month[@excess_by_month.size - 1] += 1
  }
}

fn Model.change(edit self, change: Change, day: Date) {
  last_day = day.year_month().last_day()
  changed = Token { ..@monthly[change.name].token, last_day, cap: change.rollover_cap }
  @monthly[change.name] = Monthly { token: changed, count: change.units }
  while @given_this_month.count(name => name == change.name) < change.units { @add(changed, 1) }
  for edit token in @tokens {
    if token.name == change.name and token.kind is :allowance { token.cap = change.rollover_cap }
  }
}

fn Model.cancel(edit self, name: Str) {
  @monthly.retain((each, _) => each != name)
  for edit token in @tokens {
    if token.name == name { token.cap = 0 }
  }

  @expired += @tokens.count(token => token.name == name and token.kind is :trial)
  @tokens.retain(token => token.name != name or token.kind is not :trial)
}

fn Model.refund(edit self, name: Str) {
  while @tokens.find_where(token => token.name == name) is some(at) {
    _ = @tokens.remove(at)
    @granted -= 1
    @refunded += 1
  }
}

fn Model.extend(edit self, extension: Extension) {
  while @lapsed.find_where(token => token.name == extension.name) is some(at) {
    @tokens.push(@lapsed.remove(at))
    @expired -= 1
  }

  for edit token in @tokens {
    if token.name == extension.name { token.last_day = extension.last_day }
  }
}

fn Model.end_month(edit self, day: Date) {
  first_day = day.plus_days(1) else panic("tests stay near 2027")
  last_day = first_day.year_month().last_day()
  var rolled = Map<Text, Int>()
  for edit token in @tokens {
    if rolled.get_or_insert(token.name, 0) >= token.cap { continue }
    rolled.increment(token.name)
    token = Token { ..token, kind: :rollover, last_day, cap: 0 }
  }

  @expire_before(first_day)
  @given_this_month.clear()
  for _, monthly in copy @monthly { @add(Token { ..monthly.token, last_day }, monthly.count) }
  @excess_by_month.push(0)
}

// Runs the events as if each use had been recorded with its last correction's units.
fn model_of(events: [Event]) -> Model {
  var model = Model {}, corrected = Map<Text, Int>()
  for event in events {
    if event.action is :correct(correction) { corrected[correction.name] = correction.units }
  }

  for event in events {
    model.expire_before(event.day)
    match event.action {
      :subscribe(terms) => {
        token = Token {
          name: terms.name,
          kind: :allowance,
          features: terms.features,
          last_day: event.day.year_month().last_day(),
          cap: terms.rollover_cap,
        }

        model.add(token, terms.units)
        model.monthly[terms.name] = Monthly { token, count: terms.units }
      }
      :give(grant) => {
        Grant { name, kind, features, last_day, left, .. } = grant
        model.add(Token { name, kind, features, last_day, cap: 0 }, left)
      }
      :use(usage) => {
        for _ in 0..(corrected.get(usage.name) else usage.units) { model.spend_one(usage.feature) }
      }
      :correct(_) => {}
      :change(change) => model.change(change, event.day)
      :cancel(name) => model.cancel(name)
      :refund(name) => model.refund(name)
      :extend(extension) => model.extend(extension)
      :end_month => model.end_month(event.day)
    }
  }

  model
}

test "an account agrees with a model that spends one unit at a time" (steps: List<Step>) {
  expect_same_as_model(steps)
}

test "an account agrees with the unit-by-unit model in a long log" (seed: u64) {
  expect_same_as_model(many_steps(seed))
}

fn expect_same_as_model(steps: [Step]) {
  events = events_from(steps)
  var account = Account.open(date("2027-01-01"), checkpoint_gap: each(3, 64)), bills = List<Bill>()
  for event in events {
    if account.apply(event) is some(bill) { bills.push(bill) }
  }

  model = model_of(events)
  expect account.journal.wallet.granted == model.granted
    and account.journal.wallet.expired == model.expired
  expect account.journal.wallet.grants.sum(grant => grant.left) == model.tokens.size
  for grant in account.journal.wallet.grants {
    expect grant.left == model.tokens.count(token => {
      (token.name, token.kind, token.last_day) == (grant.name, grant.kind, grant.last_day)
    })
  }

  due = account.due()
  expect due.excess == model.excess_by_month[model.excess_by_month.size - 1]
  bills.push(due)
  expect bills.sum(bill => bill.excess + bill.adjustment) == model.excess_by_month.sum()
  expect bills.sum(bill => bill.refunded) == model.refunded
}
