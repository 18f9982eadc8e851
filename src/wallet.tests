import ./helpers { date, pack }

fn wallet_with(grants: [Grant]) -> Wallet {
  var wallet = Wallet(date("2027-01-01"))
  for grant in grants { wallet.give(grant) }
  wallet
}

fn Wallet.summary(self) -> Text { @grants.map(grant => "{grant.name}={grant.left}").join(" ") }

test "the grant that expires soonest pays first, and then the next" {
  var wallet = wallet_with([pack("june", 10, "2027-06-30"), pack("march", 10, "2027-03-31")])
  wallet.pay("api", 13)
  expect wallet.summary() == "march=0 june=7"
  expect wallet.used == 13 and wallet.excess == 0
}

test "a limited grant pays only for its features" {
  var wallet = wallet_with([
    pack("limited", 10, "2027-01-10", ["export", "search"]),
    pack("general", 5, "2027-06-30"),
  ])
  wallet.pay("api", 8)
  expect wallet.summary() == "limited=10 general=0" and wallet.excess == 3
  wallet.pay("search", 8)
  expect wallet.summary() == "limited=2 general=0" and wallet.excess == 3
}

test "a grant pays on its last day, and then what's left expires" {
  var wallet = wallet_with([pack("short", 10, "2027-01-10")])
  wallet.advance(date("2027-01-10"))
  wallet.pay("api", 4)
  wallet.advance(date("2027-01-11"))
  wallet.pay("api", 1)
  expect (wallet.granted, wallet.used, wallet.expired, wallet.excess) == (10, 4, 6, 1)
}

test "in a tie the narrower grant pays first, then a trial, then the older one" {
  var wallet = wallet_with([
    pack("older", 1, "2027-01-10"),
    pack("newer", 1, "2027-01-10"),
    Grant { ..pack("trial", 1, "2027-01-10"), kind: :trial },
    pack("two", 1, "2027-01-10", ["api", "search"]),
    pack("one", 1, "2027-01-10", ["api"]),
  ])
  wallet.pay("api", 4)
  expect wallet.summary() == "one=0 two=0 trial=0 older=0 newer=1"
}

test "totals may be larger than an Int" {
  most = Int.max_value()
  var wallet = wallet_with([pack("a", most, "2027-01-10"), pack("b", most, "9999-12-31")])
  for _ in 0..4 { wallet.pay("api", most) }
  expect wallet.used == i128(most) * 2 and wallet.excess == i128(most) * 2
}

fn subscribed(rollover_cap: Units) -> Wallet {
  var wallet = Wallet(date("2027-01-20"))
  wallet.subscribe(Allowance { name: "base", units: 100, features: [], rollover_cap })
  wallet
}

fn Wallet.kinds(self) -> Text {
  @grants.map(grant => "{grant.kind.name}={grant.left} until {grant.last_day}").join(", ")
}

test "an allowance expires at the month's end, and is given afresh" {
  var wallet = subscribed(rollover_cap: 0)
  wallet.pay("api", 30)
  wallet.end_month()
  expect wallet.kinds() == "allowance=100 until 2027-02-28"
  expect (wallet.granted, wallet.used, wallet.expired) == (200, 30, 70)
}

test "unused units roll over up to the cap, and pay before the new allowance" {
  var wallet = subscribed(rollover_cap: 50)
  wallet.pay("api", 30)
  wallet.end_month()
  wallet.pay("api", 10)
  expect wallet.kinds() == "rollover=40 until 2027-02-28, allowance=100 until 2027-02-28"
  expect (wallet.granted, wallet.used, wallet.expired) == (200, 40, 20)
}

test "rollover doesn't roll over again" {
  var wallet = subscribed(rollover_cap: 500)
  for _ in 0..2 { wallet.end_month() }
  expect wallet.kinds() == "rollover=100 until 2027-03-31, allowance=100 until 2027-03-31"
  expect (wallet.granted, wallet.expired) == (300, 100)
}

test "a pack that ends with the month pays before an allowance that can roll over" {
  var wallet = subscribed(rollover_cap: 100)
  wallet.give(pack("pack", 10, "2027-01-31"))
  wallet.pay("api", 10)
  expect wallet.summary() == "pack=0 base=100"
}

test "a new cap moves an allowance in the paying order at once, and it keeps its age" {
  var wallet = Wallet(date("2027-01-20"))
  for name in ["a", "b", "c"] {
    wallet.subscribe(Allowance { name, units: 1, features: [], rollover_cap: 0 })
  }

  for name in ["b", "a"] { wallet.change(Change { name, units: 1, rollover_cap: 1 }) }
  expect wallet.summary() == "c=1 a=1 b=1"
  wallet.change(Change { name: "b", units: 1, rollover_cap: 0 })
  expect wallet.summary() == "b=1 c=1 a=1"
}

test "a change leaves rollover alone, however large it is" {
  var wallet = subscribed(rollover_cap: 50)
  wallet.end_month()
  most = Int.max_value()
  for units in [most, 0, most] {
    wallet.change(Change { name: "base", units, rollover_cap: 0 })
  }

  expect wallet.kinds() == "allowance={most} until 2027-02-28, rollover=50 until 2027-02-28"
}

test "a canceled allowance keeps its age and its rollover, and both end with the month" {
  var wallet = subscribed(rollover_cap: 50)
  wallet.end_month()
  wallet.subscribe(Allowance { name: "next", units: 5, features: [], rollover_cap: 0 })
  wallet.cancel("base")
  wallet.change(Change { name: "next", units: 7, rollover_cap: 0 })
  expect wallet.summary() == "base=100 next=7 base=50"
  wallet.end_month()
  expect wallet.summary() == "next=7"
}

fn Wallet.extend_to(edit self, name: Str, last_day: Str) {
  @extend(Extension { name, last_day: date(last_day) })
}

test "an extension moves a grant in the paying order, and it keeps its age, even if it had ended" {
  var wallet = wallet_with([
    pack("a", 1, "2027-01-20"),
    pack("b", 2, "2027-01-10"),
    pack("c", 3, "2027-01-20"),
  ])
  wallet.advance(date(each("2027-01-10", "2027-01-11")))
  wallet.extend_to("b", "2027-01-20")
  expect wallet.summary() == "a=1 b=2 c=3" and wallet.expired == 0
  wallet.extend_to("b", "2027-01-21")
  expect wallet.summary() == "a=1 c=3 b=2"
}

test "each time that a grant ends, an extension gives back just what was then left" {
  var wallet = wallet_with([pack("short", 10, "2027-01-31")])
  wallet.pay("api", 3)
  wallet.end_month()
  wallet.pay("api", 5)
  wallet.extend_to("short", "2027-02-01")
  expect wallet.summary() == "short=7"

  wallet.pay("api", 3)
  wallet.advance(date("2027-02-02"))
  wallet.extend_to("short", "2027-02-05")
  expect wallet.summary() == "short=4"

  wallet.pay("api", 4)
  wallet.advance(date("2027-02-06"))
  wallet.extend_to("short", "2027-02-10")
  expect wallet.summary() == "short=0"
  expect (wallet.granted, wallet.used, wallet.expired, wallet.excess) == (10, 10, 0, 5)
}
