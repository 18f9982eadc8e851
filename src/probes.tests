import ./events { Bill, Statement }
import ./helpers { date, pack }
import ./wallet { Wallet }

const all_features: List<Text> = ["a", "b", "c", "other"]

fn holding(grants: [Grant]) -> Statement {
  Statement { grants, granted: 0, used: 0, expired: 0, due: Bill { excess: 0, adjustment: 0 } }
}

fn probes_for(older: [Grant], newer: [Grant]) -> List<Probe> {
  statements = Statements { older: holding(older), newer: holding(newer) }
  revealing(statements, date("2027-01-05"), all_features)
}

fn described(probes: [Probe]) -> List<Text> {
  probes.map(probe => "{probe.day} {probe.units} of {probe.feature}")
}

test "units that are tied to a feature show when another is used" {
  expect described(probes_for([pack("p", 5, features: ["a"])], [pack("p", 5)]))
    == ["2027-01-05 5 of b"]
  expect described(probes_for([pack("p", 5, features: ["a", "b", "c"])], [pack("p", 5)]))
    == ["2027-01-05 5 of other"]
}

test "units that expire sooner show on the day after, but not before that month" {
  expect described(probes_for([pack("p", 5, "2027-01-20")], [pack("p", 5)]))
    == ["2027-01-21 5 of a"]
  expect probes_for([pack("p", 5, "2027-01-31")], [pack("p", 5)]).is_empty()
}

test "it takes two probes when each feature alone has the same units" {
  probes = probes_for(
    [pack("p", 1, features: ["a", "b"]), pack("p", 1, features: ["c"])],
    [pack("p", 1, features: ["a"]), pack("p", 1, features: ["b", "c"])],
  )
  expect described(probes) == ["2027-01-05 1 of a", "2027-01-05 1 of b"]
}

fn excess_after(grants: [Grant], probes: [Probe]) -> Total {
  var wallet = Wallet(date("2027-01-05"))
  for grant in grants { wallet.give(grant) }
  for probe in probes { wallet.pay(probe.feature, Int(probe.units)) }
  wallet.excess
}

// One unit for each set of features whose bit is set.
fn packs_in(bits: Int) -> List<Grant> {
  sets: List<List<Text>> = [
    [],
    ["a"],
    ["b"],
    ["c"],
    ["a", "b"],
    ["a", "c"],
    ["b", "c"],
    ["a", "b", "c"],
  ]
  var packs = List<Grant>()
  for bit, features in sets {
    if ((bits >> bit) & 1) == 1 { packs.push(pack("p", 1, features: features)) }
  }

  packs
}

test "any two holdings over three features are told apart, unless they're the same" {
  for old_bits in 0..256 {
    for new_bits in old_bits..256 {
      (older, newer) = (packs_in(old_bits), packs_in(new_bits))
      probes = probes_for(older, newer)
      expect (excess_after(older, probes) == excess_after(newer, probes)) == (old_bits == new_bits)
    }
  }
}
