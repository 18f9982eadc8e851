#!/usr/bin/env python3
"""Runs the built program, $PROGRAM, on large batches of corrections, and checks its bills and speed."""
import random
import re
from datetime import date, timedelta

from harness import run, run_in_time

FEATURES = ["api", "search", "export"]

# A correction may cost as much as one ordinary line, for each this many lines since its use.
# Where 50,000 uses take 1.3 s, that allows 12 s with 500 of them corrected.
LINES_REPLAYED_PER_LINE = 30


def month_end_batch(uses, corrections):
    return [
        f"2027-01-01 allowance acme base {uses}",
        f"2027-01-01 pack acme extra {uses // 2} until 2027-06-30 for search",
        *(f"2027-01-{1 + n * 30 // uses:02} use acme u{n} 3 of {FEATURES[n % 3]}" for n in range(uses)),
        *(f"2027-01-31 correct acme u{n * uses // corrections} 2" for n in range(corrections)),
        "2027-01-31 month-end",
    ]


def random_batch(seed, order):
    """Returns a busy customer's log that ends in a batch, and that log as it should have been recorded."""
    rng, uses = random.Random(seed), 8000
    days = [date(2027, 1, 1) + timedelta(days=n) for n in range(rng.choice([30, 58, 89]))]
    corrected = {n: rng.randrange(9) for n in order(rng.sample(range(uses), 500))}
    grants = dict(zip(rng.sample(range(uses), 4), ["allowance", "trial", "pack", "pack"]))
    recorded, right, today = [], [], days[0]
    for n in range(uses):
        lines, day = [], days[n * len(days) // uses]
        if day.month != today.month:
            lines.append(f"{today} month-end")
        today = day
        if n in grants:
            terms = f"rollover {uses // 4}" if grants[n] == "allowance" else f"until {rng.choice(days[days.index(day):])}"
            scope = rng.choice(["", f" for {rng.choice(FEATURES)}"])
            lines.append(f"{day} {grants[n]} acme g{n} {rng.randrange(uses)} {terms}{scope}")
        units, feature = rng.randrange(9), rng.choice(FEATURES)
        recorded += [*lines, f"{day} use acme u{n} {units} of {feature}"]
        right += [*lines, f"{day} use acme u{n} {corrected.get(n, units)} of {feature}"]
    return recorded + [f"{today} correct acme u{n} {units}" for n, units in corrected.items()], right


def with_four_alterations(lines, uses):
    """Spreads two changes, a cancellation and a refund among a month-end batch's uses."""
    lines = list(lines)
    added = [f"change acme base {uses * 3 // 2} rollover 9", "change acme base 5", "refund acme extra", "cancel acme base"]
    for number, line in enumerate(added, 1):
        at = number * uses // 5
        lines.insert(at, f"{lines[at].split()[0]} {line}")
    return lines


def closing_books(report):
    """Returns the part of a full report that has each meter's last holdings and totals."""
    return re.search(r"this customer's last:\n(.*)\nThe meters", report, re.S)[1]


def allowed_seconds(lines):
    """Times an ordinary log, so that the limit follows the machine's speed and its present load."""
    ordinary = month_end_batch(50_000, 0)
    _, seconds = run(ordinary, "--all")
    used_at, replayed = {}, 0
    for at, words in enumerate(map(str.split, lines)):
        if words[1] == "use":
            used_at[words[3]] = at
        elif words[1] == "correct":
            replayed += at - used_at[words[3]]
    return seconds / len(ordinary) * (len(lines) + replayed / LINES_REPLAYED_PER_LINE)


for uses, corrections, bill in [(3000, 3000, 2000), (50_000, 500, 74_500)]:
    batch = month_end_batch(uses, corrections)
    report = run_in_time(f"{corrections} of {uses} uses", batch, "--all", limit=lambda: allowed_seconds(batch))
    assert re.search(rf"2027-01 +{bill} +{bill}\n", report), report
    assert report.endswith("The meters agree on 1 customer.\n"), report

    altered = with_four_alterations(batch, uses)
    report = run_in_time("with grants altered", altered, "--all", limit=lambda: 2 * run(batch, "--all")[1])
    assert "refunded" in report and report.endswith("The meters agree on 1 customer.\n"), report

ORDERS = {"oldest first": sorted, "newest first": lambda uses: sorted(uses, reverse=True), "in no order": list}
for seed, (title, order) in enumerate(list(ORDERS.items()) * 2):
    recorded, right = random_batch(seed, order)
    report = run_in_time(f"seed {seed}, {title}", recorded, "--all", limit=lambda: allowed_seconds(recorded))
    assert closing_books(report) == closing_books(run(right, "--all")[0]), seed
