#!/usr/bin/env python3
"""Runs the built program, $PROGRAM, on large batches of corrections, and checks its bills and speed."""
import os
import random
import re
import subprocess
import time
from datetime import date, timedelta

FEATURES = ["api", "search", "export"]

# A correction may cost as much as one ordinary line, for each this many lines since its use.
# Where 50,000 uses take 1.3 s, that allows 12 s with 500 of them corrected.
LINES_REPLAYED_PER_LINE = 30


def month_end_batch(uses, corrections):
    return [
        f"2027-01-01 allowance acme base {uses}",
        f"2027-01-01 pack acme extra {uses // 2} until 2027-06-30 for search",
        *(f"2027-01-{1 + n * 30 // uses:02} use acme u{n} 3 of {FEATURES[n % 3]}" for n in range(uses)),
        *(f"2027-01-31 correct acme u{n * uses // corrections} 2" for n in range(corrections)),
        "2027-01-31 month-end",
    ]


def random_batch(seed, order):
    """Returns a busy customer's log that ends in a batch, and that log as it should have been recorded."""
    rng, uses = random.Random(seed), 8000
    days = [date(2027, 1, 1) + timedelta(days=n) for n in range(rng.choice([30, 58, 89]))]
    corrected = {n: rng.randrange(9) for n in order(rng.sample(range(uses), 500))}
    grants = dict(zip(rng.sample(range(uses), 4), ["allowance", "trial", "pack", "pack"]))
    recorded, right, today = [], [], days[0]
    for n in range(uses):
        lines, day = [], days[n * len(days) // uses]
        if day.month != today.month:
            lines.append(f"{today} month-end")
        today = day
        if n in grants:
            terms = f"rollover {uses // 4}" if grants[n] == "allowance" else f"until {rng.choice(days[days.index(day):])}"
            scope = rng.choice(["", f" for {rng.choice(FEATURES)}"])
            lines.append(f"{day} {grants[n]} acme g{n} {rng.randrange(uses)} {terms}{scope}")
        units, feature = rng.randrange(9), rng.choice(FEATURES)
        recorded += [*lines, f"{day} use acme u{n} {units} of {feature}"]
        right += [*lines, f"{day} use acme u{n} {corrected.get(n, units)} of {feature}"]
    return recorded + [f"{today} correct acme u{n} {units}" for n, units in corrected.items()], right


def with_altered_grants(lines, uses):
    """Spreads a few changes, a cancellation and a refund among a month-end batch's uses."""
    lines = list(lines)
    added = [f"change acme base {uses * 3 // 2} rollover 9", "change acme base 5", "refund acme extra", "cancel acme base"]
    for number, line in enumerate(added, 1):
        at = number * uses // 5
        lines.insert(at, f"{lines[at].split()[0]} {line}")
    return lines


def closing_books(report):
    """Returns the part of a full report that has each meter's last holdings and totals."""
    return re.search(r"this customer's last:\n(.*)\nThe meters", report, re.S)[1]


def run(lines):
    """Returns the full report, and the seconds that it took."""
    started = time.monotonic()
    done = subprocess.run([os.environ["PROGRAM"], "--all"], input="\n".join(lines), capture_output=True, text=True)
    assert done.returncode == int("The meters differ" in done.stdout) and not done.stderr, done
    return done.stdout, time.monotonic() - started


def allowed_seconds(lines):
    """Times an ordinary log, so that the limit follows the machine's speed and its present load."""
    ordinary = month_end_batch(50_000, 0)
    _, seconds = run(ordinary)
    used_at, replayed = {}, 0
    for at, words in enumerate(map(str.split, lines)):
        if words[1] == "use":
            used_at[words[3]] = at
        elif words[1] == "correct":
            replayed += at - used_at[words[3]]
    return seconds / len(ordinary) * (len(lines) + replayed / LINES_REPLAYED_PER_LINE)


def run_in_time(title, lines, limit=allowed_seconds):
    """Returns the report. The best of three times counts, since other scripts share the machine."""
    for _ in range(3):
        allowed = limit(lines)
        report, seconds = run(lines)
        print(f"{title}: {seconds:.1f} s of {allowed:.1f} s allowed")
        if seconds <= allowed:
            return report
    raise AssertionError(f"{title}: too slow")


for uses, corrections, bill in [(3000, 3000, 2000), (50_000, 500, 74_500)]:
    batch = month_end_batch(uses, corrections)
    report = run_in_time(f"{corrections} of {uses} uses", batch)
    assert re.search(rf"2027-01 +{bill} +{bill}\n", report), report
    assert report.endswith("The meters agree on 1 customer.\n"), report

    report = run_in_time("with grants altered", with_altered_grants(batch, uses), lambda _: 2 * run(batch)[1])
    assert "refunded" in report and report.endswith("The meters agree on 1 customer.\n"), report

ORDERS = {"oldest first": sorted, "newest first": lambda uses: sorted(uses, reverse=True), "in no order": list}
for seed, (title, order) in enumerate(list(ORDERS.items()) * 2):
    recorded, right = random_batch(seed, order)
    assert closing_books(run_in_time(f"seed {seed}, {title}", recorded)) == closing_books(run(right)[0]), seed
