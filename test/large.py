#!/usr/bin/env python3
"""Runs the built program, $PROGRAM, on large random logs, and tries the usage that it suggests.

An argument multiplies the sizes, for timing by hand.
"""
import random
import re
from collections import Counter
from datetime import date, timedelta

from harness import SCALE, run

FEATURES = ["api", "export", "search"]


def random_log(seed, customers, days, lines_per_day, grant_share):
    """Returns lines, of which about 1 in 20 corrects one of its customer's last 200 uses."""
    rng, lines, uses = random.Random(seed), [], {}
    for day in (date(2027, 1, 1) + timedelta(days=n) for n in range(days)):
        for _ in range(lines_per_day):
            customer, name, units = f"c{rng.randrange(customers)}", f"n{len(lines)}", rng.randrange(30)
            if rng.random() < grant_share:
                scope = rng.choice(["", " for " + ",".join(rng.sample(FEATURES, rng.randint(1, 3)))])
                kind = rng.choice(["allowance", "trial", "pack"])
                until = f"until {day + timedelta(days=rng.randrange(90))}"
                terms = f"rollover {rng.choice([0, 5, 50])}" if kind == "allowance" else until
                lines.append(f"{day} {kind} {customer} {name} {units * 4} {terms}{scope}")
            elif customer in uses and rng.random() < 0.05:
                lines.append(f"{day} correct {customer} {rng.choice(uses[customer][-200:])} {units}")
            else:
                lines.append(f"{day} use {customer} {name} {units} of {rng.choice(FEATURES)}")
                uses.setdefault(customer, []).append(name)
        if (day + timedelta(days=1)).day == 1:
            lines.append(f"{day} month-end")
    return lines


def with_random_alterations(seed, lines):
    """Follows about 1 line in 5 with a change, a cancellation or a refund of one of its customer's grants."""
    rng, altered, grants = random.Random(seed), [], {}
    for line in lines:
        altered.append(line)
        if line.endswith("month-end"):
            continue
        day, verb, customer, name = line.split()[:4]
        held = grants.setdefault(customer, {})
        if verb in ("allowance", "trial", "pack"):
            held[name] = verb
        if held and rng.random() < 0.2:
            name = rng.choice(list(held))
            if held[name] == "allowance" and rng.random() < 0.8:
                altered.append(f"{day} change {customer} {name} {rng.randrange(120)} rollover {rng.choice([0, 5, 50])}")
            else:
                altered.append(f"{day} {'refund' if held.pop(name) == 'pack' else 'cancel'} {customer} {name}")
    return altered


def with_extensions(seed, lines):
    """Follows about 1 line in 5 with an extension of one of its customer's trials or packs, of any age."""
    rng, extended, grants = random.Random(seed), [], {}
    for line in lines:
        extended.append(line)
        if line.endswith("month-end"):
            continue
        day, verb, customer, name, *terms = line.split()
        last_days = grants.setdefault(customer, {})
        if verb in ("trial", "pack"):
            last_days[name] = date.fromisoformat(terms[2])
        elif verb in ("cancel", "refund"):
            last_days.pop(name, None)
        if last_days and rng.random() < 0.2:
            name = rng.choice(list(last_days))
            wanted = date.fromisoformat(day) + timedelta(days=rng.randrange(30))
            last_days[name] = max(wanted, last_days[name] + timedelta(days=1))
            extended.append(f"{day} extend {customer} {name} until {last_days[name]}")
    return extended


def run_to_difference(lines):
    report, seconds = run(lines)
    assert "The meters differ" in report, report
    return report, seconds


def holds_alike(section):
    """Returns whether both meters hold as many units for the same features until the same days."""
    gaps = Counter()
    for features, last_day, old, new in re.findall(r"(\S+) +([\d-]{10}) +(\d+) +(\d+) +\*", section):
        gaps[features, last_day] += int(old) - int(new)
    return bool(gaps) and not any(gaps.values())


def check(title, lines, alters_grants=False):
    report, seconds = run_to_difference(lines)
    print(f"{title}: {len(lines)} lines in {seconds:.1f} s")

    sections = [text for text in re.split(r"\n(?=\S)", report) if "first differ" in text]
    searched_again = [text for text in sections if "also differ" in text]
    for section in [text for text in sections if "No further usage was found" in text]:
        assert alters_grants and holds_alike(section.partition("No further usage")[0]), section
        sections.remove(section)

    assert sections
    for section in sections[:: max(1, len(sections) // 10)] + searched_again:
        customer = section.partition(":")[0]
        line_number = re.findall(r"differ after line (\d+)", section)[-1]
        further, bill = re.search(r"(?:with|by):\n(.*)\n  The bill would.*?new\n([^\n]*)", section, re.S).groups()
        own = [line for line in lines[: int(line_number)] if line.split()[2:3] in ([], [customer])]
        bills = run_to_difference(own + further.splitlines())[0].partition("The log's bills that differ")[2]
        assert bill.split() in [row.split() for row in bills.splitlines()], section


check("many customers", random_log(1, 2000 * SCALE, 120, 400 * SCALE, grant_share=0.3))
check("one busy customer", random_log(2, 1, 360, 10 * SCALE, grant_share=0.01 / SCALE))
unaltered = random_log(3, 2000 * SCALE, 120, 400 * SCALE, grant_share=0.3)
check("altered grants", with_random_alterations(3, unaltered), alters_grants=True)
check("extended grants", with_extensions(4, with_random_alterations(4, unaltered)), alters_grants=True)
