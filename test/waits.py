#!/usr/bin/env python3
"""Times the built program, $PROGRAM, on logs that span many months, though little happens in them.

An argument multiplies the number of customers, for timing by hand.
"""
from datetime import date, timedelta

from harness import SCALE, run, run_in_time


def alike_packs(features, last_day):
    return [
        "2027-01-01 allowance a base 100",
        "2027-01-01 pack a p1 100 until 2027-12-31",
        "2027-01-01 pack a p2 100 until 2027-06-30",
        *(f"2027-01-02 use a u{n} 1 of f{n}" for n in range(1, features + 1)),
        f"2027-01-03 extend a p1 until {last_day}",
        f"2027-01-03 extend a p2 until {last_day}",
        "2027-01-04 correct a u1 120",
    ]


def short_trials(months, customers_per_month):
    lines, day = [], date(2022, 1, 1)
    for month in range(months):
        for n in range(customers_per_month):
            lines.append(f"{day} trial c{month}-{n} t 50 until {day + timedelta(14)}")
            lines.append(f"{day} use c{month}-{n} u 10 of api")
        day = (day + timedelta(31)).replace(day=1)
        lines.append(f"{day - timedelta(1)} month-end")
    return lines


for features in [1, 30]:
    report = run_in_time(f"endless packs, {features} used", alike_packs(features, "9999-12-31"), limit=lambda: 2)
    assert "No further usage was found" in report, report
    assert report == run(alike_packs(features, "2028-12-31"))[0].replace("2028", "9999"), report

years, month = short_trials(60, 300 * SCALE), short_trials(1, 18_000 * SCALE)
report = run_in_time("five years of trials", years, limit=lambda: 3 * run(month)[1])
assert report == f"The meters agree on {18_000 * SCALE:,} customers.\n", report
