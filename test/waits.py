#!/usr/bin/env python3
"""Times the built program, $PROGRAM, on logs that span many months, though little happens in them."""
import os
import subprocess
import time


def run(lines):
    """Returns the report, and the seconds that it took."""
    started = time.monotonic()
    done = subprocess.run([os.environ["PROGRAM"]], input="\n".join(lines), capture_output=True, text=True)
    assert done.returncode == int("The meters differ" in done.stdout) and not done.stderr, done
    return done.stdout, time.monotonic() - started


def run_in_time(title, lines, limit):
    """Returns the report. The best of three times counts, since other scripts share the machine."""
    for _ in range(3):
        allowed = limit()
        report, seconds = run(lines)
        print(f"{title}: {seconds:.1f} s of {allowed:.1f} s allowed")
        if seconds <= allowed:
            return report
    raise AssertionError(f"{title}: too slow")


def alike_packs(features, last_day):
    return [
        "2027-01-01 allowance a base 100",
        "2027-01-01 pack a p1 100 until 2027-12-31",
        "2027-01-01 pack a p2 100 until 2027-06-30",
        *(f"2027-01-02 use a u{n} 1 of f{n}" for n in range(1, features + 1)),
        f"2027-01-03 extend a p1 until {last_day}",
        f"2027-01-03 extend a p2 until {last_day}",
        "2027-01-04 correct a u1 120",
    ]


for features in [1, 30]:
    report = run_in_time(f"endless packs, {features} used", alike_packs(features, "9999-12-31"), lambda: 2)
    assert "No further usage was found" in report, report
    assert report == run(alike_packs(features, "2028-12-31"))[0].replace("2028", "9999"), report
