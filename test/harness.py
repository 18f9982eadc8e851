"""What the scripts share: running the built program, $PROGRAM, on a log, and timing it."""
import os
import subprocess
import sys
import time

SCALE = int(sys.argv[1]) if len(sys.argv) > 1 else 1


def run(lines, *options):
    """Returns the report, and the seconds that it took. The exit code has to match the verdict."""
    started = time.monotonic()
    done = subprocess.run([os.environ["PROGRAM"], *options], input="\n".join(lines), capture_output=True, text=True)
    assert done.returncode == int("The meters differ" in done.stdout) and not done.stderr, done
    return done.stdout, time.monotonic() - started


def run_in_time(title, lines, *options, limit):
    """Returns the report. The best of three times counts, since other scripts share the machine.

    `limit()` gives the seconds allowed. It's called for each try, so it can follow the machine's load.
    """
    for _ in range(3):
        allowed = limit()
        report, seconds = run(lines, *options)
        print(f"{title}: {seconds:.1f} s of {allowed:.1f} s allowed")
        if seconds <= allowed:
            return report
    raise AssertionError(f"{title}: too slow")
