#!/usr/bin/env python3
"""Kills the old meter's process under the built program, $PROGRAM, as a lack of memory might."""
import os
import signal
import subprocess


def children(parent):
    table = subprocess.check_output(["ps", "-A", "-o", "pid=,ppid="], text=True)
    return [int(pid) for pid, ppid in map(str.split, table.splitlines()) if int(ppid) == parent]


def kill_old_meter(program):
    for starter in children(program.pid):
        for python in children(starter):
            try:
                os.kill(python, signal.SIGKILL)
            except ProcessLookupError:
                pass


pipe = subprocess.PIPE
program = subprocess.Popen([os.environ["PROGRAM"]], stdin=pipe, stdout=pipe, stderr=pipe, text=True)

# This is more than a pipe holds, so main has begun by the time that it's written.
program.stdin.writelines(f"2027-01-05 use acme u{number} 1 of api\n" for number in range(300_000))
program.stdin.close()

# If it's killed before the first call, the old meter is started again.
while program.poll() is None:
    kill_old_meter(program)
    try:
        program.wait(timeout=0.2)
    except subprocess.TimeoutExpired:
        pass

report, errors = program.stdout.read(), program.stderr.read()
assert (program.returncode, report) == (3, ""), (program.returncode, report, errors)
assert "allowance: a meter crashed on acme" in errors, errors
