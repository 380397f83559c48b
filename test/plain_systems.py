#!/usr/bin/env python3
"""What the tool shows of the plainest systems, and how it shuts one down."""
import os
import time

from rov import Run

options = "--shortest 40ms --longest 700ms --settle 400ms --learn 1s --recovery 600ms"

# A program's name stands for all of its copies, and for nobody else.
run = Run(options + " -p sleep", ["sh", "-c", "sleep 60 & sleep 61 & wait"])
assert [row[:2] for row in run.rows] == [["sleep/1", "none seen"], ["sleep/2", "none seen"]]
assert all(700 <= int(row[2].split()[0]) <= 800 for row in run.rows)
assert [row[0] for row in run.quiet_rows] == ["sh", "sleep/1", "sleep/2"]
assert not run.trials_of("sh")

# The quiet table shows a command of 60 bytes whole, and only the end of a longer one.
for zeros, start in [(52, "sleep"), (53, "...p")]:
    length = "0" * zeros + "60"
    [row] = Run(options + " --list", ["sleep", length]).quiet_rows
    assert row[4] == f"{start} {length}"

# A member may restart all the time, even if it's the only one.
with open("nav", "w") as file:
    file.write("import os, sys, time; time.sleep(0.5); os.execv(sys.executable, sys.orig_argv)")
run = Run(options, ["python3", "-S", "nav"])
assert run.routines == {"nav": "restarts"}
assert [row[:2] for row in run.rows] == [["nav", "none seen"]]


def time_to_list(trap):
    started = time.monotonic()
    Run(options + " --list", ["sh", "-c", f"{trap} echo $$ > pid; exec sleep 60"])
    assert not os.path.exists(f"/proc/{open('pid').read().strip()}")
    return time.monotonic() - started


# One that ignores SIGTERM is killed 3 s later.
delay = time_to_list('trap "" TERM;') - time_to_list("")
assert 2.5 < delay < 3.5, delay
