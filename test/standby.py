#!/usr/bin/env python3
"""A member that the system keeps stopped is never set running."""
import os

from rov import Survey, timing

standby = """
started = monotonic()
publish("standby", os.getpid())
while True:
    sleep(0.05)
    if monotonic() - started > 2:
        print("in control", file=open("thrusters", "a"), flush=True)
"""
start = "standby = int(look_up('standby'))\n"
for_good = start + "os.kill(standby, signal.SIGSTOP)"

survey = Survey("standby", {"standby": standby, "supervisor": for_good},
                timing() + " -p supervisor", code=1)
assert not os.path.exists(f"{survey.folder}/thrusters")
assert [row[:2] for row in survey.rows] == [["standby", "none seen"], ["supervisor", "none seen"]]
assert survey.rows[0][2] == "no pause"
assert survey.rows[1][2] == f"{max(length for _, length, _ in survey.trials)} ms"
assert survey.report.endswith(
    "The search for standby is unfinished: it couldn't be paused (it was already stopped).\n")

now_and_then = start + """
while True:
    os.kill(standby, signal.SIGSTOP)
    sleep(0.1)
    os.kill(standby, signal.SIGCONT)
    sleep(0.2)
"""
survey = Survey("standby", {"standby": standby, "supervisor": now_and_then})
assert survey.trials and "unfinished" not in survey.report

# The survey goes on in a new launch, and the "Expected" lines come before the note.
supervisor = """
import subprocess
standby = subprocess.Popen(["standby", "600"], executable="sleep")
spare = subprocess.Popen(["spare", "600"], executable="sleep")
sleep(0.1)
standby.send_signal(signal.SIGSTOP)
"""
survey = Survey("standby", {"supervisor": supervisor},
                timing(quick=(40, 700)) + " -p spare --expect 'nav exits'", code=1)
assert survey.trials == survey.trials_of("spare")
assert [launch for launch, _, _ in survey.trials] == [2] * 7
assert survey.report.endswith("""

Expected, but never seen: nav exits.

The search for standby is unfinished: it couldn't be paused (it was already stopped).
""")
