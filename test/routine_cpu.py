#!/usr/bin/env python3
"""A routine burst of CPU isn't a spin after a relaunch, and doesn't excuse another member's."""
from rov import Survey, imu_and_nav

# Only the logger computes in a quiet time, and only in the first launch. After that, both compute
# when the imu is stopped. A burst is counted in CPU time, so that a busy machine can't make a later
# one look much bigger than those that were learned.
worker = """
role = sys.argv[1]
def compute():
    end = time.process_time() + 0.12
    while time.process_time() < end:
        pass
while launch == 1:
    if role == "logger":
        compute()
    sleep(0.2)
while True:
    wait_for_stop("imu")
    compute()
    print(role, "computed after a relaunch", flush=True)
    sleep(0.22)
"""
survey = Survey("imu", imu_and_nav(0.5) | {"worker logger": worker, "worker planner": worker},
                "--shortest 800ms --longest 800ms --repeats 2 --learn 2s --recovery 1s")
assert "logger computed after a relaunch" in survey.log
assert [(launch, seen) for launch, _, seen in survey.trials] == [
    (1, "nav exits (lasting)"), (2, "nav exits (lasting), worker/2 spins")]

peaks = {row[0]: int(row[1].removesuffix("%")) for row in survey.quiet_rows}
assert peaks["worker/1"] >= 30 > peaks["worker/2"], peaks
