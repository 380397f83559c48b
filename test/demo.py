#!/usr/bin/env python3
"""Surveys the demo, and checks each range against the timeout that's written in its source."""
import os
import re
import subprocess

demo = os.path.join(os.path.dirname(os.path.abspath(__file__)), "..", "demo", "launch.py")
options = ("-p sonar.py -p helm.py --shortest 80ms --longest 1300ms --precision 100ms --repeats 1"
           " --learn 400ms --recovery 600ms")
run = subprocess.run([os.environ["PROGRAM"], *options.split(), "python3", demo],
                     capture_output=True, text=True, timeout=120)
print(run.stderr, run.stdout)
assert run.returncode == 0

# A spin is seen once it has used 60 ms of CPU, so that's added to the helm's 150 ms.
timeouts = {
    ("sonar.py", "helm.py spins", "passes"): 210,
    ("sonar.py", "helm.py reopens a connection", "passes"): 500,
    ("sonar.py", "sonar.py accepts a new connection", "passes"): 500,
    ("sonar.py", "sonar.py exits", "LASTING"): 1000,
    ("sonar.py", "launch.py starts a replacement for sonar.py", "LASTING"): 1000,
    ("helm.py", "thrusters.py exits", "LASTING"): 300,
}
found = {}
for line in run.stdout.split("Tolerances\n")[1].split("\n\n")[0].splitlines()[1:]:
    paused, reaction, tolerated, harmful, afterward, _ = re.split(r"  +", line)
    found[paused, reaction, afterward] = int(tolerated.split()[0]), int(harmful.split()[0])
assert found.keys() == timeouts.keys()

# A timeout starts at the last heartbeat, and a busy machine runs everything a little late.
slack = 100
for row, (tolerated, harmful) in found.items():
    assert tolerated < harmful <= tolerated + 100 + slack, row
    assert tolerated - slack <= timeouts[row] <= harmful + slack, row

trials = re.findall(r"launch (\d+): (.*)", run.stderr)
for (launch, outcome), (next_launch, _) in zip(trials, trials[1:]):
    assert int(next_launch) == int(launch) + ("(lasting)" in outcome), outcome
