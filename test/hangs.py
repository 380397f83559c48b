#!/usr/bin/env python3
"""A check finds a hang that /proc doesn't show, and the work of answering it isn't blamed."""
from navs import answering, depth
from rov import Survey, is_full, timing

options = timing() + depth + " --check fine=true" + (" --check-timeout 500ms" if is_full else "")
hangs = "hung = False" + answering % "hung and idle()" + "wait_for_silence(); hung = True"
Survey("imu", {"imu": "beat()", "nav": hangs}, options).expect({"check depth fails": "LASTING"})

computes = """
def compute():
    end = monotonic() + 0.15
    while monotonic() < end:
        pass
""" + answering % "compute()"
survey = Survey("imu", {"imu": "beat()", "nav": computes}, options)
survey.expect({})
assert survey.routines["nav"] == "-" and survey.trials[-1][0] == 1

# Nor is what an answer leaves behind.
hoards = "import subprocess; kept = []" + answering % (
    'kept.append((client.dup(), subprocess.Popen(["sleep", "600"])))')
survey = Survey("imu", {"imu": "beat()", "nav": hoards}, options)
survey.expect({})
assert survey.routines["nav"] == "-" and survey.sockets["nav"] == "1"
