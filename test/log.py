#!/usr/bin/env python3
"""Text that's written to /dev/stderr or /dev/stdout is added to the log like any other."""
import os
import subprocess

from rov import Survey, timing

listing = "--list --settle 500ms --learn 400ms --log log".split()


def logged(*arguments):
    with open("log", "w") as file:
        file.write("old\n")
    subprocess.run([os.environ["PROGRAM"], *listing, *arguments], check=True, timeout=60)
    return open("log").read().splitlines()


for name in ["/dev/stderr", "/dev/stdout"]:
    lines = logged("sh", "-c", f"echo one; echo warn > {name}; echo two; sleep 9")
    assert lines == ["old", "one", "warn", "two"], lines

members = {"imu": "beat()", "nav": "print('up', flush=True); wait_for_silence(); os._exit(1)"}
for alarm in ["", " --alarm FAILSAFE"]:
    options = timing + " --check 'a=echo fine > /dev/stderr'" + alarm
    survey = Survey("imu", members, options, log="old\n")
    survey.expect({"nav exits": "LASTING"})
    lines, launches = survey.log.splitlines(), survey.trials[-1][0]
    assert lines[0] == "old"
    assert sorted(lines[1:]) == ["fine"] * (launches + 1 + len(survey.trials)) + ["up"] * launches
