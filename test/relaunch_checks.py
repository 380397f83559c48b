#!/usr/bin/env python3
"""A check that fails after a relaunch costs a quiet time, and an alarm there stops the survey."""
from rov import Survey, timing

nav = "wait_for_silence(); os._exit(1)"
members = {"imu": "beat()", "nav": nav}
row = {"nav exits": "LASTING"}

# Each of these leaves a dot for every time that it fails.
fails = " --check 'late=%s || { printf . >> failed; false; }'"
once = fails % '[ "$(cat launches)" != .. ] || [ -e failed ]'
survey = Survey("imu", members, timing() + once)
survey.expect(row)
assert open(f"{survey.folder}/failed").read() == "."

always = Survey("imu", members, timing() + fails % '[ "$(cat launches)" = . ]', code=1)
assert "check late exited with 1" in always.message
assert open(f"{always.folder}/failed").read() == "..."

warns = "launch == 2 and (sleep(1.1), print('LEAK', flush=True))\n"
alarmed = Survey("imu", {**members, "nav": warns + nav}, timing() + " --alarm LEAK", code=1)
assert 'alarm "LEAK"' in alarmed.message

for survey in [always, alarmed]:
    assert [row[1] for row in survey.rows] == ["nav exits"] and "is unfinished" in survey.report
