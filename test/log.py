#!/usr/bin/env python3
"""Text that's written to /dev/stderr or /dev/stdout is added to the log like any other."""
import os
import subprocess

from rov import Survey, timing

listing = "--list --settle 500ms --learn 400ms --log log".split()


def logged(*arguments):
    with open("log", "w") as file:
        file.write("old\n")
    subprocess.run([os.environ["PROGRAM"], *listing, *arguments], check=True, timeout=60)
    return open("log").read().splitlines()


for name in ["/dev/stderr", "/dev/stdout"]:
    lines = logged("sh", "-c", f"echo one; echo warn > {name}; echo two; sleep 9")
    assert lines == ["old", "one", "warn", "two"], lines

members = {"imu": "beat()", "nav": "print('up', flush=True); wait_for_silence(); os._exit(1)"}
for alarm in ["", " --alarm FAILSAFE"]:
    options = timing() + " --check 'a=echo fine > /dev/stderr'" + alarm
    survey = Survey("imu", members, options, log="old\n")
    survey.expect({"nav exits": "LASTING"})
    lines, launches = survey.log.splitlines(), survey.trials[-1][0]
    assert lines[0] == "old"
    assert sorted(lines[1:]) == ["fine"] * (launches + 1 + len(survey.trials)) + ["up"] * launches

# The system and a check take turns, in every way that there is to reach their output.
turns = """
import os, sys, time
names = ["/dev/stdout", "/dev/stderr", "/dev/fd/1", "/proc/self/fd/2"]
ways = [lambda name=name, mode=mode: os.open(name, os.O_WRONLY | mode)
        for name in names for mode in [0, os.O_TRUNC, os.O_APPEND]] + [lambda: 1, lambda: 2]
for number in range(int(sys.argv[1]), 2 * len(ways), 2):
    while not os.path.exists(f"turn{number}"):
        time.sleep(0.002)
    end = ways[number // 2]()
    assert os.get_blocking(end)
    os.write(end, b"%d\\n" % number)
    open(f"turn{number + 1}", "w")
time.sleep(int(sys.argv[2]))
"""
with open("turns.py", "w") as file:
    file.write(turns)
for alarm in [[], ["--alarm", "FAILSAFE"]]:
    subprocess.run("rm -f turn[0-9]*; touch turn0", shell=True, check=True)
    old, *lines = logged(*alarm, "--check", "a=python3 -S turns.py 1 0", "--check-timeout", "20s",
                         "python3", "-S", "turns.py", "0", "60")
    numbers = [int(line) for line in lines]
    assert old == "old" and (sorted(numbers) if alarm else numbers) == list(range(28)), lines
