#!/usr/bin/env python3
"""Every thread of a paused member loses at least as much time as the tool reports."""
import os
import re
import subprocess

member = """
import os, threading, time
def beat(number):
    last = time.monotonic()
    while True:
        time.sleep(0.01)
        now = time.monotonic()
        if now - last > 0.25:
            os.write(1, f"{number} {now - last}\\n".encode())
        last = now
for number in range(8):
    threading.Thread(target=beat, args=[number]).start()
"""
options = "--shortest 300ms --longest 600ms --repeats 1 --learn 400ms --recovery 400ms --log gaps"
run = subprocess.run([os.environ["PROGRAM"], *options.split(), "python3", "-c", member],
                     capture_output=True, text=True, timeout=60)
print(run.stderr, run.stdout, open("gaps").read())
assert run.returncode == 0 and "none seen" in run.stdout

reported = [int(length) for length in re.findall(r"paused for (\d+) ms", run.stderr)]
assert len(reported) == 2 and reported[0] >= 300 and reported[1] >= 600
gaps = [line.split() for line in open("gaps")]
for number in range(8):
    lost = [float(gap) * 1000 for thread, gap in gaps if int(thread) == number]
    assert len(lost) == len(reported)
    for length, gap in zip(reported, lost):
        assert length <= gap <= length + 150, (length, gap)
