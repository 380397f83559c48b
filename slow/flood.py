#!/usr/bin/env python3
"""Output at full speed neither stretches a pause nor fills the tool's memory."""
import os
import re
import subprocess
import time

options = "-p sleep --shortest 10ms --longest 640ms --repeats 1 --recovery 400ms"
system = "yes SAFE | tr -d '\\n' & sleep 60"
for watching in ["--alarm FAILSAFE", "--alarm FAILSAFE --log /dev/null", "--log /dev/null"]:
    tool = subprocess.Popen(
        [os.environ["PROGRAM"], *options.split(), *watching.split(), "sh", "-c", system],
        stderr=subprocess.PIPE, text=True)
    peak = 0
    while tool.poll() is None:
        if found := re.search(r"VmHWM:\s+(\d+) kB", open(f"/proc/{tool.pid}/status").read()):
            peak = int(found[1])
        time.sleep(0.1)
    lengths = [int(length) for length in re.findall(r"paused for (\d+) ms", tool.stderr.read())]
    print(lengths, peak)
    assert tool.returncode == 0 and 0 < peak < 20_000 and len(lengths) == 7
    assert all(0 <= length - 10 * 2**step <= 5 for step, length in enumerate(lengths))
