#!/usr/bin/env python3
"""A routine burst of CPU isn't a spin after a relaunch, and doesn't excuse another member's."""
import os
import re
import subprocess

system = {
    "launch.py": """
import os, signal, subprocess, sys
def start(*arguments, **options):
    return subprocess.Popen([sys.executable, *map(str, arguments)], **options)
is_first = not os.path.exists("launched")
open("launched", "w").close()
imu = start("imu.py", stdout=subprocess.PIPE)
nav = start("nav.py", stdin=imu.stdout)
logger = start("worker.py", "logger", imu.pid, is_first)
planner = start("worker.py", "planner", imu.pid, is_first)
signal.pause()
""",
    "imu.py": """
import os, time
while True:
    os.write(1, b".")
    time.sleep(0.01)
""",
    "nav.py": """
import os, select
os.read(0, 1)
while select.select([0], [], [], 0.5)[0] and os.read(0, 4096):
    pass
""",
    # Only the logger computes in a quiet time, and only in the first launch. After that, both
    # compute when the imu is stopped. A burst is counted in CPU time, so that a busy machine can't
    # make a later one look much bigger than those that were learned.
    "worker.py": """
import sys, time
role, imu, is_first = sys.argv[1], sys.argv[2], sys.argv[3] == "True"
def compute():
    end = time.process_time() + 0.12
    while time.process_time() < end:
        pass
while is_first:
    if role == "logger":
        compute()
    time.sleep(0.2)
while True:
    if open(f"/proc/{imu}/stat").read().rpartition(") ")[2][0] == "T":
        compute()
        print(role, "computed after a relaunch", flush=True)
        time.sleep(0.2)
    time.sleep(0.02)
""",
}
for name, source in system.items():
    with open(name, "w") as file:
        file.write(source)

options = ("-p imu.py --shortest 800ms --longest 800ms --repeats 2"
           " --learn 2s --recovery 1s --log log")
run = subprocess.run([os.environ["PROGRAM"], *options.split(), "python3", "launch.py"],
                     capture_output=True, text=True, timeout=120)
print(run.stderr, run.stdout)
assert run.returncode == 0
assert "logger computed after a relaunch" in open("log").read()

trials = re.findall(r"launch (\d+): imu.py paused for \d+ ms: (.*)", run.stderr)
assert trials == [("1", "nav.py exits (lasting)"),
                  ("2", "nav.py exits (lasting), worker.py/2 spins")]

peaks = dict(re.findall(r"^(worker.py/\d) +(\d+)%", run.stdout, re.M))
assert int(peaks["worker.py/1"]) >= 30 > int(peaks["worker.py/2"]), peaks
