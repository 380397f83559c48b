#!/usr/bin/env python3
"""A member that starts over is reported, though it keeps its pid, unless that's its routine."""
import os
import re
import subprocess

import procs  # The members import it too.

system = {
    "launch.py": """
import signal, subprocess, sys
sonar = subprocess.Popen(["sleep", "600"])
for way in ["other", "same", "thread", "routine", "title"]:
    subprocess.Popen([sys.executable, "-S", f"{way}.py", str(sonar.pid)])
signal.pause()
""",
    "common.py": """
import os, procs, sys, time
def wait_until_sonar_is(state):
    while procs.state(sys.argv[1]) != state:
        time.sleep(0.02)
def wait_for_a_pause():
    wait_until_sonar_is("T")
    wait_until_sonar_is("S")
def start_over():
    os.execv(sys.executable, [sys.executable, "-S", *sys.argv])
""",
    "other.py": "wait_for_a_pause(); os.execvp('tail', ['tail', '-f', '/dev/null'])",
    "same.py": "wait_for_a_pause(); start_over()",
    "thread.py": """
import threading
threading.Thread(target=lambda: (wait_for_a_pause(), start_over())).start()
time.sleep(600)
""",
    "routine.py": "time.sleep(0.5); start_over()",
    # This only rewrites its command, as a program that shows its state there does.
    "title.py": """
import ctypes
wait_for_a_pause()
arguments = int(procs.stat_field("self", 48))
ctypes.memmove(arguments, b"stalled\\0", 8)
time.sleep(600)
""",
}
for name, source in system.items():
    with open(name, "w") as file:
        file.write(source if name == "common.py" else "from common import *\n" + source)

options = "-p sleep --shortest 400ms --longest 400ms --repeats 2 --learn 1500ms --recovery 1s"
run = subprocess.run([os.environ["PROGRAM"], *options.split(), "python3", "launch.py"],
                     capture_output=True, text=True, timeout=60)
print(run.stderr, run.stdout)
assert run.returncode == 0

expected = ("other.py restarts as tail (lasting), same.py restarts as same.py (lasting), "
            "thread.py restarts as thread.py (lasting)")
trials = re.findall(r"launch (\d+): sleep paused for \d+ ms: (.*)", run.stderr)
assert trials == [("1", expected), ("2", expected)]
