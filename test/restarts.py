#!/usr/bin/env python3
"""A member that turns into a new program is reported, though it keeps its pid."""
import os
import re
import subprocess

with open("helm.py", "w") as file:
    file.write("""
import os, select, subprocess, sys
sonar = subprocess.Popen(["sh", "-c", "while echo; do sleep 0.02; done"], stdout=subprocess.PIPE)
while select.select([sonar.stdout], [], [], 0.4)[0]:
    os.read(sonar.stdout.fileno(), 4096)
os.set_inheritable(sonar.stdout.fileno(), True)
os.execvp("tail", ["tail", "-f", "/dev/null"])
""")

options = "-p sh --shortest 800ms --longest 800ms --repeats 2 --learn 400ms --recovery 400ms"
run = subprocess.run([os.environ["PROGRAM"], *options.split(), "python3", "helm.py"],
                     capture_output=True, text=True, timeout=60)
print(run.stderr, run.stdout)
assert run.returncode == 0
trials = re.findall(r"launch (\d+): sh paused for \d+ ms: (.*)", run.stderr)
assert trials == [(launch, "helm.py restarts as tail (lasting)") for launch in "12"]
