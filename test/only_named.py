#!/usr/bin/env python3
"""Only the named copy is paused, even when the copies swap places, and never a stranger like it."""
import os
import subprocess
import sys
import time

system = {
    # The motors start in the other order after the first launch.
    "launch.py": """
import os, signal, subprocess, sys
def start(*arguments, **options):
    return subprocess.Popen([sys.executable, *arguments], **options)
sides = ["right", "left"] if os.path.exists("launched") else ["left", "right"]
motors = {side: start("motor.py", side, stdout=subprocess.PIPE) for side in sides}
nav = start("nav.py", stdin=motors["left"].stdout)
open("launched", "w").close()
signal.pause()
""",
    "motor.py": """
import os, signal, sys, time
def note(*_):
    with open("resumed", "a") as file:
        file.write(f"{os.environ.get('STRANGER', sys.argv[1])} {os.getpid()}\\n")
signal.signal(signal.SIGCONT, note)
for _ in range(6000):
    os.write(1, b".")
    time.sleep(0.02)
""",
    "nav.py": """
import os, select
os.read(0, 1)
while select.select([0], [], [], 0.5)[0] and os.read(0, 4096):
    pass
""",
}
for name, source in system.items():
    with open(name, "w") as file:
        file.write(source)


def start_stranger():
    return subprocess.Popen([sys.executable, "motor.py", "left"], stdout=subprocess.DEVNULL,
                            env={**os.environ, "STRANGER": "stranger"})


# One stranger is older than the system, and one is younger. The tool's parent started both.
options = ("-p motor.py/1 --shortest 800ms --longest 800ms --repeats 2"
           " --learn 400ms --recovery 400ms")
strangers = [start_stranger()]
tool = subprocess.Popen([os.environ["PROGRAM"], *options.split(), "python3", "launch.py"],
                        stdout=subprocess.PIPE, stderr=subprocess.STDOUT, text=True)
try:
    while not os.path.exists("launched") and tool.poll() is None:
        time.sleep(0.005)
    strangers.append(start_stranger())
    output = tool.communicate(timeout=60)[0]
    print(output)
    assert tool.returncode == 0
    assert [stranger.poll() for stranger in strangers] == [None, None]
finally:
    for process in [tool, *strangers]:
        process.kill()

members = [row.split()[0] for row in output.split("MEMBER")[1].split("\n\n")[0].splitlines()[1:]]
assert members == ["launch.py", "motor.py/1", "motor.py/2", "nav.py"]
assert output.count("nav.py exits (lasting)") == 2

# Each trial paused the left motor, and the second had a new one.
resumed = [line.split() for line in open("resumed")]
assert [side for side, _ in resumed] == ["left", "left"], resumed
assert resumed[0][1] != resumed[1][1]
