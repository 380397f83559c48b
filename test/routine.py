#!/usr/bin/env python3
"""A job from the first launch's quiet time isn't blamed on a pause in the second launch."""
import os
import re
import subprocess

system = {
    "launch.py": """
import os, signal, socket, subprocess, sys
def start(*arguments, **options):
    return subprocess.Popen([sys.executable, *map(str, arguments)], **options)
is_first = not os.path.exists("launched")
open("launched", "w").close()
server = socket.create_server(("127.0.0.1", 0))
imu = start("imu.py", stdout=subprocess.PIPE)
nav = start("nav.py", stdin=imu.stdout)
logger = start("logger.py", server.getsockname()[1], imu.pid, is_first)
signal.pause()
""",
    "imu.py": """
import os, time
while True:
    os.write(1, b".")
    time.sleep(0.01)
""",
    "nav.py": """
import os, select
os.read(0, 1)
while select.select([0], [], [], 0.5)[0] and os.read(0, 4096):
    pass
""",
    # After the first launch, the job comes at the worst time: only when the imu is stopped.
    "logger.py": """
import socket, subprocess, sys, time
address, imu, is_first = ("127.0.0.1", int(sys.argv[1])), sys.argv[2], sys.argv[3] == "True"
steady = socket.create_connection(address)
while True:
    if is_first or open(f"/proc/{imu}/stat").read().rpartition(") ")[2][0] == "T":
        with socket.create_connection(address):
            subprocess.run(["sleep", "0.3"])
        if not is_first:
            print("job done after a relaunch", flush=True)
    time.sleep(0.1)
""",
}
for name, source in system.items():
    with open(name, "w") as file:
        file.write(source)

options = ("-p imu.py --shortest 175ms --longest 700ms --precision 200ms --repeats 1"
           " --learn 1s --recovery 600ms --log log")
run = subprocess.run([os.environ["PROGRAM"], *options.split(), "python3", "launch.py"],
                     capture_output=True, text=True, timeout=120)
print(run.stderr, run.stdout)
assert run.returncode == 0
assert "job done after a relaunch" in open("log").read()

quiet, tolerances = run.stdout.split("Tolerances\n")
assert re.search(r"^logger.py .* opens sockets, runs helpers", quiet, re.M)
rows = tolerances.split("\n\n")[0].splitlines()[1:]
assert [re.split(r"  +", row)[1] for row in rows] == ["nav.py exits"]
