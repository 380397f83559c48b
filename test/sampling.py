#!/usr/bin/env python3
"""A brief reconnection is seen, however many other members have sockets that need looking up."""
import os
import re
import subprocess

with open("helm.py", "w") as file:
    file.write("""
import os, subprocess, time
from socket import *
for _ in range(60):
    if os.fork() == 0:
        held = socket(AF_NETLINK, SOCK_RAW)  # Like a CAN socket, this is in none of the tables.
        time.sleep(600)

sonar = subprocess.Popen(["sleep", "600"])
server = create_server(("127.0.0.1", 0))
steady = create_connection(server.getsockname())
def wait_until_sonar_is(state):
    while open(f"/proc/{sonar.pid}/stat").read().rpartition(") ")[2][0] != state:
        time.sleep(0.01)
while True:
    wait_until_sonar_is("T")
    time.sleep(0.1)
    with create_connection(server.getsockname()):
        time.sleep(0.25)
    wait_until_sonar_is("S")
""")

options = "-p sleep --shortest 400ms --longest 400ms --repeats 3 --learn 400ms --recovery 400ms"
run = subprocess.run([os.environ["PROGRAM"], *options.split(), "python3", "helm.py"],
                     capture_output=True, text=True, timeout=60)
print(run.stderr)
assert run.returncode == 0
trials = re.findall(r"sleep paused for \d+ ms: (.*)", run.stderr)
assert trials == ["helm.py/1 reopens a connection"] * 3
