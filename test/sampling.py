#!/usr/bin/env python3
"""A brief reconnection is seen, however many other members have sockets that need looking up."""
import os
import re
import subprocess

import procs  # The helm imports it too.

with open("helm.py", "w") as file:
    file.write("""
import os, procs, subprocess, sys, time
from socket import *
kinds = {
    "netlink": (AF_NETLINK, SOCK_RAW, 600),  # Like a CAN socket, this is in none of the tables.
    "unconnected": (AF_INET, SOCK_STREAM, 600),
    "ever new": (AF_UNIX, SOCK_STREAM, 0.1),
}
family, style, life = kinds[sys.argv[1]]
for _ in range(60):
    if os.fork() == 0:
        while True:
            with socket(family, style):
                time.sleep(life)

sonar = subprocess.Popen(["sleep", "600"])
server = create_server(("127.0.0.1", 0))
steady = create_connection(server.getsockname())
def wait_until_sonar_is(state):
    while procs.state(sonar.pid) != state:
        time.sleep(0.01)
while True:
    wait_until_sonar_is("T")
    time.sleep(0.1)
    with create_connection(server.getsockname()):
        time.sleep(0.25)
    wait_until_sonar_is("S")
""")

options = "-p sleep --shortest 400ms --longest 400ms --repeats 2 --learn 400ms --recovery 400ms"
missed = []
for kind in ["netlink", "unconnected", "ever new"]:
    run = subprocess.run([os.environ["PROGRAM"], *options.split(), "python3", "helm.py", kind],
                         capture_output=True, text=True, timeout=60)
    print(run.stderr)
    assert run.returncode == 0
    trials = re.findall(r"sleep paused for \d+ ms: (.*)", run.stderr)
    if trials != ["helm.py/1 reopens a connection"] * 2:
        missed.append(kind)
assert not missed, missed
