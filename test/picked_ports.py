#!/usr/bin/env python3
"""A routine socket isn't blamed on a pause just because the kernel picked another port for it."""
import os
import re
import socket
import subprocess

# Each job is a kind of client, and the address that its server listens on.
hosts = ["127.0.0.1", "0.0.0.0"] + ["::"] * socket.has_dualstack_ipv6()
kinds = [f"{client}@{host}" for client in ["tcp", "udp", "sendto"] for host in hosts]
kinds.insert(0, "leak@127.0.0.1")  # No quiet time shows this one, so it does get the blame.

system = {
    "launch.py": """
import os, signal, subprocess, sys
def start(*arguments, **options):
    return subprocess.Popen([sys.executable, "-S", *map(str, arguments)], **options)
is_first = not os.path.exists("launched")
open("launched", "w").close()
imu = start("imu.py", stdout=subprocess.PIPE)
nav = start("nav.py", stdin=imu.stdout)
jobs = [start("job.py", kind, imu.pid, is_first) for kind in sys.argv[1:]]
signal.pause()
""",
    "imu.py": """
import os, time
while True:
    os.write(1, b".")
    time.sleep(0.01)
""",
    "nav.py": """
import os, select
os.read(0, 1)
while select.select([0], [], [], 0.5)[0] and os.read(0, 4096):
    pass
""",
    # The first launch shows the job. After that, it's done when the imu is stopped, and is slow.
    "job.py": """
import os, sys, time
from socket import *
kind, imu, is_first = sys.argv[1], sys.argv[2], sys.argv[3] == "True"
style, host = kind.split("@")
server = socket(AF_INET6 if host == "::" else AF_INET, SOCK_STREAM if style == "tcp" else SOCK_DGRAM)
if host == "::":
    server.setsockopt(IPPROTO_IPV6, IPV6_V6ONLY, 0)
server.bind((host, 0))
address = ("127.0.0.1", server.getsockname()[1])
if server.type == SOCK_STREAM:
    server.listen()
def job(length):
    with socket(AF_INET, server.type) as client:
        if style in ["sendto", "leak"]:
            client.sendto(b"?", address)
        else:
            client.connect(address)
        accepted = server.accept()[0] if server.type == SOCK_STREAM else client
        time.sleep(length)
        accepted.close()
while is_first:
    time.sleep(0.2) if style == "leak" else job(0.2)
while open(f"/proc/{imu}/stat").read().rpartition(") ")[2][0] != "T":
    time.sleep(0.05)
os.write(1, f"{kind}\\n".encode())
job(60)
""",
}
for name, source in system.items():
    with open(name, "w") as file:
        file.write(source)

options = "-p imu.py --shortest 800ms --longest 800ms --learn 1s --recovery 1s --log log"
run = subprocess.run([os.environ["PROGRAM"], *options.split(), "python3", "launch.py", *kinds],
                     capture_output=True, text=True, timeout=60)
print(run.stderr, run.stdout)
assert run.returncode == 0
assert set(kinds) <= set(open("log").read().split())

trials = re.findall(r"launch (\d+): imu.py paused for \d+ ms: (.*)", run.stderr)
assert trials == [("1", "nav.py exits (lasting)"),
                  ("2", "nav.py exits (lasting), job.py/1 keeps an extra connection (lasting)")]
