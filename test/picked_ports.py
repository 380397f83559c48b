#!/usr/bin/env python3
"""A routine socket isn't blamed on a pause just because the kernel picked another port for it."""
import socket

from rov import Survey, imu_and_nav

# Each job is a kind of client, and the address that its server listens on.
hosts = ["127.0.0.1", "0.0.0.0"] + ["::"] * socket.has_dualstack_ipv6()
kinds = [f"{client}@{host}" for client in ["tcp", "udp", "sendto"] for host in hosts]
kinds.insert(0, "leak@127.0.0.1")  # No quiet time shows this one, so it does get the blame.

# The first launch shows the job. After that, it's done when the imu is stopped, and is slow.
job = """
from socket import *
kind = sys.argv[1]
style, host = kind.split("@")
server = socket(AF_INET6 if host == "::" else AF_INET, SOCK_STREAM if style == "tcp" else SOCK_DGRAM)
if host == "::":
    server.setsockopt(IPPROTO_IPV6, IPV6_V6ONLY, 0)
server.bind((host, 0))
address = ("127.0.0.1", server.getsockname()[1])
if server.type == SOCK_STREAM:
    server.listen()
def job(length):
    with socket(AF_INET, server.type) as client:
        if style in ["sendto", "leak"]:
            client.sendto(b"?", address)
        else:
            client.connect(address)
        accepted = server.accept()[0] if server.type == SOCK_STREAM else client
        sleep(length)
        accepted.close()
while launch == 1:
    sleep(0.2) if style == "leak" else job(0.2)
wait_for_stop("imu")
os.write(1, f"{kind}\\n".encode())
job(60)
"""
survey = Survey("imu", imu_and_nav(0.5) | {f"job {kind}": job for kind in kinds},
                "--shortest 800ms --longest 800ms --learn 1s --recovery 1s")
assert set(kinds) <= set(survey.log.split())
assert [(launch, seen) for launch, _, seen in survey.trials] == [
    (1, "nav exits (lasting)"),
    (2, "nav exits (lasting), job/1 keeps an extra connection (lasting)")]
