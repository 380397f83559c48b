#!/usr/bin/env python3
"""A child that answers a check is no reaction, however late its parent waits for it."""
from navs import depth
from rov import Survey, timing

nav = """
import subprocess, threading
server = socket.create_server(("127.0.0.1", 0))
with open("port", "w") as file:
    file.write(str(server.getsockname()[1]))
def serve():
    children, due = [], monotonic()
    while True:
        if select.select([server], [], [], 0.01)[0]:
            with server.accept()[0] as client:
                children.append(os.fork())
                if children[-1] == 0:
                    client.send(client.recv(1))
                    os._exit(0)
        if monotonic() > due:
            children = [child for child in children if os.waitpid(child, os.WNOHANG)[0] == 0]
            due += %s
threading.Thread(target=serve, daemon=True).start()
"""
for period in [0.5, 3]:
    survey = Survey("imu", {"imu": "beat()", "nav": nav % period}, timing() + depth)
    survey.expect({})
    assert survey.trials[-1][0] == 1

quick = """
while True:
    wait_for_silence()
    subprocess.run(["true"])
"""
Survey("imu", {"imu": "beat()", "nav": nav % 0.5 + quick}, timing() + depth).expect(
    {"nav runs a short-lived process": "passes"})
