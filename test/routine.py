#!/usr/bin/env python3
"""A job from the first launch's quiet time isn't blamed on a pause in the second launch."""
from rov import Survey, imu_and_nav

server = """
listener = socket.create_server(("127.0.0.1", 0))
publish("port", listener.getsockname()[1])
"""

# After the first launch, the job comes at the worst time: only when the imu is stopped.
logger = """
import subprocess
address = ("127.0.0.1", int(look_up("port")))
steady = socket.create_connection(address)
while True:
    if launch == 1 or is_stopped("imu"):
        with socket.create_connection(address):
            subprocess.run(["sleep", "0.3"])
        if launch > 1:
            print("job done after a relaunch", flush=True)
    sleep(0.1)
"""
survey = Survey("imu", imu_and_nav(0.5) | {"server": server, "logger": logger},
                "--shortest 175ms --longest 700ms --precision 200ms --repeats 1"
                " --learn 1s --recovery 600ms")
assert "job done after a relaunch" in survey.log
assert survey.routines["logger"] == "opens sockets, runs helpers"
assert [row[1] for row in survey.rows] == ["nav exits"]
