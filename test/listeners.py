#!/usr/bin/env python3
"""A job that listens on a new TCP port each time isn't blamed, but a lost listener is."""
from rov import Survey, timing

logger = """
import threading
def job():
    while True:
        with socket.create_server(("127.0.0.1", 0)):
            sleep(0.5)
        sleep(0.4)
threading.Thread(target=job).start()
"""
options = timing(learn=2000)

# With this many trials, some end while the job is listening.
Survey("imu", {"imu": "", "logger": logger}, options + " --repeats 8").expect({})

Survey("imu", {"imu": "beat()", "logger": logger + """
with socket.create_server(("127.0.0.1", 0)):
    wait_for_silence()
"""}, options).expect({"logger loses a connection": "LASTING"})
