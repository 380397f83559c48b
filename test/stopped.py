#!/usr/bin/env python3
"""A member that another one stops is reported, and no trial begins with it still stopped."""
from rov import Survey

members = {"imu": "beat()", "thruster": "publish('thruster', os.getpid())"}
start = "thruster = int(look_up('thruster'))\n"

Survey("imu", members | {"nav": start + """
wait_for_silence()
os.kill(thruster, signal.SIGSTOP)
"""}).expect({"thruster is stopped": "LASTING"})

Survey("imu", members | {"nav": start + """
while True:
    wait_for_silence()
    os.kill(thruster, signal.SIGSTOP)
    hears(None)
    os.kill(thruster, signal.SIGCONT)
"""}).expect({"thruster is stopped": "passes"})

Survey("imu", members | {"nav": "while True: hears(None)", "limiter": start + """
while True:
    os.kill(thruster, signal.SIGSTOP)
    sleep(0.1)
    os.kill(thruster, signal.SIGCONT)
    sleep(0.2)
"""}).expect({})
