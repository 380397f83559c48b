#!/usr/bin/env python3
"""A burst of CPU in one launch's quiet time doesn't hide an endless spin, on real processes."""
import os
import sys

sys.path.append(os.path.join(os.path.dirname(os.path.abspath(__file__)), "..", "test"))
from rov import Survey

options = "--shortest 80ms --longest 700ms"
Survey("imu", {"imu": "beat()", "nav": """
end = monotonic() + 1.3
while launch == 2 and monotonic() < end:
    pass
wait_for_silence()
while True:
    pass
"""}, options).expect({"nav spins": "LASTING"})

Survey("imu", {"imu": "", "planner": """
while True:
    end = monotonic() + 1
    while monotonic() < end:
        pass
    sleep(0.9)
"""}, options).expect({})
