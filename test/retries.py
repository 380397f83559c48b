#!/usr/bin/env python3
"""Retries that go on beside a steady connection are lasting, and nobody else is blamed for them."""
from rov import Survey, timing

nav = """
def connect():
    link = socket.socket(socket.AF_INET, socket.SOCK_DGRAM)
    link.connect(("127.0.0.1", 9999))
    return link
steady = connect()
while True:
    wait_for_silence()
    while not hears(0) or %s:
        with connect():
            sleep(0.1)
"""
reopens = "nav reopens a connection"

survey = Survey("imu", {"imu": "beat()", "nav": nav % True, "spare": ""}, timing() + " -p spare")
assert survey.rows.pop()[:2] == ["spare", "none seen"]
survey.trials = survey.trials_of("imu")
survey.expect({reopens: "LASTING"})

survey = Survey("imu", {"imu": "beat()", "nav": nav % False})
survey.expect({reopens: "passes"})
assert survey.trials[-1][0] == 1
