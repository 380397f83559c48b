#!/usr/bin/env python3
"""A connection or a program that comes late in the recovery, and stays, belongs to that trial."""
from rov import Survey, timing

start = """
import subprocess, threading
def connect():
    link = socket.socket(socket.AF_INET, socket.SOCK_DGRAM)
    link.connect(("127.0.0.1", 9999))
    return link
def every(period, job):
    def repeat():
        while True:
            due = monotonic() + period
            job()
            sleep(max(0, due - monotonic()))
    threading.Thread(target=repeat).start()
def wait_after_timeout(delay):
    wait_for_silence()
    hears(None)
    sleep(delay)
"""
check = " --check ok=true"


def survey_of(nav, options=""):
    return Survey("imu", {"imu": "beat()", "nav": start + nav}, timing() + options)


for delay, options in [(0.4, ""), (0.55, ""), (0.4, check)]:
    survey_of(f"wait_after_timeout({delay}); kept = connect()", options).expect(
        {"nav keeps an extra connection": "LASTING"})

for options in ["", check]:
    survey_of("""
every(0.25, lambda: subprocess.run(["sleep", "0.05"]))
wait_after_timeout(0.5)
subprocess.run(["ballast", "-f", "/dev/null"], executable="tail")
""", options).expect({"nav starts ballast": "LASTING"})

# With this many trials, some end just after a job has begun.
survey = survey_of("""
every(0.9, lambda: (link := connect(), sleep(0.3), link.close()))
every(0.5, lambda: subprocess.run(["sleep", "0.3"]))
""", " --repeats 6")
survey.expect({})
assert survey.trials[-1][0] == 1
