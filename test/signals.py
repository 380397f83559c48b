#!/usr/bin/env python3
"""However the tool is ended in the middle of a pause, none of the system is left behind."""
import os
import signal
import subprocess
import time

# The member sleeps in short steps. If SIGTERM lands just as SIGCONT restarts a sleep, Python doesn't
# run its handler until that sleep is over.
member = """
import os, signal, sys, time
signal.signal(signal.SIGTERM, lambda *_: sys.exit("asked to exit"))
open("pid", "w").write(str(os.getpid()))
for _ in range(1000):
    time.sleep(0.1)
"""


def state(pid):
    try:
        return open(f"/proc/{pid}/stat").read().rpartition(") ")[2][0]
    except (FileNotFoundError, ProcessLookupError):
        return None


def wait_until(condition):
    deadline = time.monotonic() + 30
    while not condition():
        assert time.monotonic() < deadline
        time.sleep(0.01)


for ending in [signal.SIGINT, signal.SIGTERM, signal.SIGKILL]:
    open("pid", "w").close()
    open("log", "w").close()
    options = "--shortest 2s --longest 2s --learn 400ms --recovery 400ms --log log"
    tool = subprocess.Popen(
        [os.environ["PROGRAM"], *options.split(), "python3", "-c", member],
        stdout=subprocess.PIPE, text=True, process_group=0,
        preexec_fn=lambda: signal.signal(signal.SIGINT, signal.SIG_DFL))
    wait_until(lambda: open("pid").read())
    pid = open("pid").read()
    wait_until(lambda: state(pid) == "T")

    tool.send_signal(signal.SIGTSTP)
    time.sleep(0.1)
    assert state(tool.pid) != "T", "Ctrl-Z would leave the member frozen"

    tool.send_signal(ending)
    report = tool.communicate(timeout=30)[0]
    assert tool.returncode == -ending, tool.returncode
    wait_until(lambda: state(pid) is None)
    if ending != signal.SIGKILL:
        assert "unfinished: interrupted" in report, report
        assert "asked to exit" in open("log").read()
