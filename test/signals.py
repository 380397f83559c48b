#!/usr/bin/env python3
"""However the tool is ended in the middle of a pause, none of the system is left behind."""
import os
import resource
import signal
import subprocess
import time

from procs import state, wait_until

# The member sleeps in short steps. If SIGTERM lands just as SIGCONT restarts a sleep, Python doesn't
# run its handler until that sleep is over. Its child leaves the session, and ignores SIGTERM.
member = """
import os, signal, subprocess, sys, time
signal.signal(signal.SIGTERM, signal.SIG_IGN)
runaway = subprocess.Popen(["sleep", "100"], start_new_session=True)
signal.signal(signal.SIGTERM, lambda *_: sys.exit("asked to exit"))
open("pid", "w").write(f"{os.getpid()} {runaway.pid}")
for _ in range(1000):
    time.sleep(0.1)
"""


def prepare():
    resource.setrlimit(resource.RLIMIT_CORE, (0, 0))
    for each in [signal.SIGINT, signal.SIGHUP, signal.SIGQUIT]:
        signal.signal(each, signal.SIG_DFL)


# A terminal signals the tool's whole group, and so does the command timeout.
handled = [(os.killpg, signal.SIGINT), (os.kill, signal.SIGTERM), (os.killpg, signal.SIGHUP)]
fatal = [(os.kill, signal.SIGKILL), (os.killpg, signal.SIGKILL), (os.killpg, signal.SIGQUIT)]
for send, ending in [(os.kill, signal.SIGINT), *handled, *fatal]:
    open("pid", "w").close()
    open("log", "w").close()
    options = "--shortest 2s --longest 2s --learn 400ms --recovery 400ms --log log"
    tool = subprocess.Popen(
        [os.environ["PROGRAM"], *options.split(), "python3", "-c", member],
        stdout=subprocess.PIPE, text=True, process_group=0, preexec_fn=prepare)
    wait_until(lambda: open("pid").read())
    pid, runaway = open("pid").read().split()
    wait_until(lambda: state(pid) == "T")

    tool.send_signal(signal.SIGTSTP)
    time.sleep(0.1)
    assert state(tool.pid) != "T", "Ctrl-Z would leave the member frozen"

    send(tool.pid, ending)
    report = tool.communicate(timeout=30)[0]
    assert tool.returncode == -ending, tool.returncode
    wait_until(lambda: state(pid) is None and state(runaway) is None)
    if (send, ending) not in fatal:
        assert "unfinished: interrupted" in report, report
        assert "asked to exit" in open("log").read()
