#!/usr/bin/env python3
"""However a check or the tool ends, nothing that the check started is left running."""
import os
import signal
import subprocess
import time

from procs import has_ended, parent, state, wait_until


def pids(name):
    return [int(pid) for pid in open(name).read().split()]


def are_gone(name):
    return all(has_ended(pid) for pid in pids(name))


def survey(check, timeout="60s"):
    for name in ["system", "started", "rounds"]:
        open(name, "w").close()
    options = "--shortest 300ms --longest 300ms --settle 300ms --learn 400ms --recovery 400ms"
    return subprocess.Popen(
        [os.environ["PROGRAM"], *options.split(), "--check-timeout", timeout, "--check", check,
         "sh", "-c", "echo $$ > system; exec sleep 60"],
        stdout=subprocess.PIPE, stderr=subprocess.STDOUT, text=True,
        preexec_fn=lambda: signal.signal(signal.SIGINT, signal.SIG_DFL))


def finish(tool):
    output = tool.communicate(timeout=30)[0]
    print(output)
    wait_until(lambda: are_gone("started") and are_gone("system"))
    return output


# The third round is the one after the first pause. One sleep leaves the session.
stalls = """stall=printf . >> rounds; [ "$(cat rounds)" = ... ] || exit 0
trap '' TERM; setsid sleep 30 & first=$!; sleep 30 & echo $$ $first $! > started; wait"""
for ending in [signal.SIGINT, signal.SIGTERM, signal.SIGKILL]:
    tool = survey(stalls)
    wait_until(lambda: pids("started"))
    tool.send_signal(ending)
    output = finish(tool)
    assert tool.returncode == -ending and "fails" not in output
    assert ending == signal.SIGKILL or "unfinished: interrupted" in output

# The check and the system each have a helper, which is the parent of the first pid.
for victim in ["started", "system"]:
    tool = survey(stalls, "3s")
    wait_until(lambda: pids("started"))
    time.sleep(1)
    os.kill(parent(pids(victim)[0]), signal.SIGKILL)
    output = finish(tool)
    assert tool.returncode == 1 and "stet-exec was killed" in output and "fails" not in output

# What a check leaves is gone by the next pause, whether it has exited or run out of time.
for check, timeout, row in [
        ("bg=setsid sleep 30 & echo $! >> started", "60s", "none seen"),
        (stalls, "1s", "check stall fails")]:
    tool = survey(check, timeout)
    wait_until(lambda: pids("started"))
    wait_until(lambda: any(state(pid) == "T" for pid in pids("system")))
    assert are_gone("started")
    assert row in finish(tool) and tool.returncode == 0

tool = survey("rash=kill -9 0")
assert "check rash was killed by signal 9" in finish(tool) and tool.returncode == 1
