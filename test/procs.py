"""Looks at real processes, and waits for them. The scripts here import this.

Once a script has, so can any Python program that it has the tool launch.
"""
import os
import time

os.environ["PYTHONPATH"] = os.path.dirname(os.path.abspath(__file__))


def stat_field(pid, number):
    """Returns a field by its number in proc(5), from 3 on. `pid` may be "PID/task/THREAD"."""
    with open(f"/proc/{pid}/stat") as file:
        return file.read().rpartition(") ")[2].split()[number - 3]


def state(pid):
    """Returns a letter, such as "T" for a process that's stopped, or None for one that's gone."""
    try:
        return stat_field(pid, 3)
    except (FileNotFoundError, ProcessLookupError):
        return None


def has_ended(pid):
    return state(pid) in [None, "Z", "X"]


def parent(pid):
    return int(stat_field(pid, 4))


def wait_until(condition):
    """Fails after 20 s. A process that a script expects to be killed has to sleep for longer."""
    deadline = time.monotonic() + 20
    while not condition():
        assert time.monotonic() < deadline
        time.sleep(0.005)
