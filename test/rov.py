"""Surveys a vehicle whose members are a few lines of Python each. The scripts here import this.

A quick survey is two pauses of 400 ms, so that a busy machine can't change its outcome. With
FULL_SEARCH set, as slow/thresholds.sh does, it's a full search, and each range is checked too.
"""
import os
import re
import shlex
import subprocess
import tempfile

import procs  # The members import it too.

is_full = "FULL_SEARCH" in os.environ


def timing(quick=(400, 400), full=(40, 700), learn=1000):
    """Returns the options for a survey's times, which are all given in milliseconds.

    Each pair is the shortest pause and the longest. `full` is for a full search, which ignores
    `quick`, and `quick` is for any other survey.
    """
    shortest, longest = full if is_full else quick
    return (f"--shortest {shortest}ms --longest {longest}ms --settle {400 if is_full else 1000}ms"
            f" --learn {learn}ms --recovery 600ms")


launcher = """
import os, signal, subprocess, sys
with open("launches", "a") as file:
    file.write(".")
pipe = os.pipe()
os.environ.update(LAUNCH=str(os.path.getsize("launches")), PIPE="%d %d" % pipe)
members = [subprocess.Popen([sys.executable, "-S", *each.split()], pass_fds=pipe)
           for each in sys.argv[1:]]
signal.pause()
"""

# Every member begins with this.
prelude = """
import os, procs, select, signal, socket, sys, time, tty
from time import monotonic, sleep
launch = int(os.environ["LAUNCH"])
beats, heart = map(int, os.environ["PIPE"].split())
def publish(name, value):
    os.symlink(str(value), f"{name}.{launch}")
def look_up(name):
    while not os.path.islink(f"{name}.{launch}"):
        sleep(0.005)
    return os.readlink(f"{name}.{launch}")
def beat(end=heart):
    while True:
        os.write(end, b".")
        sleep(0.005)
def hears(timeout, end=beats):
    return bool(select.select([end], [], [], timeout)[0] and os.read(end, 4096))
def wait_for_silence(timeout=0.2, end=beats):
    hears(None, end)
    while hears(timeout, end):
        pass
def is_stopped(name):
    return procs.state(look_up(name)) == "T"
def wait_for_stop(name):
    while not is_stopped(name):
        sleep(0.02)
def idle():
    while True:
        sleep(600)
"""


def imu_and_nav(timeout=0.2):
    """Returns an imu that others can watch, and a nav that exits if it's silent for this long."""
    return {"imu": "publish('imu', os.getpid()); beat()",
            "nav": f"wait_for_silence({timeout}); os._exit(1)"}


def rows_of(table):
    return [re.split(r"  +", line) for line in table.split("\n\n")[0].splitlines()[1:]]


class Run:
    """Runs the tool to its end, and takes apart what it printed."""

    def __init__(self, options, command, code=0, folder="."):
        run = subprocess.run([os.environ["PROGRAM"], *shlex.split(options), *command],
                             cwd=folder, capture_output=True, text=True, timeout=300)
        print(run.stderr, run.stdout)
        assert run.returncode == code
        self.report, self.progress = run.stdout, run.stderr
        self.message = run.stderr.splitlines()[-1]

        above, _, below = run.stdout.removeprefix("Quiet behavior\n").partition("\nTolerances\n")
        self.quiet_rows, self.rows = rows_of(above), rows_of(below)
        self.sockets = {row[0]: row[2] for row in self.quiet_rows}
        self.routines = {row[0]: row[3] for row in self.quiet_rows}
        self.trials = self.trials_of(".*")

    def trials_of(self, paused):
        return [(int(launch), int(length), seen) for launch, length, seen
                in re.findall(rf"launch (\d+): {paused} paused for (\d+) ms: (.*)", self.progress)]


class Survey(Run):
    def __init__(self, paused, members, options=timing(), log="", code=0):
        """`members` has each one's source, under its name and any arguments, as in "motor left".

        `log` is what the log holds at first, or None for no log.
        """
        self.folder = tempfile.mkdtemp(dir=".")
        with open(f"{self.folder}/log", "w") as file:
            file.write(log or "")
        options += "" if log is None else " --log log"
        for command, source in members.items():
            with open(f"{self.folder}/{command.split()[0]}", "w") as file:
                file.write(f"{prelude}{source}\nidle()\n")
        with open(f"{self.folder}/launch", "w") as file:
            file.write(launcher)
        try:
            super().__init__(f"-p {paused} {options}", ["python3", "-S", "launch", *members], code,
                             self.folder)
        finally:
            self.log = open(f"{self.folder}/log").read()
            print(self.log)
        assert "Traceback" not in self.log

    def expect(self, reactions, at={}):
        """`reactions` has "LASTING" or "passes" for each row, and is empty for "none seen".

        Each begins at 200 ms, unless `at` has another time for it.
        """
        found = sorted((row[1], row[4]) for row in self.rows)
        assert found == sorted((reactions or {"none seen": "-"}).items()), found
        for (launch, _, seen), (next_launch, _, _) in zip(self.trials, self.trials[1:]):
            assert next_launch == launch + ("(lasting)" in seen), seen
        for _, length, seen in self.trials:
            due = [each for each in reactions if length >= at.get(each, 200) + 40]
            assert all(each in seen for each in due), seen
        for row in self.rows if is_full and reactions else []:
            assert all(abs(int(end.split()[0]) - at.get(row[1], 200)) <= 30 for end in row[2:4]), row
