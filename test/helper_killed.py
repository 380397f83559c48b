#!/usr/bin/env python3
"""If the tool's helper process is killed, the survey stops, blames nobody and leaves nothing."""
import os
import signal
import subprocess

from procs import has_ended, state, wait_until


def launched():
    """Returns the helper's pid and the members' of every launch."""
    return [[int(pid) for pid in line.split()] for line in open("pids")]


larger = "sleep 60 & sonar=$!; setsid tail -f /dev/null & echo $PPID $sonar $! >> pids; wait"
alone = "echo $PPID $$ >> pids; exec sleep 23"
after_an_orphan = "(true &); " + alone
options = "-p sleep --shortest 1s --longest 1s --settle 300ms --learn 400ms --recovery 1s"


def in_the_rehearsal(tool, sonar):
    while "rehearsing" not in tool.stdout.readline():
        assert tool.poll() is None


def in_a_pause(tool, sonar):
    wait_until(lambda: state(sonar) == "T")


def in_a_recovery(tool, sonar):
    in_a_pause(tool, sonar)
    wait_until(lambda: state(sonar) != "T")


def in_the_second_recovery(tool, sonar):
    in_a_recovery(tool, sonar)
    in_a_recovery(tool, sonar)


def survey(system, wait_for_moment, victim, ending):
    """Signals one of the pids that the system wrote, and returns the exit code and the output."""
    open("pids", "w").close()
    tool = subprocess.Popen([os.environ["PROGRAM"], *options.split(), "sh", "-c", system],
                            stdout=subprocess.PIPE, stderr=subprocess.STDOUT, text=True)
    try:
        wait_until(launched)
        wait_for_moment(tool, launched()[0][1])
        os.kill(launched()[0][victim], ending)
        output = tool.communicate(timeout=30)[0]
        print(output)
        wait_until(lambda: all(has_ended(pid) for pids in launched() for pid in pids))
        return tool.returncode, output
    finally:
        tool.kill()
        for _, *members in launched():
            for pid in members:
                if not has_ended(pid):
                    os.kill(pid, signal.SIGKILL)


moments = [in_the_rehearsal, in_a_pause, in_a_recovery]
cases = [(system, moment) for system in [larger, alone] for moment in moments]
for system, moment in [*cases, (alone, in_the_second_recovery), (after_an_orphan, in_a_recovery)]:
    code, output = survey(system, moment, 0, signal.SIGKILL)
    assert code == 1 and "stet-exec was killed" in output
    assert "exits" not in output and len(launched()) == 1

# The helper ends with the last member too, and that's a finding.
for ending in [signal.SIGKILL, signal.SIGTERM]:
    code, output = survey(alone, in_a_recovery, 1, ending)
    assert code == 0 and "sleep exits" in output and "stet-exec" not in output
