#!/usr/bin/env python3
"""A pause is timed from the stop of the last thread, and is reported as long as it really was."""
import os
import re
import signal
import subprocess
import time

from procs import state, wait_until

# One of three threads waits in posix_spawn until the script opens the pipe. That's a wait which
# SIGSTOP doesn't end, like one for a device. The thread then stops, and notes when it runs again.
member = """
import os, sys, threading, time
def work(number):
    if number == int(sys.argv[1]):
        os.posix_spawnp("sleep", ["sleep", "600"], os.environ,
                        file_actions=[(os.POSIX_SPAWN_OPEN, 0, "pipe", os.O_RDONLY, 0)])
        print(time.monotonic(), flush=True)
    time.sleep(600)
open("pid", "w").write(str(os.getpid()))
started = threading.Barrier(3)
for number in [1, 2]:
    threading.Thread(target=lambda number=number: (started.wait(), work(number))).start()
started.wait()
work(0)
"""
with open("member.py", "w") as file:
    file.write(member)
os.mkfifo("pipe")


def states(pid):
    return [state(f"{pid}/task/{thread}") for thread in os.listdir(f"/proc/{pid}/task")]


def is_asked_to_stop(pid):
    pending = int(re.search(r"ShdPnd:\s*(\w+)", open(f"/proc/{pid}/status").read())[1], 16)
    return "T" in states(pid) or pending >> (signal.SIGSTOP - 1) & 1


def survey(slow_thread, pause, meddle):
    """Runs one trial, and calls `meddle` once it has begun. Returns its exit code and output."""
    open("pid", "w").close()
    open("log", "w").close()
    options = (f"-p member.py/1 --shortest {pause}ms --longest {pause}ms --repeats 1"
               " --learn 400ms --recovery 400ms --log log")
    tool = subprocess.Popen(
        [os.environ["PROGRAM"], *options.split(), "python3", "member.py", str(slow_thread)],
        stdout=subprocess.PIPE, stderr=subprocess.STDOUT, text=True)
    try:
        wait_until(lambda: open("pid").read())
        pid = open("pid").read()
        wait_until(lambda: is_asked_to_stop(pid))
        meddle(tool, pid)
        output = tool.communicate(timeout=30)[0]
    finally:
        tool.kill()
    print(output)
    return tool.returncode, output


def release():
    global released_at
    released_at = time.monotonic()
    os.close(os.open("pipe", os.O_WRONLY))


def check_length(outcome, at_least):
    code, output = outcome
    assert code == 0
    # Once it's released, the child that the thread was waiting for becomes sleep.
    [row] = output.split("CONTRADICTED\n")[1].splitlines()
    reported = int(re.search(r"member.py/2 restarts as sleep +no pause +(\d+) ms", row)[1])
    stopped_for = (float(open("log").read()) - released_at) * 1000
    assert at_least <= reported <= stopped_for <= reported + 150, (reported, stopped_for)


def delay_the_stop(tool, pid):
    time.sleep(0.6)
    assert "D" in states(pid)
    release()


for slow_thread in range(3):
    check_length(survey(slow_thread, 300, delay_the_stop), at_least=300)


def stall_the_tool(tool, pid):
    release()
    wait_until(lambda: set(states(pid)) == {"T"})
    time.sleep(0.3)
    tool.send_signal(signal.SIGSTOP)
    time.sleep(1.5)
    tool.send_signal(signal.SIGCONT)


check_length(survey(1, 1000, stall_the_tool), at_least=1500)

# A stop that never reaches one thread isn't a trial, though the other threads have stopped.
code, output = survey(1, 300, lambda tool, pid: None)
assert code == 1 and "its stop wasn't confirmed within 5s" in output
assert "paused for" not in output
