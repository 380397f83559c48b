#!/usr/bin/env python3
"""With an alarm, the log still gets everything, however slow it is and however the survey ends."""
import os
import signal
import subprocess
import time

# Each stream gets far more than a pipe holds, at the start and again at the shutdown.
member = """
import os, signal, sys, time
def say(word):
    sys.stdout.write(word.lower() * 500_000)
    sys.stdout.flush()
    sys.stderr.write(word * 500_000)
    sys.stderr.flush()
signal.signal(signal.SIGTERM, lambda *_: (say("Z"), os._exit(0)))
say("A")
open("/dev/stderr", "a").write("!")
open("ready", "w")
while True:
    time.sleep(0.05)
"""


def launch(log, learn):
    if os.path.exists("ready"):
        os.remove("ready")
    return subprocess.Popen(
        [os.environ["PROGRAM"], "--list", "--settle", "2s", "--learn", learn, "--alarm", "FAILSAFE",
         "--log", log, "python3", "-c", member],
        process_group=0, preexec_fn=lambda: signal.signal(signal.SIGINT, signal.SIG_DFL))


def check(text):
    assert [text.count(letter) for letter in "aAzZ!"] == [500_000] * 4 + [1]


open("log", "w").write("earlier\n")
assert launch("log", "400ms").wait(timeout=60) == 0
assert open("log").read().startswith("earlier\n")
check(open("log").read().removeprefix("earlier\n"))

tool = launch("interrupted", "60s")
while not os.path.exists("ready"):
    assert tool.poll() is None
    time.sleep(0.01)
os.killpg(tool.pid, signal.SIGINT)
assert tool.wait(timeout=60) == -signal.SIGINT
check(open("interrupted").read())

os.mkfifo("pipe")
with open("piped", "w") as copy:
    reader = subprocess.Popen(["sh", "-c", "exec < pipe; sleep 1; cat"], stdout=copy)
    assert launch("pipe", "400ms").wait(timeout=60) == 0 and reader.wait(timeout=60) == 0
check(open("piped").read())
