#!/usr/bin/env python3
"""However a member comes to be stopped, it's reported, unless that's the pause or its routine."""
from rov import Survey

stop = "os.kill(os.getpid(), signal.%s)"
on_cue = "wait_for_stop('imu'); "
members = {
    # The paused member itself stops again, once the tool has resumed it.
    "imu": f"""
publish("imu", os.getpid())
signal.signal(signal.SIGCONT, lambda *_: {stop % "SIGSTOP"})
""",
    "stop": on_cue + stop % "SIGSTOP",
    "suspend": "os.setpgid(0, 0); signal.signal(signal.SIGTSTP, signal.SIG_DFL); "
               + on_cue + stop % "SIGTSTP",
    "headless": f"""
import ctypes, threading
threading.Thread(target=lambda: (wait_for_stop("imu"), {stop % "SIGSTOP"})).start()
ctypes.CDLL(None).pthread_exit(0)
""",
    # Only the first launch's quiet time shows this one stopped.
    "routine": "launch == 1 or wait_for_stop('imu'); " + stop % "SIGSTOP",
}
expected = ", ".join(f"{name} is stopped (lasting)" for name in members if name != "routine")
survey = Survey("imu", members)
assert [(launch, seen) for launch, _, seen in survey.trials] == [(1, expected), (2, expected)]
