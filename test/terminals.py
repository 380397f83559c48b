#!/usr/bin/env python3
"""Each kind of terminal is a connection, no other file is, and the tool never touches one."""
from rov import Survey

prelude = """
import ctypes, fcntl, termios
master, port = os.openpty()
path = os.ttyname(port)
os.setsid()
fcntl.ioctl(port, termios.TIOCSCTTY, 0)
os.close(port)
def connect():
    return os.open(%s, os.O_RDWR | os.O_NOCTTY)
"""
# Like a real serial port, /dev/tty is a file in /dev itself.
terminals = {"port": "path", "master": "'/dev/ptmx'", "tty": "'/dev/tty'"}
others = {"null": "'/dev/null'", "file": "'launches'"}

deeds = {
    "closes": ("end = connect(); wait_for_stop('imu'); os.close(end)",
               "loses a connection (lasting)"),
    "reopens": ("end = connect(); wait_for_stop('imu'); os.close(end); sleep(0.2); connect()",
                "reopens a connection"),
    "opens": ("wait_for_stop('imu'); connect()", "keeps an extra connection (lasting)"),
    "dups": ("end = os.dup(connect()); wait_for_stop('imu'); os.dup(end)", None),
    "cycles": ("while True: end = connect(); sleep(0.5); os.close(end); sleep(0.2)", None),
}

members, expected = {"imu": "publish('imu', os.getpid())"}, []
for kind, path in (terminals | others).items():
    for deed, (source, reaction) in deeds.items():
        members[f"{kind}-{deed}"] = prelude % path + source
        if reaction and kind in terminals:
            expected.append(f"{kind}-{deed} {reaction}")

# This fails, and so fails the survey, at any event on its port.
members["guard"] = prelude % "path" + """
connect()
libc = ctypes.CDLL(None)
events = libc.inotify_init()
assert libc.inotify_add_watch(events, path.encode(), 0xfff) > 0
assert not os.read(events, 4096)
"""

survey = Survey("imu", members,
                "--shortest 400ms --longest 400ms --settle 3s --learn 1s --recovery 600ms")
assert [(launch, seen) for launch, _, seen in survey.trials] == [
    (1, ", ".join(expected)), (2, ", ".join(expected))]
assert all(survey.sockets[f"{kind}-dups"] == "2" for kind in terminals)
assert all(survey.sockets[f"{kind}-dups"] == "1" for kind in others)
