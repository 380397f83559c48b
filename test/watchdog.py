#!/usr/bin/env python3
"""A watchdog's routine checks of a program don't hide the second copy that it starts."""
from rov import Survey

sonar = """
if sys.argv[1:]:
    sleep(0.05)
    sys.exit()
if not os.path.islink(f"sonar.{launch}"):
    publish("sonar", os.getpid())
"""
watchdog = """
import itertools, subprocess, threading
command = [sys.executable, "-S", "sonar"]
def check():
    for number in itertools.count():
        subprocess.run(command + %s)
        sleep(0.25)
threading.Thread(target=check).start()
"""
replace = """
running = monotonic()
while monotonic() - running < 0.2:
    sleep(0.005)
    if not is_stopped("sonar"):
        running = monotonic()
subprocess.Popen(command)
"""

Survey("sonar", {"sonar": sonar, "watchdog": watchdog % '["--check"]' + replace}).expect(
    {"watchdog starts a replacement for sonar": "LASTING"})
Survey("sonar", {"sonar": sonar, "watchdog": watchdog % '["--check", str(number)]'}).expect({})
