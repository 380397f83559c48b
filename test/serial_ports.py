#!/usr/bin/env python3
"""A serial port that's closed or reopened because of a pause is reported, as a socket would be."""
from rov import Survey

# The port has another number in each launch.
imu = """
spares = [os.openpty() for _ in range(launch)]
master, port = os.openpty()
publish("port", os.ttyname(port))
for end in [port, *sum(spares, ())]:
    os.close(end)
beat(master)
"""
nav = """
def connect():
    port = os.open(look_up("port"), os.O_RDWR | os.O_NOCTTY)
    tty.setraw(port)
    return port
port = connect()
"""

survey = Survey("imu", {"imu": imu, "nav": nav + "wait_for_silence(end=port); os.close(port)"})
survey.expect({"nav loses a connection": "LASTING"})
assert survey.sockets == {"launch": "0", "imu": "1", "nav": "1"}

Survey("imu", {"imu": imu, "nav": nav + """
while True:
    wait_for_silence(end=port)
    os.close(port)
    sleep(0.1)
    port = connect()
"""}).expect({"nav reopens a connection": "passes"})

Survey("imu", {
    "imu": "import threading; threading.Thread(target=beat).start()" + imu,
    "nav": nav + "while True: hears(None, port)",
    "logger": """
while True:
    ends = os.openpty()
    sleep(0.3)
    for end in ends:
        os.close(end)
    sleep(0.4)
""",
    "helm": "wait_for_silence(0.3); sys.exit()",
}).expect({"helm exits": "LASTING"}, at={"helm exits": 300})
