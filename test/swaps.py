#!/usr/bin/env python3
"""A member that routinely swaps a connection is still reported if it loses it for good."""
from rov import Survey

dvl = """
server = socket.create_server(("127.0.0.1", 0))
publish("dvl", server.getsockname()[1])
clients = []
while True:
    for ready in select.select([server, *clients], [], [])[0]:
        if ready is server:
            clients.append(server.accept()[0])
            continue
        try:
            if ready.recv(4096) and ready.send(b"!"):
                continue
        except ConnectionError:
            pass
        clients.remove(ready)
        ready.close()
"""
connect = """
def connect():
    return socket.create_connection(("127.0.0.1", int(look_up("dvl"))))
"""
nav = connect + """
link, heard, swapped, swaps = connect(), monotonic(), monotonic(), 0
while monotonic() - heard < %s:
    if %s:
        link.close()
        link, swapped, swaps = connect(), monotonic(), swaps + 1
    link.send(b"?")
    sleep(0.005)
    if hears(0, link.fileno()):
        heard = monotonic()
link.close()
"""
logger = connect + """
while True:
    with connect():
        sleep(0.3)
    sleep(0.6)
"""
often = "monotonic() - swapped > 0.7"
once = "launch == 1 and swaps == 0 and monotonic() - swapped > 1.2"

# The dvl's end of the connection goes with it.
loss = {"nav loses a connection": "LASTING", "dvl loses a connection": "LASTING"}
Survey("dvl", {"dvl": dvl, "nav": nav % (0.2, often)}).expect(loss)
Survey("dvl", {"dvl": dvl, "nav": nav % (0.2, once)}).expect(loss)
Survey("dvl", {"dvl": dvl, "nav": nav % (600, often), "logger": logger}).expect({})
