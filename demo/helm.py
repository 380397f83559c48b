"""Reads the sonar, and sends the thrusters a command every 10 ms.

Hidden timeouts: it polls flat out after 150 ms without a reading, and reconnects after 500 ms.
"""
import os
import select
import socket
import sys
import time


def connect():
    return socket.create_connection(("127.0.0.1", int(sys.argv[1])))


sonar = connect()
heard = connected = commanded = time.monotonic()
while True:
    wait = 0 if time.monotonic() - heard > 0.15 else 0.01
    try:
        if select.select([sonar], [], [], wait)[0] and sonar.recv(4096):
            heard = time.monotonic()
    except ConnectionError:
        pass
    now = time.monotonic()
    if now - max(heard, connected) > 0.5:
        sonar.close()
        sonar, connected = connect(), now
    if now - commanded >= 0.01:
        os.write(1, b"c")
        commanded = now
