"""Reads the imu, and tells anyone who asks how deep the vehicle is.

Hidden timeouts: it drops its ballast after 200 ms without a reading, and hangs after 400 ms.
Neither shows in /proc.
"""
import os
import select
import signal
import socket
import time

listener = socket.socket(socket.AF_UNIX)
listener.bind("\0stallprobe-demo-nav")
listener.listen()

os.read(0, 4096)
heard, has_ballast = time.monotonic(), True
while time.monotonic() - heard < 0.4:
    ready = select.select([0, listener], [], [], 0.005)[0]
    if 0 in ready and os.read(0, 4096):
        heard = time.monotonic()
    if listener in ready:
        with listener.accept()[0] as client:
            client.send(b"12.5 m\n")
    if has_ballast and time.monotonic() - heard > 0.2:
        print("FAILSAFE: dropping ballast", flush=True)
        has_ballast = False
signal.pause()
