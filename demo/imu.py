"""Sends nav a reading every 10 ms."""
import os
import time

while True:
    os.write(1, b".")
    time.sleep(0.01)
