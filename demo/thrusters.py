"""Obeys the helm.

Hidden timeout: once it has had a command, it shuts down after 300 ms without one.
"""
import os
import select

os.read(0, 4096)
while select.select([0], [], [], 0.3)[0] and os.read(0, 4096):
    pass
