"""A check: asks nav how deep the vehicle is, and waits for the answer."""
import socket

nav = socket.socket(socket.AF_UNIX)
nav.connect("\0stallprobe-demo-nav")
print(float(nav.recv(4096).split()[0]))
