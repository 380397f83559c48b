"""Starts a pretend underwater vehicle: sonar -> helm -> thrusters.

Hidden timeout: this replaces the sonar after 1 s without its heartbeat.
"""
import os
import select
import socket
import subprocess
import sys


def start(script, *arguments, **options):
    path = os.path.join(os.path.dirname(__file__), script)
    return subprocess.Popen([sys.executable, path, *map(str, arguments)], **options)


def start_sonar():
    return start("sonar.py", sonar_socket.fileno(),
                 pass_fds=[sonar_socket.fileno()], stdout=subprocess.PIPE)


sonar_socket = socket.create_server(("127.0.0.1", 0))
sonar = start_sonar()
helm = start("helm.py", sonar_socket.getsockname()[1], stdout=subprocess.PIPE)
thrusters = start("thrusters.py", stdin=helm.stdout)

while True:
    is_ready = select.select([sonar.stdout], [], [], 1.0)[0]
    if not is_ready or not os.read(sonar.stdout.fileno(), 4096):
        sonar.kill()
        sonar.wait()
        sonar = start_sonar()
