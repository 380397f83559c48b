"""A nav that answers questions on a socket, and the check that asks it."""
import shlex

# This takes what nav does before it answers, which is where it may hang.
answering = """
import threading
server = socket.create_server(("127.0.0.1", 0))
with open("port", "w") as file:
    file.write(str(server.getsockname()[1]))
def serve():
    while True:
        with server.accept()[0] as client:
            client.recv(1)
            %s
            client.send(b"!")
threading.Thread(target=serve, daemon=True).start()
"""

question = """
import socket
link = socket.create_connection(("127.0.0.1", int(open("port").read())))
link.send(b"?")
assert link.recv(1)
"""
depth = " --check " + shlex.quote(f"depth=python3 -S -c {shlex.quote(question)} 2> /dev/null")
