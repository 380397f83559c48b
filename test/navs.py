"""Navs whose harm doesn't show in /proc, and a check that asks one a question."""
import shlex

# This takes what nav does before it answers, which is where it may hang.
answering = """
import threading
server = socket.create_server(("127.0.0.1", 0))
with open("port", "w") as file:
    file.write(str(server.getsockname()[1]))
def serve():
    while True:
        with server.accept()[0] as client:
            client.recv(1)
            %s
            client.send(b"!")
threading.Thread(target=serve, daemon=True).start()
"""

question = """
import socket
link = socket.create_connection(("127.0.0.1", int(open("port").read())))
link.send(b"?")
assert link.recv(1)
"""
depth = " --check " + shlex.quote(f"depth=python3 -S -c {shlex.quote(question)} 2> /dev/null")


def warning(stream):
    """Writes an alarm once in a launch, in two pieces."""
    return f"""
wait_for_silence()
os.write({stream}, b"FAIL")
sleep(0.05)
os.write({stream}, b"SAFE: dropping ballast\\n")
"""
