"""Sends a reading to each client, and a heartbeat to the launcher, every 10 ms."""
import os
import select
import socket
import sys

listener = socket.socket(fileno=int(sys.argv[1]))
clients = []
while True:
    if select.select([listener], [], [], 0.01)[0]:
        clients.append(listener.accept()[0])
    os.write(1, b".")
    for client in list(clients):
        try:
            client.send(b"r")
        except OSError:
            clients.remove(client)
            client.close()
