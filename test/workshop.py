"""Starts the built server for a script, and talks to it. The test runner sets PROGRAM."""
import os
import socket
import subprocess
from contextlib import contextmanager


@contextmanager
def serving(folder="data", **settings):
    """Runs the server on this data, with these environment variables, and gives its port."""
    command = [os.environ["PROGRAM"], "--port", "0", "--data", folder]
    server = subprocess.Popen(command, env={**os.environ, **settings}, stdout=subprocess.PIPE, text=True)
    try:
        yield int(server.stdout.readline().rpartition(":")[2])
    finally:
        server.terminate()
        server.wait()


class Client:
    def __init__(self, port):
        self.stream = socket.create_connection(("127.0.0.1", port), timeout=120).makefile("rwb")

    def write(self, text):
        self.stream.write(text.encode() + b"\n")
        self.stream.flush()

    def read_reply(self):
        """Returns the next reply's indented lines, and its status."""
        lines = []
        while (line := self.stream.readline().decode()).startswith("  "):
            lines.append(line)
        return lines, line

    def send(self, request, expected="OK"):
        """Checks how the reply's status begins, and returns its other lines."""
        self.write(request)
        lines, status = self.read_reply()
        assert status.startswith(expected), (request[:40], status)
        return lines
