"""Starts the built server for a script, and talks to it. The test runner sets PROGRAM."""
import os
import socket
import subprocess


class Server:
    """In a `with`, runs the server on this data, with these environment variables."""

    def __init__(self, folder="data", port=0, **settings):
        self.folder, self.port, self.settings = folder, port, settings

    def __enter__(self):
        self.start()
        return self

    def __exit__(self, *_):
        self.stop()

    def start(self):
        command = [os.environ["PROGRAM"], "--port", str(self.port), "--data", self.folder]
        environment = {**os.environ, **self.settings}
        self.process = subprocess.Popen(command, env=environment, stdout=subprocess.PIPE, text=True)
        self.port = int(self.process.stdout.readline().rpartition(":")[2])

    def stop(self):
        """Sends SIGTERM, and returns the exit code."""
        self.process.terminate()
        return self.process.wait()

    def kill_and_restart(self):
        """It comes back on the same port."""
        self.process.kill()
        self.process.wait()
        self.start()

    def connect(self, timeout=120):
        return Client(socket.create_connection(("127.0.0.1", self.port), timeout))


class Client:
    def __init__(self, connection):
        self.connection = connection
        self.stream = connection.makefile("rwb")

    def write(self, text, end="\n"):
        self.stream.write((text + end).encode())
        self.stream.flush()

    def close_sending_side(self):
        self.connection.shutdown(socket.SHUT_WR)

    def read_reply(self):
        """Returns the next reply's indented lines, and its status."""
        lines = []
        while (line := self.stream.readline().decode()).startswith("  "):
            lines.append(line)
        return lines, line

    def read_to_end(self):
        """Returns all the bytes that come before the server closes the connection."""
        return self.stream.read()

    def send(self, request, expected="OK"):
        """Checks how the reply's status begins, and returns its other lines."""
        self.write(request)
        lines, status = self.read_reply()
        assert status.startswith(expected), (request[:40], status)
        return lines
