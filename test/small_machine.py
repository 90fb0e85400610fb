#!/usr/bin/env python3
"""Checks that a server with 64 MB of memory can edit a font that has all 4,096 characters.

The test runner sets PROGRAM.
"""
import os
import socket
import subprocess

QUOTA = 4096


def send(stream, request, expected="OK"):
    stream.write(request.encode() + b"\n")
    stream.flush()
    while (line := stream.readline()).startswith(b"  "):
        pass
    assert line.decode().startswith(expected), (request[:40], line)


def check(stream):
    send(stream, "draw shared\n" + "########\n" * 16 + "save")
    for i in range(QUOTA):
        send(stream, f"define {chr(0x4E00 + i)} shared")
    send(stream, "help")
    send(stream, "undefine 一", "PREVIEW 1 ")
    send(stream, "confirm", "OK saved")


def main():
    command = [os.environ["PROGRAM"], "--port", "0", "--data", "data"]
    settings = {**os.environ, "STET_MEMORY": "64M"}
    server = subprocess.Popen(command, env=settings, stdout=subprocess.PIPE, text=True)
    try:
        port = int(server.stdout.readline().rpartition(":")[2])
        check(socket.create_connection(("127.0.0.1", port), timeout=120).makefile("rwb"))
    finally:
        server.terminate()
        server.wait()


main()
