#!/usr/bin/env python3
"""Checks that a server with 64 MB of memory can edit a font that has all 4,096 characters.

Only a reply that's too large may be refused, and that leaves the edits waiting.
The test runner sets PROGRAM.
"""
from concurrent.futures import ThreadPoolExecutor

from workshop import Server

QUOTA = 4096

# Requests that picture no more than a few characters, and how each one's status begins.
SMALL_REQUESTS = [
    ("help", "OK"),
    ("name Small", "OK saved"),
    ("baseline 12", "OK saved"),
    ("list", "OK"),
    ("check", "OK"),
    ("part shared", "OK"),
    ("show 一", "OK built"),
    ("proof 一丁", "OK"),
    ("draw own\n#\nsave", "OK saved"),
    ("define 一 own", "PREVIEW 1 "),
    ("mark own at 1 1", "PREVIEW 1 "),
    ("confirm", "OK saved"),
    ("detach 一", "OK saved"),
    ("mark own at 2 2", "OK saved"),
    ("attach 一", "PREVIEW 1 "),
    ("cancel", "OK nothing saved"),
    ("undefine 一", "PREVIEW 1 "),
    ("confirm", "OK saved"),
    ("erase own", "OK saved"),
    ("define 一 shared", "OK saved"),
]


def check(server):
    client, other = server.connect(), server.connect()
    commands = {line.split()[0] for line in client.send("help")}
    assert commands == {request.split()[0] for request, _ in SMALL_REQUESTS} | {"cell", "export", "quit"}

    client.send("draw shared\n" + "########\n" * 16 + "save")
    for i in range(QUOTA):
        client.send(f"define {chr(0x4E00 + i)} shared")

    # In the usual cell, there's room to picture the whole font.
    client.send("proof")
    client.send("baseline 12")
    client.send("export", "OK exported 4097")
    client.send("cell 8 15", "PREVIEW 4,096 ")
    client.send("cancel")
    for cell in ["8 16", "32 64"]:
        client.send(f"cell {cell}", "OK saved")
        for request, expected in SMALL_REQUESTS:
            client.send(request, expected)

    # There's room for only one of these exports at a time, so the other waits its turn.
    with ThreadPoolExecutor() as pool:
        exports = pool.map(lambda each: each.send("export 2x")[-1], [client, other])
        assert list(exports) == ["  ENDFONT\n"] * 2

    # In the largest cell there's no room to picture it, or to export it at 4x, and only those
    # requests are refused. Each waits a while first, so they're sent together.
    client.send("undefine 一", "PREVIEW 1 ")
    other.send("undefine 丁", "PREVIEW 1 ")
    with ThreadPoolExecutor() as pool:
        export = pool.submit(other.send, "export 4x", "ERR busy")
        client.send("mark shared at 1 1", "ERR busy")
        assert export.result() == []
    other.send("confirm", "OK saved")
    client.send("confirm", "OK saved")
    client.send("show 一", "ERR missing")
    client.send("quit")


with Server(STET_MEMORY="64M") as server:
    check(server)
