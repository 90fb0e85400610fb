#!/usr/bin/env python3
"""Fills a font to its quotas with the costliest characters, and times each kind of request.

Run it with PROGRAM set to the built server.
"""
import random
import sys
import tempfile
import threading
import time
from pathlib import Path

sys.path.append(str(Path(__file__).resolve().parent.parent / "test"))
from workshop import Server

QUOTA = 4096
MAX_WAITING = 1000


def noise(height):
    """Rows of random dots. The first and last are full, so that neighbors are sure to touch.

    The last column is left for bold.
    """
    full = "1" * 31 + "0"
    rows = [f"{random.getrandbits(31):031b}0" for _ in range(height - 2)]
    return "\n".join([full, *rows, full]).replace("1", "#").replace("0", ".")


def timed(server, client, request, expected="OK"):
    """Prints how long a request takes, and the longest that it holds up another client."""
    other, waits, done = server.connect(), [0], threading.Event()

    def keep_asking():
        while not done.wait(0.01):
            start = time.time()
            other.send("help")
            waits.append(time.time() - start)

    thread = threading.Thread(target=keep_asking)
    thread.start()
    start = time.time()
    try:
        lines = client.send(request, expected)
    finally:
        seconds = time.time() - start
        done.set()
        thread.join()
    size = sum(len(line.encode()) for line in lines)
    print(f"{request[:28]!r:34} {seconds:5.2f} s {size:9} bytes, others waited {max(waits):.2f} s")


def largest_drawing(shape):
    anchors = "".join(f"anchor {i:064} 0 0\n" for i in range(15))
    return f"draw {shape}\n{noise(56)}\nat 0 7\nanchor top 0 -2\n{anchors}save"


def fill(client):
    client.send("cell 32 64")
    client.send("baseline 50")
    client.send("draw low\n#\nhook top 0 0\nanchor top 0 -2\nsave")
    client.send("draw high\n#\nhook top 0 0\nsave")
    for i in range(QUOTA - 2):
        for alternate in ["", "/a", "/b", "/c"]:
            client.send(largest_drawing(f"p{i}{alternate}"))
    client.send("draw more\n#\nsave", "ERR full")
    for i in range(QUOTA):
        client.send(f"define {chr(0x4E00 + i)} p{i % (QUOTA - 2)} low low high")
    client.send("define a p0", "ERR full")


def check(server):
    client, start = server.connect(), time.time()
    fill(client)
    print(f"filled in {time.time() - start:.0f} s")

    for request in ["list", "check", "part p0", "show 一", "proof", "proof " + "一" * 1360]:
        timed(server, client, request)
    for request in ["name " + "n" * 40, "baseline 63", "export", "export 4x"]:
        timed(server, client, request)
    for request in ["export bold", "export bold 4x"]:
        timed(server, client, request, "OK exported 4097")
    timed(server, client, "mark high hook top -1 0", "PREVIEW 4,096")
    timed(server, client, "confirm")

    # The most edits that can wait, each to a different part, and the last to every character.
    client.send(largest_drawing("p0"), "PREVIEW")
    for i in range(1, MAX_WAITING - 1):
        client.send(largest_drawing(f"p{i}/a"), "PREVIEW")
    timed(server, client, "mark high hook top -2 0", "PREVIEW 4,096")
    timed(server, client, "mark p0 at 0 7", "ERR full")
    timed(server, client, "confirm")

    # A detached character that's unbuilt would lose its kept pixels.
    client.send("detach 一")
    client.send("cell 32 62", "PREVIEW 4,096")
    client.send("confirm")
    for request in ["attach 一", "define 一 p1", "undefine 一"]:
        timed(server, client, request, "PREVIEW 1 ")
        client.send("cancel")
    client.send("cell 32 64", "PREVIEW 4,096")
    client.send("confirm")
    client.send("attach 一")

    # Now every character tries all 256 choices of shapes, and each fails at its last piece.
    for alternate in "abc":
        client.send(f"draw low/{alternate}\n#\nhook top 0 0\nanchor top 0 -2\nsave")
        client.send(f"draw high/{alternate}\n#\nhook top 0 -1\nsave")
    timed(server, client, "mark high hook top 0 -1", "PREVIEW 4,096")
    for request in ["confirm", "check", "show 一", "proof", "mark p0 at 0 7"]:
        timed(server, client, request)
    timed(server, client, "export", "ERR unbuilt")
    timed(server, client, "export draft 4x")
    timed(server, client, "export bold", "ERR unbuilt")
    timed(server, client, "export bold draft")
    with open(f"/proc/{server.process.pid}/status") as status:
        print(next(line for line in status if line.startswith("VmHWM")), end="")


with tempfile.TemporaryDirectory() as folder, Server(f"{folder}/data") as server:
    check(server)
