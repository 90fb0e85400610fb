#!/usr/bin/env python3
"""Checks that when parts fill much of 64 MB of memory, no request drops a waiting edit."""
from workshop import Client, serving

ANCHORS = "".join(f"anchor {j:064} 0 0\n" for j in range(16))


def check_list(client):
    for i in range(3000):
        for alternate in ["", "/a", "/b", "/c"]:
            client.send(f"draw p{i}{alternate}\n#\n{ANCHORS}save", "OK saved")
    client.send("define a p0", "OK saved")

    client.send("mark p0 at 1 0", "PREVIEW 1 ")
    parts = sorted(f"  part p{i} p{i}/a p{i}/b p{i}/c\n" for i in range(3000))
    assert client.send("list", "OK\n") == ["  cell 8 16\n", *parts, "  a = p0\n"]
    client.send("confirm", "OK saved")


with serving(STET_MEMORY="64M") as port:
    check_list(Client(port))
