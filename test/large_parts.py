#!/usr/bin/env python3
"""Checks that when parts fill much of the memory, no request drops a waiting edit."""
import shutil

from workshop import Server

ANCHORS = "".join(f"anchor {j:064} 0 0\n" for j in range(16))


def check_list(client):
    for i in range(3000):
        for alternate in ["", "/a", "/b", "/c"]:
            client.send(f"draw p{i}{alternate}\n#\n{ANCHORS}save", "OK saved")
    client.send("define a p0", "OK saved")

    client.send("mark p0 at 1 0", "PREVIEW 1 ")
    parts = sorted(f"  part p{i} p{i}/a p{i}/b p{i}/c\n" for i in range(3000))
    assert client.send("list", "OK\n") == ["  cell 8 16\n", *parts, "  a = p0\n"]
    client.send("confirm", "OK saved")


def name(i):
    return f"{i:064}"


QUERIES = ["list", "check", "show U+E001", "proof x", f"part {name(1)}", "help"]


def add_largest_part(client, i):
    """Returns false if the store has no room for it."""
    for alternate in ["", f"/{name(1)}", f"/{name(2)}", f"/{name(3)}"]:
        client.write(f"draw {name(i)}{alternate}\n#\n{ANCHORS}save")
        status = client.read_reply()[1]
        if status != "OK saved\n":
            assert status == "ERR storage: the edit wasn't saved\n", status
            return False
    return True


def check_as_memory_fills(server):
    """One client waits with a preview and asks, while another adds parts until memory is full."""
    client, other = server.connect(), server.connect()
    for i in range(64):
        row = f"{i:08b}".replace("0", ".").replace("1", "#")
        client.send(f"draw {name(i)}\n{row}\nanchor t 0 2\nhook t 0 0\nsave")
    for i in range(4096):
        client.send(f"define U+{0xE000 + i:X} {name(i % 64)} {name(i // 64)} {name(1)} {name(2)}")
    client.send("undefine U+E000", "PREVIEW 1 ")

    for i in range(64, 4096):
        is_full = not add_largest_part(other, i)
        if is_full or i % 128 == 0:
            for query in QUERIES:
                client.write(query)
                assert client.read_reply()[1].startswith(("OK", "ERR busy")), query
        if is_full:
            break
    assert is_full

    client.send("confirm", "OK saved")
    client.send("show U+E000", "ERR missing")


def check_with_little_memory(client):
    """Each request is answered, and an edit waits until it's saved. Returns those that were busy."""
    statuses = {}
    for request in ["undefine U+E001", *QUERIES, f"mark {name(1)} at 0 0", "confirm", "cancel"]:
        client.write(request)
        statuses[request] = client.read_reply()[1]
        assert statuses[request].startswith(("OK", "PREVIEW", "ERR busy", "ERR storage", "ERR missing"))

    is_waiting = statuses["undefine U+E001"].startswith("PREVIEW") and statuses["confirm"] != "OK saved\n"
    assert (statuses["cancel"] == "OK nothing saved\n") == is_waiting, statuses
    return {request for request, status in statuses.items() if status.startswith("ERR busy")}


with Server("list", STET_MEMORY="64M") as server:
    check_list(server.connect())
with Server("filling", STET_MEMORY="40M") as server:
    check_as_memory_fills(server)

# That font is opened with anything from too little memory to enough.
busy = []
for megabytes in range(36, 52, 2):
    shutil.copytree("filling", "copy")
    with Server("copy", STET_MEMORY=f"{megabytes}M") as server:
        busy.append(check_with_little_memory(server.connect()))
    shutil.rmtree("copy")
assert {"list", "undefine U+E001"} <= busy[0] and not busy[-1], busy
