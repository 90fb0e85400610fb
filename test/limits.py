#!/usr/bin/env python3
"""Sends the built server the largest drawing, cell and preview, and then stops it with SIGTERM.

slow/largest.py tries a whole font of such drawings.
"""
import os

from workshop import Server

ROW = "#" * 32
BLOCK = f"{ROW}\n" * 64
ONE_CHANGE = "PREVIEW 1 character would change; confirm or cancel\n"
SAVED = "OK saved\n"


def check_largest_drawing(client):
    client.send("cell 32 64", SAVED)
    client.send(f"draw block\n{BLOCK}save", SAVED)
    client.send("define █ block", SAVED)
    assert f"  {ROW}\n" in client.send("show █")

    client.send("baseline 50", SAVED)
    assert "  COMMENT U+2588 is not thickened\n" in client.send("export bold 4x")
    client.send("draw wide\n" + f"{ROW[1:]}\n" * 64 + "save", SAVED)
    client.send("define ▉ wide", SAVED)
    assert "  FFFFFFFFFFFFFFFFFFFFFFFFFFFFFFF8\n" in client.send("export bold draft 4x")
    client.send("undefine ▉", ONE_CHANGE)
    client.send("confirm", SAVED)


def check_largest_preview(server, client):
    """A preview takes 999 more of the largest drawings, and then no more. All survive a kill."""
    assert "  unbuilt: █ (U+2588): block leaves the cell\n" in client.send("cell 32 63", ONE_CHANGE)
    anchors = "".join(f"anchor {i:064} 0 0\n" for i in range(16))
    for i in range(1, 1000):
        client.send(f"draw p{i}\n{BLOCK}{anchors}save", ONE_CHANGE)
    client.send("mark p1 at 1 1", "ERR full: a preview can have 1000 edits; confirm or cancel first\n")
    client.send("confirm", SAVED)

    server.kill_and_restart()
    later = server.connect(timeout=20)
    assert "  cell 32 63\n" in later.send("list")
    assert f"  {ROW}\n" in later.send("part p999")


def check_largest_kept_pixels(client):
    """They're pictured whole before they're lost, even in the smallest cell."""
    client.send("cell 32 64", ONE_CHANGE)
    client.send("confirm", SAVED)
    client.send("detach █", SAVED)
    client.send("cell 1 1", ONE_CHANGE)
    client.send("confirm", SAVED)
    assert f"  {'X' * 32} >\n" in client.send("undefine █", ONE_CHANGE)


with Server(port=os.environ["PORT"]) as server:
    first = server.connect(timeout=20)
    check_largest_drawing(first)
    check_largest_preview(server, first)
    last = server.connect(timeout=20)
    check_largest_kept_pixels(last)

    # It exits cleanly, though that last preview is still waiting.
    assert server.stop() == 0
