#!/usr/bin/env python3
"""Checks that a confirmed edit survives a kill, and that a POST from a web page runs no command."""
import os
from contextlib import suppress

from workshop import Server

SAVED = "OK saved\n"


def check_kill(server):
    client = server.connect(timeout=20)
    client.send("draw n\n###\n#.#\nat 0 2\nanchor top 1 -2\nsave", SAVED)
    client.send("draw tilde\n.##\n#..\nhook top 1 1\nsave", SAVED)
    assert client.send("define ñ n tilde", SAVED) == ["  unbuilt: ñ (U+00F1): tilde leaves the cell\n"]
    client.send(
        "draw tilde/flat\n###\nhook top 1 0\nsave",
        "PREVIEW 1 character would change; confirm or cancel\n",
    )
    client.send("confirm", SAVED)

    server.kill_and_restart()
    assert "  n + tilde/flat: fits\n" in server.connect(timeout=20).send("show ñ")


def check_post(server):
    # The server closes this connection early, so both the write and the read may fail.
    browser = server.connect(timeout=20)
    with suppress(ConnectionError):
        browser.write("POST / HTTP/1.1\r\nHost: a\r\n\r\nundefine ñ\nconfirm")
        browser.read_to_end()
    assert "  ▀▀▀\n" in server.connect(timeout=20).send("proof ñ")


with Server(port=os.environ["PORT"]) as server:
    check_kill(server)
    check_post(server)
