#!/usr/bin/env python3
"""Checks a first line that isn't a command, and a last line that has no line end."""
from workshop import Server

with Server() as server:
    for requests in ["HELP\nname One", "\ufeffname Two\nname Three"]:
        stranger = server.connect()
        stranger.write(requests)
        assert stranger.read_to_end() == b"ERR unknown: that isn't a command; try help\n"
    assert server.connect().send("list") == ["  cell 8 16\n"]

    client = server.connect()
    client.write("name Four\nname Five", end="")
    client.close_sending_side()
    assert client.read_to_end() == b"OK saved\n"
    assert server.connect().send("list") == ["  cell 8 16\n", "  name Four\n"]
