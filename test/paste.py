#!/usr/bin/env python3
"""Checks that a font of 4,096 accented characters can be pasted in a few seconds.

It counts the server's own work. Each edit also waits for the disk, whose speed varies widely.
"""
import os
from concurrent.futures import ThreadPoolExecutor

from workshop import Server

MAX_SECONDS = 5
TWINS = ["  identical: a U+E000\n"]


def dots(n, width):
    return f"{n:0{width}b}".replace("0", ".").replace("1", "#")


def letter(name, i):
    return [
        f"draw {shape}\n########\n{dots(i, 8)}\nat 0 {y}\nanchor top 0 -2\nsave"
        for shape, y in [(name, 2), (f"{name}/short", 4)]
    ]


def accent(i):
    row = dots(i + 1, 3) + "\n"
    return [
        f"draw {shape}\n{row * height}hook top 0 {height - 1}\nanchor top 0 -2\nsave"
        for shape, height in [(f"a{i}", 2), (f"a{i}/flat", 1)]
    ]


def definition(i, name):
    return f"define U+{0xE000 + i:X} {name} a{i // 256 % 4} a{i // 1024}"


LETTERS = [request for i in range(256) for request in letter(f"L{i}", i)]
ACCENTS = [request for i in range(4) for request in accent(i)]
DEFINITIONS = [definition(i, f"L{i % 256}") for i in range(4096)]


def paste(client, requests, warnings=()):
    """Sends the requests without waiting for replies. Each has to be saved."""
    with ThreadPoolExecutor() as pool:
        pool.submit(client.write, "\n".join(requests))
        for request in requests:
            assert client.read_reply() == (list(warnings), "OK saved\n"), request


def check_new_font(server):
    first, second = server.connect(), server.connect()
    paste(first, LETTERS + ACCENTS + DEFINITIONS)

    second.send("undefine U+EFFF", "PREVIEW 1 ")
    second.send("confirm", "OK saved")
    assert second.send("define a L0 a0 a0", "OK saved") == TWINS
    assert first.send("name Big", "OK saved") == TWINS


def check_other_edits(server):
    """No kind of edit is slow just because the font is large, or has a warning."""
    client = server.connect()
    paste(client, LETTERS + ACCENTS + DEFINITIONS[:-1], TWINS)
    for command in ["detach", "attach"]:
        paste(client, [f"{command} U+{0xE000 + i:X}" for i in range(4095)], TWINS)
    others = ["draw spare\n#\nsave", "mark spare at 1 1", "erase spare", "name Big", "baseline 9"]
    paste(client, others * 800, TWINS)


def check_two_clients(server):
    """Each draws a letter just before its character, while the other does the same."""
    first, second = server.connect(), server.connect()
    paste(first, ACCENTS)
    groups = [letter(f"L{i}", i % 256) + [definition(i, f"L{i}")] for i in range(4092)]
    halves = [[request for group in groups[start::2] for request in group] for start in [0, 1]]
    with ThreadPoolExecutor() as pool:
        list(pool.map(paste, [first, second], halves))


for check, folder in [(check_new_font, "one"), (check_other_edits, "one"), (check_two_clients, "two")]:
    start = os.times().children_user
    with Server(folder) as server:
        check(server)
    seconds = os.times().children_user - start
    print(f"{check.__name__}: {seconds:.1f} s")
    assert seconds < MAX_SECONDS, check.__name__
