#!/usr/bin/env python3
"""Exports characters that were detached before the program had bold.

data/before_bold.tar.gz has two data folders that the program wrote at commit c7d966a:
- caron: in a cell of 6 by 4, a detached ľ whose caron is one column from its stem.
- demo: the demo, with ñ and ü detached.
"""
import subprocess
from pathlib import Path

from workshop import Server


def refusal(character):
    return (
        f"ERR unbuilt: 1 character is unbuilt, starting with {character}; in bold, an accent might"
        " touch (use a scale, or attach it and detach it again); try export bold draft\n"
    )


def check_caron(client):
    client.send("export bold", "ERR unbuilt")

    # These parts give the same pixels, but with the caron's dot in the letter.
    client.send("draw l\n#.#\n#..\n#..\nanchor r 2 0\nsave", "OK saved")
    client.send("draw caron\n.\nhook r 0 0\nsave", "OK saved")
    client.send("export bold", refusal("ľ (U+013E)"))
    client.send("export bold 2x", "OK exported 2, left out 0, identical 0\n")


def check_demo(client):
    client.send("export bold", refusal("ü (U+00FC)"))
    client.send("attach ü", "OK saved")
    client.send("detach ü", "OK saved")
    client.send("export bold", "OK exported 34, left out 0, identical 0\n")
    client.send("mark u anchor top 2 -3", "PREVIEW")
    client.send("confirm", "OK saved")
    client.send("export bold", "OK exported 34, left out 0, identical 0\n")


subprocess.run(["tar", "-xzf", Path(__file__).parent / "data/before_bold.tar.gz"], check=True)
with Server("caron") as server:
    check_caron(server.connect())
with Server("demo") as server:
    check_demo(server.connect())
