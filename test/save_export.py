#!/usr/bin/env python3
"""Runs README.md's example, and tries its command for saving both faces on replies that fail."""
import socket
import subprocess
import textwrap
import threading
from pathlib import Path

from workshop import Server

PROJECT = Path(__file__).resolve().parent.parent
SAVED = Path("pampa.bdf")
BOLD = Path("pampa-bold.bdf")
EXPORTED = "OK exported 34, left out 0, identical 0\n"


def readme_block(words):
    """Returns the one indented block of README.md that has these words."""
    paragraphs = (PROJECT / "README.md").read_text(encoding="utf-8").split("\n\n")
    [block] = [text for text in paragraphs if text.startswith("    ") and words in text]
    return textwrap.dedent(block) + "\n"


def run_shell(command, port, typed="", folder="."):
    """Returns what the command shows, and whether it succeeded."""
    arguments = ["sh", "-c", command.replace("7070", str(port))]
    done = subprocess.run(
        arguments, input=typed, cwd=folder, capture_output=True, encoding="utf-8", timeout=60
    )
    return done.stdout, done.returncode == 0


def save_export(port):
    return run_shell(readme_block(SAVED.name), port)


def replies_to(server, requests):
    """Sends the requests on a connection of their own, and returns the bytes of their replies."""
    client = server.connect(timeout=60)
    client.write(f"{requests}\nquit")
    return client.read_to_end().removesuffix(b"OK bye\n")


def save_from(*replies):
    """Runs the command against a server that sends just these bytes, to each connection in turn."""
    with socket.create_server(("127.0.0.1", 0)) as listener:
        listener.settimeout(60)

        def answer():
            for request, reply in zip(["export", "export bold"], replies):
                with listener.accept()[0] as connection:
                    connection.makefile("rb").read(len(f"{request}\nquit\n"))
                    connection.sendall(reply)

        thread = threading.Thread(target=answer)
        thread.start()
        outcome = save_export(listener.getsockname()[1])
        thread.join()
    return outcome


def check_example(server):
    typed = readme_block("draw n") + "quit\n"
    shown, succeeded = run_shell(readme_block("workshop()"), server.port, typed)
    assert succeeded and "ERR" not in shown and shown.count("PREVIEW") == 1
    assert shown.endswith(readme_block("OK built") + "OK bye\n")

    assert save_export(server.port) == (readme_block("OK exported 3"), True)
    assert b"\nBITMAP\nF0\n00\nB0\nC8\n88\n88\n00\n" in SAVED.read_bytes()
    assert b"\nBITMAP\nF8\n00\nF8\nEC\nCC\nCC\n00\n" in BOLD.read_bytes()


def check_demo(server):
    load = readme_block("workshop()").removesuffix("workshop\n") + readme_block("demo/pampa.txt")
    assert run_shell(load, server.port, folder=PROJECT) == ("OK saved\n" * 66 + "OK bye\n", True)
    assert save_export(server.port) == (EXPORTED * 2, True)
    lines = SAVED.read_text(encoding="ascii").splitlines()
    assert 'FAMILY_NAME "Pampa"' in lines and "FONTBOUNDINGBOX 6 11 0 -2" in lines
    rows = lines[lines.index("STARTCHAR U+00F1") + 6:][:12]
    assert rows == "00 68 90 00 B0 C8 88 88 88 00 00 ENDCHAR".split()
    assert [f"  {line}" for line in lines] == replies_to(server, "export").decode().splitlines()[:-1]
    earlier, earlier_bold = SAVED.read_bytes(), BOLD.read_bytes()

    assert sorted(Path().glob("pampa*")) == [BOLD, SAVED]
    assert b'WEIGHT_NAME "Bold"' in earlier_bold and b"WEIGHT_NAME" not in earlier
    bold_reply = replies_to(server, "export bold")
    assert [b"  " + line for line in earlier_bold.splitlines()] == bold_reply.splitlines()[:-1]

    # The regular face arrives, but only half of the bold one does.
    halves = replies_to(server, "export"), bold_reply[:len(bold_reply) // 2]
    assert save_from(*halves) == (EXPORTED + "the reply was cut short\n", False)
    assert BOLD.read_bytes() == earlier_bold

    # Another export stops at each of these points.
    reply = replies_to(server, "export 2x")
    status = reply.index(b"OK exported")
    for size in [0, 1, 2, len(reply) // 2, status - 1, status, status + 1]:
        assert save_from(reply[:size]) == ("the reply was cut short\n", False), size
    assert save_from(reply[:status + 13]) == ("OK exported 3\n", False)
    assert SAVED.read_bytes() == earlier

    replies_to(server, "cell 6 10\nconfirm")
    refusal = "ERR unbuilt: 4 characters are unbuilt, starting with g; try check or export draft\n"
    assert save_export(server.port) == (refusal, False)
    assert SAVED.read_bytes() == earlier

    # What was left of the failed tries doesn't get into the next file.
    replies_to(server, "cell 6 11\nconfirm\nname Other")
    assert save_export(server.port)[1]
    assert SAVED.read_bytes() == earlier.replace(b"Pampa", b"Other")
    assert BOLD.read_bytes() == earlier_bold.replace(b"Pampa", b"Other")

    # A character that isn't thickened makes the bold face's last line longer.
    replies_to(server, "draw under\n######\nat 0 10\nsave\ndefine _ under")
    counts = "OK exported 35, left out 0, identical 0"
    assert save_export(server.port) == (f"{counts}\n{counts}, not thickened 1\n", True)
    assert b"STARTCHAR U+005F\n" in SAVED.read_bytes()
    assert b"COMMENT U+005F is not thickened\n" in BOLD.read_bytes()


def check_refused_bold(server):
    """The regular file has been replaced by then, and the old bold one stays."""
    client = server.connect()
    letter, accent = "draw l\n#\n#\n#\nanchor r 2 0\nsave", "draw caron\n#\nhook r 0 0\nsave"
    for request in ["cell 4 4", "baseline 3", letter, accent, "define l l"]:
        client.send(request, "OK saved")
    assert save_export(server.port) == ("OK exported 2, left out 0, identical 0\n" * 2, True)

    client.send("define ľ l caron", "OK saved")
    advice = "starting with ľ (U+013E); in bold, caron touches l; try export bold draft\n"
    shown = f"OK exported 3, left out 0, identical 0\nERR unbuilt: 1 character is unbuilt, {advice}"
    assert save_export(server.port) == (shown, False)
    assert b"\nCHARS 3\n" in SAVED.read_bytes() and b"\nCHARS 2\n" in BOLD.read_bytes()

    client.send("define ž l l", "OK saved")
    client.send("export bold", f"ERR unbuilt: 2 characters are unbuilt, {advice}")
    client.send(
        "export bold 2x",
        "ERR unbuilt: 1 character is unbuilt, starting with ž (U+017E); try check or export draft\n",
    )


for check in [check_example, check_demo, check_refused_bold]:
    with Server(check.__name__) as server:
        check(server)
    for file in [SAVED, BOLD]:
        file.unlink()
