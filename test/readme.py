#!/usr/bin/env python3
"""Runs README.md's first example against the built server, and expects the replies that it shows."""
import pathlib
import re
import subprocess

from harness import ADDRESS, ask, expect, start

PROJECT = pathlib.Path(__file__).resolve().parent.parent


def first_example():
    """Its commands are the `sh` blocks, and their replies are the `text` blocks."""
    blocks = re.findall(r"```(sh|text)\n(.*?)```", (PROJECT / "README.md").read_text(encoding="utf-8"), re.S)
    commands, replies = ("".join(text for kind, text in blocks if kind == each) for each in ("sh", "text"))
    assert "FEED" in commands and "READ" in commands, "the example wasn't found"

    pathlib.Path("tmp").mkdir(exist_ok=True)
    pathlib.Path("demo").symlink_to(PROJECT / "demo")
    commands = commands.replace("127.0.0.1 9000", "%s %d" % ADDRESS)
    expect(subprocess.check_output(["bash", "-ec", commands], text=True, timeout=60), replies)


def request_with_no_newline():
    """It gets no reply when its sender closes its side, which a scene can't do by itself."""
    expect(ask("LAYOUT unfinished", b"word_bits 16\nsubframe_words 2\nbits_per_second 1\nmarkers 1 2\nEND"), [])
    expect(ask("OPEN second unfinished"), ["ERR missing layout"])


def main():
    server = start()
    try:
        first_example()
        request_with_no_newline()
    finally:
        server.kill()


if __name__ == "__main__":
    main()
