#!/usr/bin/env python3
"""Runs the built server, to see that checking a layout holds up no other connection.

Work takes no time in a scene, so only a real build can show this.
"""
import concurrent.futures
import os
import time

from harness import ARINC_MARKERS, MANY_MARKERS, ask, expect, header, start

PLAIN = header(12, 8, ARINC_MARKERS, 96) + "measure second s\nsample * from 2\nEND\n"
STREAM = b"".join((ARINC_MARKERS[i % 4] << 84 | i << 72).to_bytes(12, "big") for i in range(80))
SLOW = header(8, 16, [0x80, 0x82], 128) + "counter 1 from 3[3:0] 5[3:0] 7[3:0] 9[3:0]\n"


def save(name, layout):
    return ask(f"LAYOUT {name}", f"{layout}END\n".encode())


def expect_promptly(line, body, last_line):
    began = time.monotonic()
    expect(ask(line, body)[-1], last_line)
    waited = time.monotonic() - began
    assert waited < 1, f"{line} waited {waited:.1f} s"


def expect_prompt_replies(name):
    expect_promptly(f"OPEN {name} plain", b"", "OK")
    expect_promptly(f"FEED {name} 0", STREAM, "OK 960")
    expect_promptly(f"CLOSE {name}", b"", "OK closed layout=plain bytes=960 framed=7392 skipped=288 pending=0")
    expect_promptly(f"LAYOUT {name}", PLAIN.encode(), "OK")


def one_slow_layout(pool):
    """A different text comes under its name at the same time."""
    replies = [pool.submit(save, "slow", SLOW + comment) for comment in ("", "# another\n")]
    time.sleep(0.3)
    expect_prompt_replies("beside")
    assert not any(reply.done() for reply in replies), "this needs a layout that takes longer to check"
    expect(sorted(reply.result() for reply in replies), [["ERR exists"], ["OK"]])


def more_slow_layouts_than_cores(pool, server):
    """Every kind of request goes on beside them, and so does a shutdown."""
    largest = header(32, 8192, MANY_MARKERS) + "counter 64 from 8192[15:0]\n"
    largest += "".join(f"measure m{i} u\nsample 1,2,3,4 in 0 of 64 from 2\n" for i in range(20_000)) + "END\n"
    replies = [pool.submit(save, f"slow{i}", SLOW) for i in range(min(3 * os.cpu_count(), 60))]
    for turn in range(10):
        time.sleep(0.2)
        name = f"among{turn}"
        expect_prompt_replies(name)
        expect_promptly(f"LAYOUT {name}-largest", largest.encode(), "OK")
        expect_promptly(f"READ {name} *", b"", "OK 77")
        expect_promptly(f"REREAD {name} plain *", b"", "OK 77")
        expect_promptly(f"GAPS {name}", b"", "OK 2")

    assert not any(reply.done() for reply in replies), "this needs a layout that takes longer to check"
    server.terminate()
    expect(server.wait(30), 0)


def main():
    server = start()
    pool = concurrent.futures.ThreadPoolExecutor(60)
    try:
        expect(ask("LAYOUT plain", PLAIN.encode()), ["OK"])
        one_slow_layout(pool)
        more_slow_layouts_than_cores(pool, server)
    finally:
        server.kill()


if __name__ == "__main__":
    main()
