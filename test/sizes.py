#!/usr/bin/env python3
"""Runs the built server over real sockets, with the largest layouts, long streams and many clients."""
import concurrent.futures
import os
import random
import socket
import time

from harness import ADDRESS, ARINC_MARKERS, MANY_MARKERS, ask, expect, header, start

MEGABYTES = int(os.environ.get("MEGABYTES", 16))


def record(name, layout, data):
    expect(ask(f"LAYOUT {name}", f"{layout}END\nOPEN {name} {name}\n".encode()), ["OK", "OK"])
    expect(ask(f"FEED {name} 0", data), [f"OK {len(data)}"])


def expect_reread(name, layout, values):
    """Saves a correction, and expects all of its values."""
    expect(ask(f"LAYOUT {name}-fixed", f"{layout}END\n".encode()), ["OK"])
    expect(ask(f"REREAD {name} {name}-fixed *"), values)


def counts(name):
    fields = dict(word.split("=") for word in ask(f"STATUS {name}")[0].split()[3:])
    size, framed, skipped, pending = map(int, fields.values())
    expect(framed + skipped + pending, 8 * size)
    return size, framed


def arinc_subframes(count):
    """Subframes of 64 words and 96 bytes, which hold their number in words 2 and 3."""
    rng = random.Random(1)
    return [(ARINC_MARKERS[i % 4] << 756 | i << 732 | rng.getrandbits(732)).to_bytes(96, "big")
            for i in range(count)]


ARINC = header(12, 64, ARINC_MARKERS, 768) + "measure count n\nsample * from 2 3\n"


def long_stream():
    total = (MEGABYTES << 20) // 96
    slips = set(range(500, total - 500, 1000))
    data = b"".join(each[:-1] if i in slips else each for i, each in enumerate(arinc_subframes(total)))
    record("long", ARINC, data)
    kept = [i for i in range(1, total - 2) if slips.isdisjoint((i - 1, i, i + 1))]
    expect(counts("long"), (len(data), 768 * len(kept)))
    expect(ask("READ long *"), [f"{i}.015625 count {i} n" for i in kept] + [f"OK {len(kept)}"])
    expect([line.split()[4] for line in ask("GAPS long")[1:-2]], ["slip=-8"] * len(slips))


def noise():
    record("noise", header(32, 8192, MANY_MARKERS), random.Random(2).randbytes(MEGABYTES << 18))
    expect(counts("noise")[1], 0)


def largest_layout():
    """The largest frame, with the most pieces, of which half reach as far as they can."""
    layout = header(32, 8192, MANY_MARKERS)
    for word in range(2, 783):
        layout += f"measure m{word} unit\nsample * from {word}[15:0] +63:{word}[31:16]\n"
    layout += "#" * 4000 + "\n"
    layout += ("#" * 99 + "\n") * (((1 << 20) - len(layout)) // 100)
    data = b"".join(MANY_MARKERS[i % 64].to_bytes(4, "big") + bytes([0, 2, 0, 1]) * 8191 for i in range(200))
    record("wide", layout, data)
    values = ask("READ wide *")
    expect(values[0], f"{262144 + 48} m2 65538 unit")
    expect(values[-1], f"OK {781 * (197 - 63)}")
    expect_reread("wide", layout.replace("unit", "kg"), [each.replace("unit", "kg") for each in values])

    too_many = layout[:layout.index("#")] + "measure last unit\nsample * from 900\nEND\n"
    expect(ask("LAYOUT wider", too_many.encode()), ["ERR layout line 1568: a frame has at most 100000 pieces"])
    expect(ask("LAYOUT wider", (layout + "#" * 200 + "\nEND\n").encode()), ["ERR long"])


def counted_day():
    """A day with a 12-bit counter, which loses 1 to 87 whole frames after every 1,000 subframes."""
    layout = header(12, 64, ARINC_MARKERS, 768) + "counter 1 from 64\n"
    layout += "measure count n\nsample * from 2 3\nmeasure slow n\nsample 2 in 5,40 of 64 from 2 3\n"
    subframes = [(int.from_bytes(each, "big") >> 12 << 12 | i // 4 % 4096).to_bytes(96, "big")
                 for i, each in enumerate(arinc_subframes(110_000))]
    starts = [1000 * n + 2 * n * (n + 1) for n in range(88)]
    data = b"".join(b"".join(subframes[start:start + 1000]) for start in starts)
    began = time.monotonic()
    record("day", layout, data)
    assert time.monotonic() - began < 30, "a day should take seconds"

    kept = [i for start in starts for i in range(max(start + 1, 5), start + 996)]
    slow = [i for i in kept if i % 256 in (4 * 5 + 1, 4 * 40 + 1)]
    expect(counts("day"), (len(data), 768 * len(kept)))
    expect(ask("READ day count")[:-1], [f"{i}.015625 count {i} n" for i in kept])
    expect(ask("READ day slow")[:-1], [f"{i}.015625 slow {i} n" for i in slow])
    moved = [f"{i}.015625 slow {i} n" for i in kept if i % 256 == 4 * 6 + 2]
    fixed = layout[:layout.index("measure")] + "measure slow n\nsample 3 in 6 of 64 from 2 3\n"
    expect_reread("day", fixed, moved + [f"OK {len(moved)}"])
    expect([line.split()[4:] for line in ask("GAPS day")[1:-2]],
           [[f"slip={-3072 * n}", "miscounted"] for n in range(1, 88)])


def largest_counted_layout():
    """The largest frame and counter, with the most pieces, all of one measurement of the longest period."""
    layout = header(32, 8192, MANY_MARKERS) + "counter 64 from 8192[15:0]\nmeasure slow unit\n"
    for word in range(2, 783):
        layout += f"sample * in {word % 64} of 64 from {word}[15:0] +63:{word}[31:16]\n"
    data = b"".join(MANY_MARKERS[i % 64].to_bytes(4, "big") + bytes([0, 2, 0, 1]) * 8190
                    + ((65534 + i // 64) % 65536).to_bytes(4, "big") for i in range(64 * 7))
    record("slow", layout, data)

    # Frame 65535 is the first that's framed, and the last value begins at the start of frame 3.
    values = ask("READ slow *")
    expect(values[0], f"{64 * 262144 + 62 * 32 + 16} slow 65538 unit")
    expect(values[-1], f"OK {64 * (12 + 12 + 12 + 13)}")
    expect_reread("slow", layout.replace("8192[15:0]", "8192[5:3] 8192[2:0]"), values)

    # One line that stands for eight million pieces is refused before they're made.
    frames = ",".join(map(str, range(64)))
    too_many = layout[:layout.index("sample")] + f"sample * in {frames} of 64 from{' 2' * 1900}\nEND\n"
    expect(ask("LAYOUT slower", too_many.encode()), ["ERR layout line 7: a frame has at most 100000 pieces"])


def scattered_counter():
    """Twelve of its bits can each imitate a marker in two ways, but no steady data stops every lock."""
    pieces = " ".join(f"{word}[0]" for word in range(3, 27, 2))
    layout = header(32, 8192, [0x0001_0000, 0x8001_0000]) + f"counter 1 from {pieces} 30[3:0]\nEND\n"
    expect(ask("LAYOUT scattered", layout.encode()), ["OK"])


def shortest_runs():
    stretches = MEGABYTES << 11
    layout = header(8, 2, [0xB8, 0x47]) + "measure a unit\nsample * from 2\n"
    record("choppy", layout, (bytes([0xB8, 0, 0x47, 0]) * 4 + b"\0") * stretches)
    expect(ask("GAPS choppy")[-1], f"OK {stretches + 1}")  # one before each run, and the pending bits
    expect(ask("READ choppy a")[-1], f"OK {5 * stretches}")


def many_clients():
    data = b"".join(arinc_subframes(1000))

    def bench(number):
        record(f"bench{number}", ARINC, data)
        return ask(f"READ bench{number} count")

    with concurrent.futures.ThreadPoolExecutor(100) as pool:
        for values in pool.map(bench, range(100)):
            expect(values, [f"{i}.015625 count {i} n" for i in range(1, 998)] + ["OK 997"])


def bench_that_never_reads():
    data = b"".join(arinc_subframes(20_000))
    expect(ask("OPEN deaf long"), ["OK"])
    with socket.create_connection(ADDRESS) as connection:
        connection.sendall(b"FEED deaf 0\n" + data)
    deadline = time.monotonic() + 120
    while counts("deaf")[0] < len(data):
        assert time.monotonic() < deadline, "the last bytes were lost"
        time.sleep(0.05)


def seconds_to_trickle(name, start):
    """Feeds `start`, and then times 300 more bytes that are each saved before the next is sent."""
    record(name, header(32, 8192, MANY_MARKERS), start)
    began = time.monotonic()
    for offset in range(len(start), len(start) + 300):
        expect(ask(f"FEED {name} {offset}", b"\0"), [f"OK {offset + 1}"])
    return time.monotonic() - began


def slow_bench():
    """A lock that waits on a possible second rhythm costs little more than any other waiting."""
    markers = [marker.to_bytes(4, "big") for marker in MANY_MARKERS]
    plain = b"".join(marker + bytes(32764) for marker in markers[:5])
    usual = seconds_to_trickle("plain", plain + markers[5])
    undecided = seconds_to_trickle("undecided", plain[:-4] + markers[9] + markers[5])
    assert undecided < 4 * usual + 1, f"{undecided:.1f} s, against {usual:.1f} s"


def main():
    server = start()
    try:
        for check in (long_stream, noise, largest_layout, counted_day, largest_counted_layout,
                      scattered_counter, shortest_runs, many_clients, bench_that_never_reads, slow_bench):
            began = time.monotonic()
            check()
            print(f"{check.__name__}: {time.monotonic() - began:.1f} s")

        requests = ["READ long *", "GAPS long", "READ day *", "GAPS day", "REREAD day long *"]
        before = [ask(request) for request in requests]
        server.kill()
        server.wait()
        server = start()
        expect([ask(request) for request in requests], before)
        server.terminate()
        expect(server.wait(30), 0)
    finally:
        server.kill()


if __name__ == "__main__":
    main()
