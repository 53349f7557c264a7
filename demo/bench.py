#!/usr/bin/env python3
"""bench.py HOST PORT [RECORDING]

Plays a bench that records a minute of a climb, with two slips, and then a reader.
"""
import math
import pathlib
import socket
import sys

MARKERS = [0x247, 0x5B8, 0xA47, 0xDB8]


def subframe(second):
    """Returns the bits of one subframe of climb.layout, as 0s and 1s."""
    def load(time):
        return round((1 + 0.2 * math.sin(time)) / 0.0025)

    def altitude(time):
        return 1000 + 500 + 40 * time

    airspeed = 8 * 140 + 5 * second
    is_gear_down = second < 15
    words = [
        MARKERS[second % 4],
        load(second + 1 / 8),
        airspeed & 0xFF,
        altitude(second - 1) & 0xFFF,
        airspeed & 0xF00 | is_gear_down,
        load(second + 5 / 8),
        MARKERS[0],  # a decoy
        altitude(second) >> 12,
    ]
    return "".join(f"{word:012b}" for word in words)


def climb():
    bits = "".join(subframe(second) for second in range(60))
    bits = bits[:40 * 96 + 30] + "101" + bits[40 * 96 + 30:]  # three bits too many
    bits = bits[:20 * 96 + 50] + bits[20 * 96 + 53:]  # three too few
    return int(bits, 2).to_bytes(len(bits) // 8, "big")


def ask(address, line, body=b""):
    print(">", line)
    with socket.create_connection(address) as connection:
        connection.sendall(line.encode() + b"\n" + body)
        connection.shutdown(socket.SHUT_WR)
        print(connection.makefile(encoding="utf-8").read(), end="")


def main():
    if len(sys.argv) not in (3, 4):
        sys.exit(__doc__)
    address = (sys.argv[1], int(sys.argv[2]))
    name = sys.argv[3] if len(sys.argv) == 4 else "flight1"
    layout = pathlib.Path(__file__).with_name("climb.layout").read_bytes()
    ask(address, "LAYOUT climb", layout + b"END\n")
    ask(address, f"OPEN {name} climb")
    ask(address, f"FEED {name} 0", climb())
    ask(address, f"STATUS {name}")
    ask(address, f"GAPS {name}")
    ask(address, f"READ {name} * 16 17.9")
    ask(address, f"READ {name} altitude 15 26")


if __name__ == "__main__":
    main()
