#!/usr/bin/env python3
"""send.py HOST PORT

Sends its standard input to the collector, closes its sending side, and prints the replies.
"""
import contextlib
import shutil
import socket
import sys

if len(sys.argv) != 3:
    sys.exit(__doc__)

with socket.create_connection((sys.argv[1], int(sys.argv[2]))) as connection:
    # The collector hangs up on a feed that it refuses, and its reply says why.
    with contextlib.suppress(OSError):
        while chunk := sys.stdin.buffer.read1():
            connection.sendall(chunk)
        connection.shutdown(socket.SHUT_WR)
    shutil.copyfileobj(connection.makefile("rb", buffering=0), sys.stdout.buffer)
