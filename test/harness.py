"""What the scripts here share, to start the built server and talk to it. It tests nothing itself."""
import os
import socket
import subprocess

ADDRESS = ("127.0.0.1", int(os.environ["PORT"]))
ARINC_MARKERS = [0x247, 0x5B8, 0xA47, 0xDB8]
MANY_MARKERS = [0x8000_0000 + 2 * i for i in range(64)]


def start():
    command = [os.environ["PROGRAM"], "--listen", "%s:%d" % ADDRESS, "--data", "bits"]
    server = subprocess.Popen(command, stdout=subprocess.PIPE)
    assert server.stdout.readline().startswith(b"listening")
    return server


def ask(line, body=b""):
    with socket.create_connection(ADDRESS, timeout=300) as connection:
        connection.sendall(line.encode() + b"\n" + body)
        connection.shutdown(socket.SHUT_WR)
        return connection.makefile().read().splitlines()


def expect(got, wanted):
    assert got == wanted, f"{str(got)[:300]} isn't {str(wanted)[:300]}"


def header(word_bits, words, markers, rate=1):
    return (f"word_bits {word_bits}\nsubframe_words {words}\nbits_per_second {rate}\n"
            f"markers {' '.join(map(str, markers))}\n")
