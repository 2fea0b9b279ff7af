#!/usr/bin/env python3
"""Grows the largest slab in $PROGRAM with the dials at their highest, saves a picture of it, and
decodes that with Python's zlib."""
import fcntl
import os
import pty
import select
import struct
import subprocess
import termios
import time
import zlib

SIDE = 1024
PIXELS = 3 * SIDE
PICTURE = "pictures/fern-001.png"

keyboard, terminal = pty.openpty()
fcntl.ioctl(terminal, termios.TIOCSWINSZ, struct.pack("4H", 60, 200, 0, 0))
program = subprocess.Popen(
    [os.environ["PROGRAM"], "--width", str(SIDE), "--height", str(SIDE), "--seed", "1"],
    stdin=terminal,
    stdout=terminal,
)
os.close(terminal)
screen = b""


def watch_until(is_done):
    global screen
    deadline = time.monotonic() + 60
    while not is_done():
        assert time.monotonic() < deadline, "the program didn't get there in time"
        if select.select([keyboard], [], [], 0.1)[0]:
            try:
                screen += os.read(keyboard, 1 << 16)
            except OSError:
                program.wait()  # On Linux, this is how a read says that the terminal was closed.


def chunks_of(file):
    assert file[:8] == b"\x89PNG\r\n\x1a\n"
    at = 8
    while at < len(file):
        (size,) = struct.unpack_from(">I", file, at)
        body = file[at + 4 : at + 8 + size]
        assert struct.unpack_from(">I", file, at + 8 + size) == (zlib.crc32(body),)
        yield body[:4], body[4:]
        at += 12 + size


try:
    watch_until(lambda: b"Released" in screen)

    # Turn up the current, the flow and the speed, and plant a speck.
    os.write(keyboard, b"\t++++\t\t+++++++\t\t++++++p")
    end = time.monotonic() + 3
    watch_until(lambda: time.monotonic() > end)
    os.write(keyboard, b"\rs")
    watch_until(lambda: os.path.exists(PICTURE))
    os.write(keyboard, b"qy")
    watch_until(lambda: program.poll() is not None)
    assert program.returncode == 0
finally:
    program.kill()

with open(PICTURE, "rb") as file:
    chunks = dict(chunks_of(file.read()))
assert list(chunks) == [b"IHDR", b"IDAT", b"IEND"]
assert struct.unpack(">IIBBBBB", chunks[b"IHDR"]) == (PIXELS, PIXELS, 8, 2, 0, 0, 0)
rows = zlib.decompress(chunks[b"IDAT"])
stride = 1 + 3 * PIXELS
assert len(rows) == PIXELS * stride and set(rows[::stride]) == {1}


def red_in_cell(x, y):
    start = (3 * y + 1) * stride + 1
    return sum(rows[start : start + 3 * (3 * x + 2) : 3]) % 256


# The speck is black, in the block that the cursor starts on. The corner is pale stone.
assert red_in_cell(510, 508) < 60, red_in_cell(510, 508)
assert red_in_cell(SIDE - 1, 0) > 190
