#!/usr/bin/env python3
"""Grows the largest slab in $PROGRAM with the dials at their highest, saves a picture of it, and
decodes that with Python's zlib."""
import os
import struct
import time
import zlib

from terminal import Game

SIDE = 1024
PIXELS = 3 * SIDE
PICTURE = "pictures/fern-001.png"


def chunks_of(file):
    assert file[:8] == b"\x89PNG\r\n\x1a\n"
    at = 8
    while at < len(file):
        (size,) = struct.unpack_from(">I", file, at)
        body = file[at + 4 : at + 8 + size]
        assert struct.unpack_from(">I", file, at + 8 + size) == (zlib.crc32(body),)
        yield body[:4], body[4:]
        at += 12 + size


command = [os.environ["PROGRAM"], "--width", str(SIDE), "--height", str(SIDE), "--seed", "1"]
with Game(command, size=(200, 60)) as game:
    # Turn up the current, the flow and the speed, and plant a speck.
    game.type(b"\t++++\t\t+++++++\t\t++++++p")
    end = time.monotonic() + 3
    game.wait_until(lambda: time.monotonic() > end)
    game.type(b"\rs")
    game.wait_until(lambda: os.path.exists(PICTURE))
    game.type(b"qy")
    assert game.wait_for_exit() == 0

with open(PICTURE, "rb") as file:
    chunks = dict(chunks_of(file.read()))
assert list(chunks) == [b"IHDR", b"IDAT", b"IEND"]
assert struct.unpack(">IIBBBBB", chunks[b"IHDR"]) == (PIXELS, PIXELS, 8, 2, 0, 0, 0)
rows = zlib.decompress(chunks[b"IDAT"])
stride = 1 + 3 * PIXELS
assert len(rows) == PIXELS * stride and set(rows[::stride]) == {1}


def red_in_cell(x, y):
    start = (3 * y + 1) * stride + 1
    return sum(rows[start : start + 3 * (3 * x + 2) : 3]) % 256


# The speck is black, in the block that the cursor starts on. The corner is pale stone.
assert red_in_cell(510, 508) < 60, red_in_cell(510, 508)
assert red_in_cell(SIDE - 1, 0) > 190
