#!/usr/bin/env python3
"""Takes the largest slab in $PROGRAM back and forward through its moments, saves some, and opens
one again and dyes it. What each key did is read from the files that it saves.

The gate's build isn't optimized, so it plants few specks. slow/moments.sh asks for over 200."""
import os
import subprocess
import sys

from terminal import Game

PROGRAM = os.environ["PROGRAM"]
SPECKS = int(sys.argv[1]) if sys.argv[1:] else 3


def play(arguments, keys):
    """Types the keys, which have to end the program, and returns its status and its output."""
    with Game([PROGRAM, *arguments]) as game:
        game.type(keys)
        return game.wait_for_exit(), game.output


def saved(number):
    with open(f"slabs/slab-{number:03}.stone", "rb") as file:
        return file.read()


largest = ["--scene", "blank", "--width", "1024", "--height", "1024"]
status, output = play(largest, b" S" + b"pl" * SPECKS + b"SpuSUSRuSjp\x03")
assert status == 130 and b"Saved slabs/slab-006.stone" in output, (status, output[-200:])
assert saved(1) == saved(4) != saved(2) == saved(3) == saved(5) != saved(6)

assert play(["--open", "slabs/slab-006.stone"], b"uSqy")[0] == 0
assert saved(7) == saved(6)

# The first speck is where the cursor starts.
assert play(["--open", "slabs/slab-006.stone"], b"2dSuSqy")[0] == 0
assert saved(8) != saved(6) == saved(9)

endless = subprocess.run([PROGRAM, "--open", "/dev/zero"], capture_output=True, timeout=5)
assert endless.returncode == 1 and endless.stderr.count(b"\n") == 1, endless
