#!/usr/bin/env python3
"""Checks that the built program stays under 500 MB on the largest slab, with 800,000 cells grown and
200 moments. Run `stet build` first, or name another build in PROGRAM. It needs Linux."""
import os
import subprocess
import sys
import tempfile

TOP = os.path.dirname(os.path.dirname(os.path.abspath(__file__)))
sys.path.insert(0, f"{TOP}/test")
from terminal import Game

PROGRAM = os.path.abspath(os.environ.get("PROGRAM", f"{TOP}/tmp/main"))
LIMIT = 500_000_000
REDRAW = b"\x0c"  # Without this, the program sends only the characters that have changed.


def dye_every_fern(mineral):
    row = (b"d" + b"L" * 10 + b"l") * 10 + b"H" * 103 + b"J" * 4 + b"j"
    return mineral + b"H" * 103 + b"K" * 52 + row * 12


def check(maker, layout):
    with tempfile.TemporaryDirectory() as folder:
        with open(f"{folder}/full.stone", "wb") as file:
            subprocess.run([maker, layout], stdout=file, check=True)

        # With all its moments, it feeds the cracks, saves a picture of each half, and then saves
        # two slabs on Ctrl-C.
        with Game([PROGRAM, "--open", "full.stone"], folder=folder, seconds=900) as game:
            game.type(dye_every_fern(b"2") + dye_every_fern(b"3") + b"4F5fuR\rs\tsu" + REDRAW)
            game.wait_for(b"201 of 202")
            game.type(b"\x03")
            assert game.wait_for_exit() == 130
        print(f"{layout}: {game.peak_bytes / 1e6:.0f} MB", flush=True)
        assert len(os.listdir(f"{folder}/pictures")) == len(os.listdir(f"{folder}/slabs")) == 2
        return game.peak_bytes


with tempfile.TemporaryDirectory() as tools:
    maker = f"{tools}/full_slab"
    subprocess.run(["stet", "build", "slow/full_slab.stet", "-o", maker], cwd=TOP, check=True)
    peaks = [check(maker, layout) for layout in ["flat", "layered", "cracked", "sealed"]]
assert max(peaks) < LIMIT
print("passed")
