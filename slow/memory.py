#!/usr/bin/env python3
"""Checks that the built program stays under 500 MB on the largest slab, with 800,000 cells grown and
200 moments. Run `stet build` first, or name another build in PROGRAM. It needs Linux."""
import fcntl
import os
import pty
import re
import select
import struct
import subprocess
import tempfile
import termios
import time

TOP = os.path.dirname(os.path.dirname(os.path.abspath(__file__)))
PROGRAM = os.path.abspath(os.environ.get("PROGRAM", f"{TOP}/tmp/main"))
LIMIT = 500_000_000
REDRAW = b"\x0c"  # Without this, the program sends only the characters that have changed.


def dye_every_fern(mineral):
    row = (b"d" + b"L" * 10 + b"l") * 10 + b"H" * 103 + b"J" * 4 + b"j"
    return mineral + b"H" * 103 + b"K" * 52 + row * 12


def words_in(output):
    """The program moves the cursor in place of printing a space."""
    return re.sub(rb"\x1b\[[0-9;]*H", b" ", output)


def play(folder, turns):
    """Waits for each turn's text and then types its keys, the last of which have to end the program.
    Returns its status and its peak in bytes."""
    keyboard, terminal = pty.openpty()
    fcntl.ioctl(terminal, termios.TIOCSWINSZ, struct.pack("4H", 24, 80, 0, 0))
    command = [PROGRAM, "--open", "full.stone"]
    program = subprocess.Popen(command, cwd=folder, stdin=terminal, stdout=terminal)
    os.close(terminal)
    output, keys, deadline = b"", b"", time.monotonic() + 900
    try:
        while True:
            assert time.monotonic() < deadline, "the program didn't end in time"
            if turns and not keys and turns[0][0] in words_in(output):
                output, keys = b"", turns.pop(0)[1]
            readable, writable, _ = select.select([keyboard], [keyboard] if keys else [], [], 1)
            if readable:
                try:
                    output += os.read(keyboard, 1 << 16)
                except OSError:  # This is how a read says that the terminal was closed.
                    break
            elif writable:
                keys = keys[os.write(keyboard, keys[:64]) :]
        _, status, usage = os.wait4(program.pid, 0)
        return os.waitstatus_to_exitcode(status), usage.ru_maxrss * 1024
    finally:
        program.kill()


def check(maker, layout):
    with tempfile.TemporaryDirectory() as folder:
        with open(f"{folder}/full.stone", "wb") as file:
            subprocess.run([maker, layout], stdout=file, check=True)

        # With all its moments, it feeds the cracks, saves a picture of each half, and then saves
        # two slabs on Ctrl-C.
        keys = dye_every_fern(b"2") + dye_every_fern(b"3") + b"4F5fuR\rs\tsu" + REDRAW
        status, peak = play(folder, [(b"Released", keys), (b"201 of 202", b"\x03")])
        print(f"{layout}: {peak / 1e6:.0f} MB", flush=True)
        assert status == 130
        assert len(os.listdir(f"{folder}/pictures")) == len(os.listdir(f"{folder}/slabs")) == 2
        return peak


with tempfile.TemporaryDirectory() as tools:
    maker = f"{tools}/full_slab"
    subprocess.run(["stet", "build", "slow/full_slab.stet", "-o", maker], cwd=TOP, check=True)
    peaks = [check(maker, layout) for layout in ["flat", "layered", "cracked", "sealed"]]
assert max(peaks) < LIMIT
print("passed")
