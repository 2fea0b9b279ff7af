"""Runs the built program on a terminal of its own, for the scripts here and in slow/."""
import fcntl
import os
import pty
import re
import select
import struct
import subprocess
import termios
import time


class Game:
    """Use this in a `with`, which waits for the first screen and stops the program at its end. All
    the typing and waiting has to be done within `seconds`."""

    def __init__(self, command, size=(80, 24), folder=None, seconds=120):
        columns, rows = size
        self.keyboard, terminal = pty.openpty()
        fcntl.ioctl(terminal, termios.TIOCSWINSZ, struct.pack("4H", rows, columns, 0, 0))
        self.program = subprocess.Popen(command, cwd=folder, stdin=terminal, stdout=terminal)
        os.close(terminal)
        self.deadline = time.monotonic() + seconds
        self.unsent = b""
        self.output = b""  # since the latest call of `type` began
        self.has_ended = False
        self.peak_bytes = None  # known once `wait_for_exit` has returned

    def __enter__(self):
        try:
            self.wait_for(b"Released")
        except BaseException:
            self.__exit__()
            raise
        return self

    def __exit__(self, *_):
        self.program.kill()
        os.close(self.keyboard)

    def type(self, keys):
        """Returns once the keys are sent, which may be before the program has handled them."""
        self.unsent, self.output = keys, b""
        self.wait_until(lambda: not self.unsent)

    def wait_for(self, text):
        # The program moves the cursor in place of printing a space.
        self.wait_until(lambda: text in re.sub(rb"\x1b\[[0-9;]*H", b" ", self.output))

    def wait_for_exit(self):
        """Returns the exit status."""
        self.wait_until(lambda: self.has_ended)
        _, status, usage = os.wait4(self.program.pid, 0)
        self.program.returncode = os.waitstatus_to_exitcode(status)
        self.peak_bytes = usage.ru_maxrss * 1024  # Linux counts kilobytes.
        return self.program.returncode

    def wait_until(self, is_done):
        """Reads all the while, since the program stops if nobody takes its output."""
        while not is_done():
            assert not self.has_ended, f"the program ended early, after {self.output[-200:]}"
            assert time.monotonic() < self.deadline, "the program didn't get there in time"
            writers = [self.keyboard] if self.unsent else []
            readable, writable, _ = select.select([self.keyboard], writers, [], 0.1)
            if readable:
                self._read()
            elif writable:
                self.unsent = self.unsent[os.write(self.keyboard, self.unsent[:64]) :]

    def _read(self):
        try:
            piece = os.read(self.keyboard, 1 << 16)
        except OSError:  # On Linux, this is how a read says that the terminal was closed.
            piece = b""
        self.output += piece
        self.has_ended = not piece
