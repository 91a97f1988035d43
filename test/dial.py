#!/usr/bin/env python3
"""Turns the built program's dial on a pseudo-terminal."""
import fcntl
import os
import pty
import signal
import struct
import subprocess
import termios

signal.alarm(60)  # Fail, and don't hang, if something never appears.


class Dial:
    def __init__(self, *options):
        self.keyboard, terminal = pty.openpty()
        fcntl.ioctl(terminal, termios.TIOCSWINSZ, struct.pack("4H", 24, 80, 0, 0))
        self.program = subprocess.Popen(
            [os.environ["PROGRAM"], *options], stdin=terminal, stdout=terminal
        )
        os.close(terminal)

    def press(self, keys, expected):
        os.write(self.keyboard, keys)
        output = b""
        while expected not in output:
            output += os.read(self.keyboard, 4096)

    def quit(self):
        os.write(self.keyboard, b"q")
        try:
            while os.read(self.keyboard, 4096):
                pass
        except OSError:
            pass  # On Linux, this is how a read says that the program has closed the terminal.
        assert self.program.wait() == 0


DOWN = b"\x1b[B"

# The dial trains in slices, and has to get the times that a sweep gets.
sweep = subprocess.check_output([os.environ["PROGRAM"], "sweep", "--slots", "2048"])
rows = [line.split() for line in sweep.splitlines()[3:5]]
dial = Dial("--slots", "2048")
dial.press(b"", rows[0][6] + b" s on average")
dial.press(DOWN, rows[1][6] + b" s on average")
dial.quit()

# The keys work in the middle of the longest training.
dial = Dial("--slots", "1048576", "--steps", str(2**56))
dial.press(b"", b"1,048,576 slots")
dial.press(DOWN, b"524,288 slots")
dial.quit()
