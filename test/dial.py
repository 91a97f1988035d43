#!/usr/bin/env python3
"""Turns the built program's dial on a pseudo-terminal."""
import fcntl
import os
import pty
import re
import signal
import struct
import subprocess
import termios

signal.alarm(60)  # Fail, and don't hang, if something never appears.


def set_size(terminal, columns, rows):
    fcntl.ioctl(terminal, termios.TIOCSWINSZ, struct.pack("4H", rows, columns, 0, 0))


class Dial:
    def __init__(self, *options, size=(80, 24)):
        self.keyboard, terminal = pty.openpty()
        set_size(terminal, *size)
        self.program = subprocess.Popen(
            [os.environ["PROGRAM"], *options], stdin=terminal, stdout=terminal
        )
        os.close(terminal)

    def press(self, keys, expected):
        os.write(self.keyboard, keys)
        return self.read_until(expected)

    def resize(self, columns, rows):
        """Returns the screen that's redrawn, whose last line lists the keys."""
        set_size(self.keyboard, columns, rows)
        self.program.send_signal(signal.SIGWINCH)  # Only a controlling terminal sends this itself.
        return self.read_until(b"quit")

    def read_until(self, expected):
        output = b""
        while expected not in output:
            output += os.read(self.keyboard, 4096)
        return output.decode(errors="replace")

    def quit(self):
        os.write(self.keyboard, b"q")
        try:
            while os.read(self.keyboard, 4096):
                pass
        except OSError:
            pass  # On Linux, this is how a read says that the program has closed the terminal.
        assert self.program.wait() == 0


DOWN = b"\x1b[B"
RIGHT = b"\x1b[C"
LEFT = b"\x1b[D"
REDRAW = b"\x0c"  # Without Ctrl-L, only the characters that have changed are sent.

# The dial trains in slices, and has to get the times that a sweep gets.
sweep = subprocess.check_output([os.environ["PROGRAM"], "sweep", "--slots", "2048"])
rows = [line.split() for line in sweep.splitlines()[3:5]]
dial = Dial("--slots", "2048")
dial.press(b"", rows[0][6] + b" s on average")
dial.press(DOWN, rows[1][6] + b" s on average")
dial.quit()

# The keys work in the middle of the longest training.
dial = Dial("--slots", "1048576", "--steps", str(2**56))
dial.press(b"", b"1,048,576 slots")
dial.press(DOWN, b"524,288 slots")
dial.quit()

# Four times the training helps a small table.
dial = Dial("--slots", "4096")
dial.read_until(b"quit")
dial.press(RIGHT + RIGHT + DOWN, b"52.4 s on average, 72% last 60 s")
dial.press(LEFT + LEFT, b"38.1 s on average")
dial.quit()

# Right goes as far as --steps does, and the keys still work there.
for first, last in [(2**55, 2**56), (2**55 + 1, 2**55 + 1)]:
    dial = Dial("--steps", str(first))
    dial.read_until(b"quit")
    dial.press(RIGHT + RIGHT + DOWN + REDRAW, b"32,768 slots")
    dial.press(REDRAW, f"{last:,} training steps, seed 1".encode())
    dial.quit()

# The hint comes and goes with no key pressed, and the replay stays where it was paused.
HINT = "Enlarge to 80x24 for the full view"
dial = Dial(size=(120, 16))
assert HINT in dial.read_until(b"58.2 s on average")
moment = re.search(r"The median ride: [0-9.]+ of [0-9.]+ s, paused", dial.press(b"p", b"paused"))[0]
large = dial.resize(120, 24)
assert "The Drunken Unicyclist" in large and HINT not in large
assert moment in large and "58.2 s on average" in large
stage = large[large.rindex(moment) : large.rindex("lean")]
assert re.search("[\u2801-\u28ff]", stage)  # The rider is drawn in Braille dots.
small = dial.resize(120, 16)
assert HINT in small and moment in small
dial.quit()
