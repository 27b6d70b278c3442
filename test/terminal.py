"""Runs the built program, $PROGRAM, on a pseudo-terminal. The scripts beside this file use it."""
import fcntl
import os
import pty
import re
import select
import struct
import subprocess
import termios
import time

ESCAPE_SEQUENCE = re.compile(rb"\x1b\[[0-9;?<>=]*[ -/]*[@-~]")


class Program:
    def __init__(self, *arguments, **settings):
        self.keyboard, terminal = pty.openpty()
        fcntl.ioctl(terminal, termios.TIOCSWINSZ, struct.pack("4H", 24, 80, 0, 0))
        self.process = subprocess.Popen(
            [os.environ["PROGRAM"], *arguments],
            stdin=terminal,
            stdout=terminal,
            env={"HOME": os.getcwd(), "TERM": "xterm-256color", **settings},
        )
        os.close(terminal)

    def press(self, keys, expected):
        """Types the keys, and redraws the screen until it shows the text, spaces aside."""
        os.write(self.keyboard, keys.encode())
        wanted = expected.replace(" ", "").encode()
        deadline = time.monotonic() + 50
        output = b""
        while wanted not in ESCAPE_SEQUENCE.sub(b"", output).replace(b" ", b""):
            if time.monotonic() > deadline:
                self.process.kill()
                raise AssertionError(f"no {expected!r} in {output[-4000:].decode(errors='replace')}")
            if select.select([self.keyboard], [], [], 0.2)[0]:
                output += os.read(self.keyboard, 65536)
            else:
                os.write(self.keyboard, b"\x0c")  # Ctrl-L

    def timed(self, keys, expected):
        """Does the same, and prints and returns the seconds that it took."""
        start = time.monotonic()
        self.press(keys, expected)
        seconds = time.monotonic() - start
        print(f"{expected}: {seconds:.2f} s")
        return seconds

    def quit(self):
        os.write(self.keyboard, b"q")
        try:
            while os.read(self.keyboard, 65536):
                pass
        except OSError:
            pass  # On Linux, this is how a read says that the program has closed the terminal.
        assert self.process.wait(timeout=50) == 0
