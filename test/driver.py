"""Runs the built program, $PROGRAM, for the scripts here and in slow/."""
import fcntl
import os
import pty
import re
import select
import signal
import struct
import subprocess
import termios
import time

END_OF_FRAME = b"\x1b[?2026l"


class Program:
    """A run on a terminal of its own, for a `with` block. Its report goes to the file `report`."""

    def __init__(self, report, *arguments, wrapper=()):
        self.keyboard, terminal = pty.openpty()
        fcntl.ioctl(terminal, termios.TIOCSWINSZ, struct.pack("4H", 24, 80, 0, 0))
        with open(report, "w") as output:
            self.process = subprocess.Popen(
                [*wrapper, os.environ["PROGRAM"], *arguments],
                stdin=terminal, stdout=output, stderr=terminal,
                start_new_session=True, preexec_fn=lambda: fcntl.ioctl(0, termios.TIOCSCTTY, 0))
        os.close(terminal)
        os.set_blocking(self.keyboard, False)
        self.output = b""  # This is all that has been read from the terminal.

    def __enter__(self):
        return self

    def __exit__(self, *_):
        if self.process.poll() is None:
            os.killpg(self.process.pid, signal.SIGKILL)
        os.close(self.keyboard)

    def press(self, keys):
        """Reads as it types, since the program takes no keys while the terminal's buffer is full."""
        unsent = keys.encode()
        while unsent:
            can_read, can_write, _ = select.select([self.keyboard], [self.keyboard], [])
            if can_read:
                assert self._read_output(), "it ended before all the keys were typed"
            if can_write:
                unsent = unsent[os.write(self.keyboard, unsent):]

    def wait_for(self, *texts, seconds=5):
        """Returns the screen once it shows one of the texts."""
        deadline = time.monotonic() + seconds
        while True:
            screen = screen_after(self.output)
            if any(text in screen for text in texts):
                return screen

            assert self._is_ready_by(deadline), f"after {seconds} s it didn't show {texts}, but\n{screen}"
            assert self._read_output(), f"it ended without showing {texts}, after\n{screen}"

    def wait_for_exit(self, seconds):
        """Returns the exit code."""
        deadline = time.monotonic() + seconds
        while self._is_ready_by(deadline) and self._read_output():
            pass
        return self.process.wait(deadline - time.monotonic())

    def quit(self):
        self.press("q")
        assert self.wait_for_exit(30) == 0

    def _is_ready_by(self, deadline):
        return select.select([self.keyboard], [], [], max(deadline - time.monotonic(), 0))[0]

    def _read_output(self):
        """Returns false once the program has closed the terminal."""
        try:
            chunk = os.read(self.keyboard, 65536)
        except OSError:
            return False  # On Linux, this is how a read says so.
        self.output += chunk
        return chunk != b""


def screen_after(output):
    """Plays each whole frame in turn, since one may draw just the cells that have changed."""
    cells, row, column = [[" "] * 80 for _ in range(24)], 0, 0
    frames = output.rpartition(END_OF_FRAME)[0].decode()
    for numbers, command, char in re.findall(r"\x1b\[([ -?]*)([@-~])|(.)", frames):
        if command == "H":
            row, column = (int(number) - 1 for number in (numbers or "1;1").split(";"))
        elif command == "K":
            first = 0 if numbers == "2" else column
            cells[row][first:] = " " * (80 - first)
        elif char and column < 80:
            cells[row][column] = char
            column += 1
    return "\n".join("".join(line) for line in cells)


def run(keys, report, *arguments, seconds=600):
    """Types keys that end the program. Returns the exit code, and all that the terminal was sent."""
    with Program(report, *arguments) as program:
        program.wait_for("Outline", seconds=seconds)
        program.press(keys)
        return program.wait_for_exit(seconds), program.output.decode()


def read(path):
    with open(path) as file:
        return file.read()


def report_on(path):
    """Returns what --report prints, with no terminal."""
    return subprocess.run(
        [os.environ["PROGRAM"], "--report", path], stdin=subprocess.DEVNULL, stdout=subprocess.PIPE,
        start_new_session=True, text=True, check=True).stdout
