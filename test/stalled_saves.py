#!/usr/bin/env python3
"""Saves with the built program, $PROGRAM, while a call fails or another process has the file."""
import contextlib
import fcntl
import glob
import os
import re
import select
import shutil
import signal
import subprocess
import sys
import tempfile
import time

from driver import read, run, start

STRACE = ["strace", "-o", "/dev/null"]
START = os.getcwd()
END_OF_FRAME = b"\x1b[?2026l"


def screen_after(output):
    """Plays each whole frame in turn, since one may draw just the cells that have changed."""
    cells, row, column = [[" "] * 80 for _ in range(24)], 0, 0
    frames = output.rpartition(END_OF_FRAME)[0].decode()
    for numbers, command, char in re.findall(r"\x1b\[([ -?]*)([@-~])|(.)", frames):
        if command == "H":
            row, column = (int(number) - 1 for number in (numbers or "1;1").split(";"))
        elif command == "K":
            first = 0 if numbers == "2" else column
            cells[row][first:] = " " * (80 - first)
        elif char and column < 80:
            cells[row][column] = char
            column += 1
    return "\n".join("".join(line) for line in cells)


class Copy:
    """A run of the program that has opened plan.txt."""

    def __init__(self, report, wrapper):
        self.program, self.keyboard = start(report, "plan.txt", wrapper=wrapper)
        self.output = b""

    def press(self, keys):
        os.write(self.keyboard, keys.encode())

    def wait_for(self, *texts, seconds=5):
        """Returns the screen once it shows one of the texts."""
        deadline = time.monotonic() + seconds
        while True:
            screen = screen_after(self.output)
            if any(text in screen for text in texts):
                return screen

            is_ready = select.select([self.keyboard], [], [], max(deadline - time.monotonic(), 0))[0]
            assert is_ready, f"after {seconds} s it didn't show {texts}, but\n{screen}"
            self.output += os.read(self.keyboard, 65536)

    def quit(self):
        self.press("q")
        assert self.program.wait(30) == 0


@contextlib.contextmanager
def running(report, wrapper=()):
    copy = Copy(report, wrapper)
    try:
        copy.wait_for("Report on plan.txt", seconds=30)
        yield copy
    finally:
        if copy.program.poll() is None:
            os.killpg(copy.program.pid, signal.SIGKILL)


def save_example():
    """Saves plan.txt in a new folder. The result gives its text for any number of Maintainers."""
    os.chdir(tempfile.mkdtemp(dir=START))
    run("xqsplan.txt\r", "report.txt")
    example = read("plan.txt")
    return lambda members: example.replace("5 members", f"{members} members")


def check_failed_close(number):
    example_with = save_example()
    fault = ["-P", "plan.txt", "-e", f"inject=close:error=EIO:when={number}"]
    with running("report.txt", STRACE + fault) as copy:
        copy.press("\t+")
        copy.wait_for("unsaved")
        copy.press("s")
        screen = copy.wait_for("Saved to plan.txt.", "The plan can't be saved: ")
        if "Saved to" in screen:
            assert read("plan.txt") == example_with(6)
        else:
            assert "(unsaved)" in screen and read("plan.txt") == example_with(5)

        copy.press("Sother.txt\r")
        copy.wait_for("Saved to other.txt.", seconds=30)
        assert read("other.txt") == example_with(6)
        copy.quit()
        assert read("report.txt").startswith(example_with(6) + "\nResult\n")


def check_stalled_copy():
    example_with = save_example()
    stall = ["-e", "inject=renameat,renameat2:delay_enter=15000000:when=1"]
    with running("first.txt", STRACE + stall) as first, running("second.txt") as second:
        first.press("\t+s")
        deadline = time.monotonic() + 30
        while not glob.glob(".plan.txt*"):  # Its save has begun once there's a hidden file.
            assert time.monotonic() < deadline
            time.sleep(0.05)

        time.sleep(1)
        second.press("\t-qs")
        assert "unsaved" in second.wait_for("busy") and read("plan.txt") == example_with(5)

        first.wait_for("Saved to plan.txt.", seconds=45)
        assert read("plan.txt") == example_with(6)

        second.press("s")
        second.wait_for("Replace plan.txt?")
        second.press("y")
        second.wait_for("Saved to plan.txt.", seconds=30)
        assert read("plan.txt") == example_with(4)
        first.quit()
        second.quit()


def check_leased_file():
    example_with = save_example()
    signal.signal(signal.SIGIO, signal.SIG_IGN)  # This is the request to give a lease up.
    with running("report.txt") as copy:
        with open("plan.txt") as leased:
            try:
                fcntl.fcntl(leased, fcntl.F_SETLEASE, fcntl.F_WRLCK)
            except OSError:
                return print("this disk has no leases, so a leased file wasn't tried")

            copy.press("\t+s")
            copy.wait_for("busy")

        copy.press("s")
        copy.wait_for("Saved to plan.txt.", seconds=30)
        assert read("plan.txt") == example_with(6)
        copy.quit()


if not shutil.which("strace") or subprocess.run(STRACE + ["true"]).returncode != 0:
    with open(os.environ["SKIP_FILE"], "w") as reason:
        reason.write("strace can't be run here")
    sys.exit()

for number in range(2, 7):  # The first close is that of opening the plan, and these are the save's.
    check_failed_close(number)
check_stalled_copy()
check_leased_file()
