#!/usr/bin/env python3
"""Saves with the built program, $PROGRAM, while strace fails or stalls a system call."""
import contextlib
import glob
import os
import select
import shutil
import signal
import subprocess
import sys
import time

from driver import read, run, start

STRACE = ["strace", "-o", "/dev/null"]


class Copy:
    """A run of the program that has opened plan.txt."""

    def __init__(self, report, wrapper):
        self.program, self.keyboard = start(report, "plan.txt", wrapper=wrapper)

    def press(self, keys):
        os.write(self.keyboard, keys.encode())

    def wait_for(self, *texts, seconds=5):
        """Returns what's drawn from now until one of the texts is."""
        drawn, deadline = b"", time.monotonic() + seconds
        while not any(text.encode() in drawn for text in texts):
            is_ready = select.select([self.keyboard], [], [], max(deadline - time.monotonic(), 0))[0]
            assert is_ready, f"after {seconds} s it didn't show {texts}, but {drawn[-200:]}"
            drawn += os.read(self.keyboard, 65536)
        return drawn.decode(errors="replace")

    def quit(self):
        self.press("q")
        assert self.program.wait(30) == 0


@contextlib.contextmanager
def running(report, wrapper=()):
    copy = Copy(report, wrapper)
    try:
        copy.wait_for("Report on plan.txt", seconds=30)
        yield copy
    finally:
        if copy.program.poll() is None:
            os.killpg(copy.program.pid, signal.SIGKILL)


def save_example():
    """Returns a function that gives the example's file with some number of Maintainers."""
    run("xqsplan.txt\r", "report.txt")
    example = read("plan.txt")
    return lambda members: example.replace("5 members", f"{members} members")


def check_failed_close():
    example_with = save_example()
    fault = ["-P", "plan.txt", "-e", "inject=close:error=EIO:when=2"]
    with running("report.txt", STRACE + fault) as copy:
        copy.press("\t+")
        copy.wait_for("unsaved")
        copy.press("s")
        drawn = copy.wait_for("Saved to plan.txt.", "The plan can't be saved: ")
        if "Saved to" in drawn:
            assert read("plan.txt") == example_with(6)
        else:
            assert read("plan.txt") == example_with(5)
            copy.press("q")
            copy.wait_for("The plan is unsaved.")
            copy.press("n")

        copy.press("Sother.txt\r")
        copy.wait_for("Saved to other.txt.", seconds=30)
        assert read("other.txt") == example_with(6)
        copy.quit()
        assert read("report.txt").startswith(example_with(6) + "\nResult\n")


def check_stalled_copy():
    example_with = save_example()
    stall = ["-e", "inject=renameat,renameat2:delay_enter=15000000:when=1"]
    with running("first.txt", STRACE + stall) as first, running("second.txt") as second:
        first.press("\t+s")
        deadline = time.monotonic() + 30
        while not glob.glob(".plan.txt*"):  # Its save has begun once there's a hidden file.
            assert time.monotonic() < deadline
            time.sleep(0.05)

        time.sleep(1)
        second.press("\t-qs")
        assert "unsaved" in second.wait_for("busy") and read("plan.txt") == example_with(5)

        first.wait_for("Saved to plan.txt.", seconds=45)
        assert read("plan.txt") == example_with(6)

        second.press("s")
        second.wait_for("Replace plan.txt?")
        second.press("y")
        second.wait_for("Saved to plan.txt.", seconds=30)
        assert read("plan.txt") == example_with(4)
        first.quit()
        second.quit()


if not shutil.which("strace") or subprocess.run(STRACE + ["true"]).returncode != 0:
    with open(os.environ["SKIP_FILE"], "w") as reason:
        reason.write("strace can't be run here")
    sys.exit()

for check in (check_failed_close, check_stalled_copy):
    os.mkdir(check.__name__)
    os.chdir(check.__name__)
    check()
    os.chdir("..")
