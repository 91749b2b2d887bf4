#!/usr/bin/env python3
"""Saves with the built program, $PROGRAM, while a call fails or another process has the file."""
import contextlib
import fcntl
import glob
import os
import shutil
import signal
import subprocess
import sys
import tempfile
import time

from driver import Program, read, run

STRACE = ["strace", "-o", "/dev/null"]
START = os.getcwd()


@contextlib.contextmanager
def plan_opened(report, wrapper=()):
    """Runs a copy of the program on plan.txt."""
    with Program(report, "plan.txt", wrapper=wrapper) as copy:
        copy.wait_for("Report on plan.txt", seconds=30)
        yield copy


def save_example():
    """Saves plan.txt in a new folder. The result gives its text for any number of Maintainers."""
    os.chdir(tempfile.mkdtemp(dir=START))
    run("xqsplan.txt\r", "report.txt")
    example = read("plan.txt")
    return lambda members: example.replace("5 members", f"{members} members")


def check_failed_close(number):
    example_with = save_example()
    fault = ["-P", "plan.txt", "-e", f"inject=close:error=EIO:when={number}"]
    with plan_opened("report.txt", STRACE + fault) as copy:
        copy.press("\t+")
        copy.wait_for("unsaved")
        copy.press("s")
        screen = copy.wait_for("Saved to plan.txt.", "The plan can't be saved: ")
        if "Saved to" in screen:
            assert read("plan.txt") == example_with(6)
        else:
            assert "(unsaved)" in screen and read("plan.txt") == example_with(5)

        copy.press("Sother.txt\r")
        copy.wait_for("Saved to other.txt.", seconds=30)
        assert read("other.txt") == example_with(6)
        copy.quit()
        assert read("report.txt").startswith(example_with(6) + "\nResult\n")


def check_stalled_copy():
    example_with = save_example()
    stall = ["-e", "inject=renameat,renameat2:delay_enter=15000000:when=1"]
    with plan_opened("first.txt", STRACE + stall) as first, plan_opened("second.txt") as second:
        first.press("\t+s")
        deadline = time.monotonic() + 30
        while not glob.glob(".plan.txt*"):  # Its save has begun once there's a hidden file.
            assert time.monotonic() < deadline
            time.sleep(0.05)

        time.sleep(1)
        second.press("\t-qs")
        assert "unsaved" in second.wait_for("busy") and read("plan.txt") == example_with(5)

        first.wait_for("Saved to plan.txt.", seconds=45)
        assert read("plan.txt") == example_with(6)

        second.press("s")
        second.wait_for("Replace plan.txt?")
        second.press("y")
        second.wait_for("Saved to plan.txt.", seconds=30)
        assert read("plan.txt") == example_with(4)
        first.quit()
        second.quit()


def check_leased_file():
    example_with = save_example()
    signal.signal(signal.SIGIO, signal.SIG_IGN)  # This is the request to give a lease up.
    with plan_opened("report.txt") as copy:
        with open("plan.txt") as leased:
            try:
                fcntl.fcntl(leased, fcntl.F_SETLEASE, fcntl.F_WRLCK)
            except OSError:
                return print("this disk has no leases, so a leased file wasn't tried")

            copy.press("\t+s")
            copy.wait_for("busy")

        copy.press("s")
        copy.wait_for("Saved to plan.txt.", seconds=30)
        assert read("plan.txt") == example_with(6)
        copy.quit()


if not shutil.which("strace") or subprocess.run(STRACE + ["true"]).returncode != 0:
    with open(os.environ["SKIP_FILE"], "w") as reason:
        reason.write("strace can't be run here")
    sys.exit()

for number in range(2, 7):  # The first close is that of opening the plan, and these are the save's.
    check_failed_close(number)
check_stalled_copy()
check_leased_file()
