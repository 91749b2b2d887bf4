#!/usr/bin/env python3
"""Ends the built program, $PROGRAM, while its report is going to a file or a full disk."""
import os

from driver import read, report_on, run


def check_full_disk():
    code, screen = run("xqy", "/dev/full")
    assert code == 1 and "can't write the report" in screen
    assert "Maintainers (5 members): B > C > D = E > A" in screen


def check_report_from_ctrl_c():
    code, _ = run("x\x03", "interrupted.txt")
    assert code == 130 and report_on("interrupted.txt") == read("interrupted.txt") != ""


check_report_from_ctrl_c()
if os.path.exists("/dev/full"):
    check_full_disk()
