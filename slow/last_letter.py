#!/usr/bin/env python3
"""Fills the longest outline that a file can hold, and tries to add one more version.

After `stet build`, run this as `PROGRAM=tmp/main slow/last_letter.py`.
"""
import itertools
import os
import string
import sys
import tempfile

sys.path.insert(0, os.path.join(os.path.dirname(__file__), "..", "test"))
from driver import read, run

letters = ["".join(capitals) for size in (1, 2, 3)
           for capitals in itertools.product(string.ascii_uppercase, repeat=size)]
lines = ["Outline\n"] + [f"  {letter} (Text)\n" for letter in letters]

with tempfile.TemporaryDirectory() as folder:
    plan, report = os.path.join(folder, "plan.txt"), os.path.join(folder, "report.txt")
    with open(plan, "w") as file:
        file.writelines(lines[:-1])

    code, _ = run("mText\rqs", report, plan)
    assert code == 0 and read(plan) == "".join(lines)

    code, _ = run("mOne more\r\x03", report, plan)
    assert code == 130 and read(report).startswith("".join(lines) + "\nResult\n")
