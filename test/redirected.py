#!/usr/bin/env python3
"""Types into the built program, $PROGRAM, while its report is going to a file."""
import os
import random
import re

from driver import read, report_on, run

VERSIONS, BLOCS = 60, 40


def chains(steps):
    """Returns all that each key leads to, in any number of steps."""
    reached = {start: set(ends) for start, ends in steps.items()}
    for middle in steps:
        for ends in reached.values():
            if middle in ends:
                ends |= reached[middle]
    return reached


def check_large_board():
    """Enters far more than a board would, and counts the votes again from the rankings."""
    alphabet = "ABCDEFGHIJKLMNOPQRSTUVWXYZ"
    letters = (list(alphabet) + [a + b for a in alphabet for b in alphabet])[:VERSIONS]
    rng = random.Random(1)
    blocs = [(rng.randint(1, 9), rng.sample(letters, VERSIONS)) for _ in range(BLOCS)]

    def support(one, other):
        return sum(size for size, order in blocs if order.index(one) < order.index(other))

    keys = "m" + "".join(f"Text\r{rng.choice('ma')}" for _ in letters[1:]) + "Text\r"
    keys += "".join(f"bBloc\r{size}\r{' '.join(order)}\r" for size, order in blocs)
    code, _ = run(keys + "qsboard.txt\r", "report.txt")
    report = read("report.txt")
    assert code == 0 and "\x1b" not in report
    assert report.startswith(read("board.txt") + "\nResult\n")
    assert report_on("board.txt") == report_on("report.txt") == report

    votes = re.findall(r"Replace (\w+) \(Text\) with (\w+) \(Text\)\?\n +(\d+) for, (\d+) ag", report)
    assert len(votes) == VERSIONS - 1
    for standing, proposed, in_favor, against in votes:
        assert (int(in_favor), int(against)) == (support(proposed, standing), support(standing, proposed))

    winner = re.search(r"(\w+) \(Text\) wins\.", report)[1]
    stronger = [rival for rival in letters if support(rival, winner) > support(winner, rival)]
    assert stronger and re.findall(r"(\w+) \(Text\) would beat", report) == stronger

    beaten = {one: {other for other in letters if support(one, other) > support(other, one)}
              for one in letters}
    leads_to = chains(beaten)

    def steps(circle):
        return [(one, other, support(one, other), support(other, one))
                for one, other in zip(circle, circle[1:] + circle[:1])]

    circles = [(first, second, third) for at, first in enumerate(letters)
               for second in letters[at + 1:] for third in letters[at + 1:]
               if second in beaten[first] and third in beaten[second] and first in beaten[third]]
    circles.sort(key=lambda circle: -min(won - lost for _, _, won, lost in steps(circle)))
    assert report.split("Circular majorities\n")[1].splitlines() == [
        "  {}, {} and {}.".format(*("{} beats {} by {} to {}".format(*step) for step in steps(circle)))
        for circle in circles[:5]] + [f"  There are {len(circles) - 5} more circles of three."]

    outlasts = chains({one: {other for other in letters if one not in beaten[other]} for one in letters})
    could_win = re.search(r"decides the result: (.*) could win", report)[1]
    contenders = [one for one in letters if outlasts[one] == set(letters)]
    named = [one for one in contenders if one == "A" or "A" in leads_to[one]]
    assert re.findall(r"[A-Z]+", could_win) == named
    assert ("If another text were standing" in report) == (named != contenders)


def check_full_disk():
    code, screen = run("xqy", "/dev/full")
    assert code == 1 and "can't write the report" in screen
    assert "Maintainers (5 members): B > C > D = E > A" in screen


def check_report_from_ctrl_c():
    code, _ = run("x\x03", "interrupted.txt")
    assert code == 130 and report_on("interrupted.txt") == read("interrupted.txt") != ""


check_large_board()
check_report_from_ctrl_c()
if os.path.exists("/dev/full"):
    check_full_disk()
