#!/usr/bin/env python3
"""Types far more into the built program, $PROGRAM, than a board would, and counts the votes again."""
import random
import re
from string import ascii_uppercase as ALPHABET

from driver import read, report_on, run

VERSIONS, BLOCS = 60, 40

rng = random.Random(1)
letters = (list(ALPHABET) + [a + b for a in ALPHABET for b in ALPHABET])[:VERSIONS]
blocs = [(rng.randint(1, 9), rng.sample(letters, VERSIONS)) for _ in range(BLOCS)]


def support(one, other):
    return sum(size for size, order in blocs if order.index(one) < order.index(other))


beaten = {one: {other for other in letters if support(one, other) > support(other, one)}
          for one in letters}


def chains(steps):
    """Returns all that each key leads to, in any number of steps."""
    reached = {start: set(ends) for start, ends in steps.items()}
    for middle in steps:
        for ends in reached.values():
            if middle in ends:
                ends |= reached[middle]
    return reached


def enter_board():
    """Types the board in, saves it as board.txt and quits. Returns the printed report."""
    keys = "m" + "".join(f"Text\r{rng.choice('ma')}" for _ in letters[1:]) + "Text\r"
    keys += "".join(f"bBloc\r{size}\r{' '.join(order)}\r" for size, order in blocs)
    code, _ = run(keys + "qsboard.txt\r", "report.txt")
    report = read("report.txt")
    assert code == 0 and "\x1b" not in report
    return report


def check_saved_plan(report):
    assert report.startswith(read("board.txt") + "\nResult\n")
    assert report_on("board.txt") == report_on("report.txt") == report


def check_counts(report):
    votes = re.findall(r"Replace (\w+) \(Text\) with (\w+) \(Text\)\?\n +(\d+) for, (\d+) ag", report)
    assert len(votes) == VERSIONS - 1
    for standing, proposed, in_favor, against in votes:
        assert (int(in_favor), int(against)) == (support(proposed, standing), support(standing, proposed))

    winner = re.search(r"(\w+) \(Text\) wins\.", report)[1]
    stronger = [rival for rival in letters if support(rival, winner) > support(winner, rival)]
    assert stronger and re.findall(r"(\w+) \(Text\) would beat", report) == stronger


def check_circles(report):
    def steps(circle):
        return [(one, other, support(one, other), support(other, one))
                for one, other in zip(circle, circle[1:] + circle[:1])]

    circles = [(first, second, third) for at, first in enumerate(letters)
               for second in letters[at + 1:] for third in letters[at + 1:]
               if second in beaten[first] and third in beaten[second] and first in beaten[third]]
    circles.sort(key=lambda circle: -min(won - lost for _, _, won, lost in steps(circle)))
    assert report.split("Circular majorities\n")[1].splitlines() == [
        "  {}, {} and {}.".format(*("{} beats {} by {} to {}".format(*step) for step in steps(circle)))
        for circle in circles[:5]] + [f"  There are {len(circles) - 5} more circles of three."]


def check_possible_winners(report):
    leads_to = chains(beaten)
    outlasts = chains({one: {other for other in letters if one not in beaten[other]} for one in letters})
    could_win = re.search(r"decides the result: (.*) could win", report)[1]
    contenders = [one for one in letters if outlasts[one] == set(letters)]
    named = [one for one in contenders if one == "A" or "A" in leads_to[one]]
    assert re.findall(r"[A-Z]+", could_win) == named
    assert ("If another text were standing" in report) == (named != contenders)


printed = enter_board()
check_saved_plan(printed)
check_counts(printed)
check_circles(printed)
check_possible_winners(printed)
