#!/usr/bin/env python3
"""Runs large rooms through the built program, and checks each layout from its printed picture."""
import collections
import math
import os
import re
import subprocess


def pieces_in(picture, drawing):
    """Returns the squares of each piece, found by flooding between the picture's lines."""
    margin = len(str(len(drawing))) + 1

    def mark(line, at):
        return picture[line + 1][margin + at : margin + at + 1]

    floor = {(r, c) for r, row in enumerate(drawing) for c, s in enumerate(row) if s == "."}
    unseen, pieces = set(floor), []
    while unseen:
        squares = [unseen.pop()]
        for r, c in squares:
            for dr, dc in (0, 1), (0, -1), (1, 0), (-1, 0):
                if mark(2 * r + 1 + dr, 4 * c + 2 + 2 * dc) in ("│", "─"):
                    continue
                neighbor = (r + dr, c + dc)
                assert neighbor in floor, f"a piece runs off the floor at {neighbor}"
                if neighbor in unseen:
                    unseen.remove(neighbor)
                    squares.append(neighbor)
        pieces.append(squares)
    return pieces


def check(drawing, arguments, verdict, max_seconds=math.inf):
    command = [os.environ["PROGRAM"], *arguments.split()]
    started = os.times().children_user
    run = subprocess.run(command, input="\n".join(drawing), capture_output=True, encoding="utf-8")
    seconds = os.times().children_user - started
    assert run.returncode == 0, run.stderr
    lines = run.stdout.splitlines()
    assert verdict in lines[-1], lines[-1]
    assert seconds <= max_seconds, f"{arguments} took {seconds:.1f} s of the processor's time"

    corners, sizes = collections.Counter(), collections.Counter()
    for squares in pieces_in(lines, drawing):
        (top, left), (bottom, right) = min(squares), max(squares)
        height, width = bottom + 1 - top, right + 1 - left
        assert len(squares) == height * width, f"the piece at {top, left} isn't a rectangle"
        corners.update((r, c) for r in (top, bottom + 1) for c in (left, right + 1))
        sizes[tuple(sorted((height, width)))] += 1
    assert max(corners.values()) < 4, "four corners meet"

    # The shopping list and the cuts have to account for exactly the pieces in the picture.
    listed = collections.Counter()
    for a, b, count in re.findall(r"^  (\d+)x(\d+): ([\d,]+) tile", run.stdout, re.M):
        listed[int(a), int(b)] += int(count.replace(",", ""))
    for across, down, a, b in re.findall(r"(\d+) across by (\d+) down, from a (\d+)x(\d+)", run.stdout):
        listed[int(a), int(b)] -= 1
        listed[tuple(sorted((int(across), int(down))))] += 1
    assert all(listed[size] == sizes[size] for size in [*listed, *sizes]), (listed, sizes)


def room(height, width, is_fixture=lambda r, c: False):
    return ["".join(".#"[is_fixture(r, c)] for c in range(width)) for r in range(height)]


# The most squares that the default limit allows.
check(room(6, 7918, lambda r, c: r == 0 and c % 500 < 3), "-c 2x3 -t 2x2", "the fewest cuts")

# A bathroom that would fill the default limit without prices.
bathroom = room(23, 16, lambda r, c: (r < 5 and c < 9) or (10 < r < 14 and c > 12) or (r, c) == (8, 5))
check(bathroom, "-c 2x4 -t 2x2", "10 cuts: the fewest cuts")

# Only the crossroads force cuts here, so prices don't help, and it fills the default limit.
check(room(24, 24), "-c 2x2", "the best found")

# The cuts are soon settled here, but the pieces can't be. The first three should take under a
# second, and the rest of their time is for a slow machine.
check(room(30, 32), "-c 2x2 -c 2x3", "0 cuts: the fewest cuts possible.", max_seconds=3)
check(room(40, 28), "-t 2x2 -t 2x3", "0 cuts: the fewest cuts possible.", max_seconds=3)
check(room(31, 25), "-t 2x2 -c 2x3", "1 cut: the fewest cuts possible.", max_seconds=3)
check(room(50, 40), "-c 2x3 -t 4x4", "0 cuts: the fewest cuts possible.")

# Every sweep comes to a dead end here.
check(room(31, 29, lambda r, c: r in (1, 2) and c >= 25), "-c 1x2 -m 16M", "the best found")
check(room(30, 26, lambda r, c: r == 2 and c < 6), "-c 1x2 -m 16M", "the best found")

# The house's widest edge.
check(room(50, 40, lambda r, c: c >= 11 and r < 39), "-c 3x6", "17 cuts: the fewest cuts")

# The widest edge, and the longest tile.
check(room(84, 84, lambda r, c: r < 7 and c < 11), "-c 2x3 -t 1x2 -m 16M", "the best found")
check(room(12, 127), "-c 127x127 -m 8M", "1 cut: the fewest cuts")
