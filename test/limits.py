#!/usr/bin/env python3
"""Runs hard rooms through the built program at several memory limits."""
from checks import lay
from runs import room

# Each of these takes about a second, and the rest of its time is for a slow machine.
for drawing, arguments, verdict in [
    (room(30, 51, (45, 51, 1, 2)), "-t 1x1 -t 2x12", "0 cuts: the fewest cuts"),
    (room(35, 50), "-t 1x1 -c 2x12 --hide-cuts", "0 flaws, 0 cuts: the fewest flaws"),
    (room(28, 46, (13, 24, 1, 7), (14, 22, 15, 28)), "-c 2x3 -c 1x6", "1 cut: the fewest cuts"),
    (room(27, 49), "-c 2x2 -c 1x6", "1 cut: the fewest cuts"),
]:
    for limit in "16M", "32M", "64M", "1G", "100G":
        lay(drawing, f"{arguments} -m {limit}", verdict, max_seconds=5)

# This is never settled, and most sweeps come to a dead end.
awkward = room(34, 43, (16, 28, 1, 3), (38, 43, 24, 34), (1, 2, 29, 34))
found = [lay(awkward, f"-t 1x1 -c 3x3 -t 3x6 -m {limit}", "the best found").counts() for limit in ("8M", "16M", "20M")]
assert found[0] >= found[1] >= found[2] and found[1] <= (0, 5), found
