#!/usr/bin/env python3
"""Runs hard rooms through the built program at several memory limits."""
from checks import flaws_and_cuts, lay
from runs import room

# Each of these takes about a second, and the rest of its time is for a slow machine.
for drawing, arguments, verdict in [
    (room(30, 51, (45, 51, 1, 2)), "-t 1x1 -t 2x12", "0 cuts: the fewest cuts"),
    (room(35, 50), "-t 1x1 -c 2x12 --hide-cuts", "0 flaws, 0 cuts: the fewest flaws"),
    (room(28, 46, (13, 24, 1, 7), (14, 22, 15, 28)), "-c 2x3 -c 1x6", "1 cut: the fewest cuts"),
    (room(27, 49), "-c 2x2 -c 1x6", "1 cut: the fewest cuts"),
]:
    for limit in "16M", "32M", "64M", "1G", "100G":
        lay(drawing, f"{arguments} -m {limit}", verdict, max_seconds=5)

# This is never settled, and most sweeps come to a dead end.
awkward = room(34, 43, (16, 28, 1, 3), (38, 43, 24, 34), (1, 2, 29, 34))
found = [lay(awkward, f"-t 1x1 -c 3x3 -t 3x6 -m {limit}", "the best found").counts() for limit in ("8M", "16M", "20M")]
assert found[0] >= found[1] >= found[2] and found[1] <= (0, 5), found

# Only the search that ignores flaws finds anything here but brick bond.
alcoves = room(29, 33, (8, 14, 26, 29), (18, 23, 26, 29), (31, 33, 26, 29))
for limit in "8M", "16M":
    plain = lay(alcoves, f"-c 1x2 -m {limit}", "the best found")
    for option in "--min-strip 2", "--hide-cuts":
        arguments = f"-c 1x2 -m {limit} {option}"
        found = lay(alcoves, arguments, ": the ").counts()
        assert found <= flaws_and_cuts(plain, arguments), (arguments, found)
assert plain.counts() <= (0, 7)
