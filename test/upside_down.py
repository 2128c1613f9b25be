#!/usr/bin/env python3
"""Runs rooms whose pieces can't be settled through the built program, both ways up."""
from checks import lay
from runs import room

# Either way up, these get at most a tenth more pieces than the fewest that are known.
for drawing, arguments, cuts, known in [
    (room(33, 34, (1, 4, 1, 7)), "-c 1x2 -c 8x8 --hide-cuts --min-strip 2", 0, 82),
    (room(36, 51, (37, 51, 1, 6)), "-t 1x1 -c 1x2 -c 6x6", 0, 93),
    (room(19, 39, (1, 3, 1, 3)), "-c 1x4 -c 2x3 -t 5x5 --hide-cuts --min-strip 2", 0, 59),
    (room(12, 46, (1, 15, 1, 3)), "-t 2x2 -t 2x3 -c 2x12 --hide-cuts --min-strip 2", 2, 33),
]:
    counts = [
        len(lay(image, arguments, f"{cuts} cuts: the fewest", max_seconds=3).pieces)
        for image in (drawing, drawing[::-1])
    ]
    assert max(counts) <= 1.1 * min(known, *counts), counts
