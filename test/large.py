#!/usr/bin/env python3
"""Runs large rooms through the built program, and checks each layout from its printed picture."""
import pathlib
import random

from checks import check_offcuts, lay
from runs import room

# The most squares that the default limit allows.
lay(room(7918, 6, *[(1, 1, left, left + 2) for left in range(1, 7918, 500)]), "-c 2x3 -t 2x2", "the fewest cuts")

# A bathroom that would fill the default limit without prices.
bathroom = room(16, 23, (1, 5, 1, 9), (12, 14, 14, 16), (9, 9, 6, 6))
lay(bathroom, "-c 2x4 -t 2x2", "10 cuts: the fewest cuts")

# Only the crossroads force cuts here, so prices don't help, and it fills the default limit.
lay(room(24, 24), "-c 2x2", "the best found")

# The cuts are soon settled here, but the pieces can't be. The first three should take under a
# second, and the rest of their time is for a slow machine.
lay(room(32, 30), "-c 2x2 -c 2x3", "0 cuts: the fewest cuts possible.", max_seconds=3)
lay(room(28, 40), "-t 2x2 -t 2x3", "0 cuts: the fewest cuts possible.", max_seconds=3)
lay(room(25, 31), "-t 2x2 -c 2x3", "1 cut: the fewest cuts possible.", max_seconds=3)
lay(room(40, 50), "-c 2x3 -t 4x4", "0 cuts: the fewest cuts possible.")

# Every sweep comes to a dead end here.
lay(room(29, 31, (2, 3, 26, 29)), "-c 1x2 -m 16M", "the best found")
lay(room(26, 30, (3, 3, 1, 6)), "-c 1x2 -m 16M", "the best found")

# The house's widest edge.
lay(room(40, 50, (1, 39, 12, 40)), "-c 3x6", "17 cuts: the fewest cuts")

# The widest edge, and the longest tile.
lay(room(84, 84, (1, 7, 1, 11)), "-c 2x3 -t 1x2 -m 16M", "the best found")
lay(room(127, 12), "-c 127x127 -m 8M", "1 cut: the fewest cuts")

# Each floor of the house takes a few seconds at most.
house = pathlib.Path(__file__).parent.parent / "examples" / "house"
for name in "cloakroom", "bathroom", "hallway", "l-hallway", "kitchen":
    drawing = (house / f"{name}.txt").read_text().splitlines()
    for tiles in "-c 3x6", "-t 3x3 -c 3x6", "-t 2x2 -t 4x4 -c 2x4 -c 4x6":
        for options in "--hide-cuts", "--hide-cuts --min-strip 2", "--min-strip 2":
            check_offcuts(lay(drawing, f"{tiles} {options}", "the fewest flaws", max_seconds=3))
        check_offcuts(lay(drawing, tiles, "the fewest cuts", max_seconds=3))

# The most squares, with many flaws.
ladder = room(15837, 3, *[(2, 2, column, column) for column in range(2, 15837, 2)])
lay(ladder, "-c 5x5 --hide-cuts --min-strip 2", "the fewest flaws")

# The most squares, with the most pieces from offcuts, and with the most offcuts that nothing fits.
assert check_offcuts(lay([".#" * 23756], "-c 1x127 --hide-cuts", "the fewest flaws")) == 23756 - 188
assert check_offcuts(lay(["..#" * 15837], "-c 1x3", "the fewest cuts")) == 0

# Brick bond is still there to fall back on.
lay(room(29, 31, (2, 3, 26, 29)), "-c 1x2 -m 16M --hide-cuts --min-strip 2", "the best found")

# Small awkward rooms, with tiles that often tie, try the choice of tile and sides.
rng = random.Random(1)
sizes = [f"{short}x{long}" for long in range(2, 7) for short in range(1, long + 1)]
for _ in range(500):
    drawing = ["".join(rng.choices(".# ", [8, 1, 1], k=rng.randint(4, 7))) for _ in range(rng.randint(1, 7))]
    tiles = [f"-c {size}" for size in rng.sample(sizes, rng.randint(1, 4))]
    options = rng.choice(["--hide-cuts", "--min-strip {}", "--hide-cuts --min-strip {}"])
    check_offcuts(lay(drawing + ["."], " ".join([*tiles, options.format(rng.randint(1, 4))]), "the fewest flaws"))
