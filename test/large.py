#!/usr/bin/env python3
"""Runs large rooms through the built program, and checks each layout from its printed picture."""
from checks import check_offcuts, lay
from runs import room

# The most squares that the default limit allows.
lay(room(7918, 6, *[(1, 1, left, left + 2) for left in range(1, 7918, 500)]), "-c 2x3 -t 2x2", "the fewest cuts")

# A bathroom that would fill the default limit without prices.
bathroom = room(16, 23, (1, 5, 1, 9), (12, 14, 14, 16), (9, 9, 6, 6))
lay(bathroom, "-c 2x4 -t 2x2", "10 cuts: the fewest cuts")

# Only the crossroads force cuts here, so prices don't help, and it fills the default limit.
lay(room(24, 24), "-c 2x2", "the best found")

# The cuts are soon settled here, but the pieces can't be. The first three should take under a
# second, and the rest of their time is for a slow machine.
lay(room(32, 30), "-c 2x2 -c 2x3", "0 cuts: the fewest cuts possible.", max_seconds=3)
lay(room(28, 40), "-t 2x2 -t 2x3", "0 cuts: the fewest cuts possible.", max_seconds=3)
lay(room(25, 31), "-t 2x2 -c 2x3", "1 cut: the fewest cuts possible.", max_seconds=3)
lay(room(40, 50), "-c 2x3 -t 4x4", "0 cuts: the fewest cuts possible.")

# Every sweep comes to a dead end here, and brick bond is there to fall back on.
lay(room(29, 31, (2, 3, 26, 29)), "-c 1x2 -m 16M", "the best found")
lay(room(29, 31, (2, 3, 26, 29)), "-c 1x2 -m 16M --hide-cuts --min-strip 2", "the best found")
lay(room(26, 30, (3, 3, 1, 6)), "-c 1x2 -m 16M", "the best found")

# The house's widest edge.
lay(room(40, 50, (1, 39, 12, 40)), "-c 3x6", "17 cuts: the fewest cuts")

# The widest edge, and the longest tile.
lay(room(84, 84, (1, 7, 1, 11)), "-c 2x3 -t 1x2 -m 16M", "the best found")
lay(room(127, 12), "-c 127x127 -m 8M", "1 cut: the fewest cuts")

# The most squares, with many flaws.
ladder = room(15837, 3, *[(2, 2, column, column) for column in range(2, 15837, 2)])
lay(ladder, "-c 5x5 --hide-cuts --min-strip 2", "the fewest flaws")

# The most squares, with the most pieces from offcuts, and with the most offcuts that nothing fits.
assert check_offcuts(lay([".#" * 23756], "-c 1x127 --hide-cuts", "the fewest flaws")) == 23756 - 188
assert check_offcuts(lay(["..#" * 15837], "-c 1x3", "the fewest cuts")) == 0
