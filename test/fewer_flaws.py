#!/usr/bin/env python3
"""Checks that asking the built program for fewer flaws doesn't give more of them."""
from checks import flaws_and_cuts, lay
from runs import room

# Only the search that ignores flaws finds anything here but brick bond.
alcoves = room(29, 33, (8, 14, 26, 29), (18, 23, 26, 29), (31, 33, 26, 29))
for limit in "8M", "16M":
    plain = lay(alcoves, f"-c 1x2 -m {limit}", "the best found")
    for option in "--min-strip 2", "--hide-cuts":
        arguments = f"-c 1x2 -m {limit} {option}"
        found = lay(alcoves, arguments, ": the ").counts()
        assert found <= flaws_and_cuts(plain, arguments), (arguments, found)
assert plain.counts() <= (0, 7)
