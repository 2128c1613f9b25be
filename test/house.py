#!/usr/bin/env python3
"""Runs each floor of the example house through the built program, in a few seconds at most."""
import pathlib

from checks import check_offcuts, lay

house = pathlib.Path(__file__).parent.parent / "examples" / "house"
for name in "cloakroom", "bathroom", "hallway", "l-hallway", "kitchen":
    drawing = (house / f"{name}.txt").read_text().splitlines()
    for tiles in "-c 3x6", "-t 3x3 -c 3x6", "-t 2x2 -t 4x4 -c 2x4 -c 4x6":
        for options in "--hide-cuts", "--hide-cuts --min-strip 2", "--min-strip 2":
            check_offcuts(lay(drawing, f"{tiles} {options}", "the fewest flaws", max_seconds=3))
        check_offcuts(lay(drawing, tiles, "the fewest cuts", max_seconds=3))
