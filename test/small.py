#!/usr/bin/env python3
"""Runs small awkward rooms through the built program, with tiles that often tie.

These try the choice of tile and sides.
"""
import random

from checks import check_offcuts, lay

rng = random.Random(1)
sizes = [f"{short}x{long}" for long in range(2, 7) for short in range(1, long + 1)]
for _ in range(500):
    drawing = ["".join(rng.choices(".# ", [8, 1, 1], k=rng.randint(4, 7))) for _ in range(rng.randint(1, 7))]
    tiles = [f"-c {size}" for size in rng.sample(sizes, rng.randint(1, 4))]
    options = rng.choice(["--hide-cuts", "--min-strip {}", "--hide-cuts --min-strip {}"])
    check_offcuts(lay(drawing + ["."], " ".join([*tiles, options.format(rng.randint(1, 4))]), "the fewest flaws"))
