#!/usr/bin/env python3
"""Measures how many more pieces a room gets than the best of its mirror images, which need no more.

README.md has the figures. This takes a few minutes.
    PROGRAM=tmp/floor-tiles python3 slow/pieces.py
"""
import concurrent.futures
import os
import random
import re
import subprocess

SMALL = "1x1 1x2 1x2 1x3 1x4 2x2 2x3".split()
LARGE = "2x12 3x6 4x4 4x6 4x8 5x5 6x6 6x6 6x12 8x8".split()


def random_case(rng):
    """Returns a room with a fixture in one corner, and a large tile with one or two small ones."""
    width, height = rng.randint(12, 34), rng.randint(12, 48)
    across, down = rng.randint(1, width // 3), rng.randint(1, height // 3)
    drawing = ["#" * across + "." * (width - across)] * down + ["." * width] * (height - down)
    sizes = dict.fromkeys([*rng.sample(SMALL, rng.randint(1, 2)), rng.choice(LARGE)])
    tiles = " ".join(f"{rng.choice(['-c', '-c', '-t'])} {size}" for size in sizes)
    return drawing, tiles + rng.choice(["", "", " --hide-cuts --min-strip 2"])


def pieces(drawing, arguments):
    """Returns None unless the room is settled at the lowest limit."""
    command = [os.environ["PROGRAM"], "-m", "8M", *arguments.split()]
    output = subprocess.run(command, input="\n".join(drawing), capture_output=True, encoding="utf-8").stdout
    if "the fewest" in output:
        return sum(int(count.replace(",", "")) for count in re.findall(r"x\d+: ([\d,]+) tile", output))


def excess(case):
    """Returns how many percent more pieces the worst mirror image gets than the best."""
    drawing, arguments = case
    mirrored = [row[::-1] for row in drawing]
    counts = [pieces(image, arguments) for image in (drawing, drawing[::-1], mirrored, mirrored[::-1])]
    if None not in counts:
        return 100 * (max(counts) - min(counts)) / min(counts)


rng = random.Random(1)
with concurrent.futures.ThreadPoolExecutor(os.cpu_count()) as pool:
    excesses = [it for it in pool.map(excess, [random_case(rng) for _ in range(600)]) if it is not None]

over = {percent: sum(it > percent for it in excesses) for percent in (0, 10, 20)}
print(f"Of {len(excesses)} rooms, {over[0]} differ, {over[10]} by over a tenth and {over[20]} by over a fifth.")
print(f"The worst has {max(excesses):.0f}% more.")
assert len(excesses) > 400 and over[10] <= len(excesses) / 100 and max(excesses) <= 20
