"""Draws a room, runs it through the built program, and reads what was printed."""
import dataclasses
import functools
import os
import re
import subprocess
import typing


def room(across, down, *fixtures):
    """Each fixture has its first and last rows, and its first and last columns, numbered from 1."""
    rows = [["."] * across for _ in range(down)]
    for top, bottom, left, right in fixtures:
        for r in range(top - 1, bottom):
            for c in range(left - 1, right):
                rows[r][c] = "#"
    return ["".join(row) for row in rows]


class Piece(typing.NamedTuple):
    """The top and the left are indexes into the drawing."""

    top: int
    left: int
    height: int
    width: int

    @staticmethod
    def of(squares):
        (top, left), (bottom, right) = min(squares), max(squares)
        piece = Piece(top, left, bottom + 1 - top, right + 1 - left)
        assert sorted(squares) == piece.squares(), f"the piece at {top, left} isn't a rectangle"
        return piece

    def squares(self):
        return [(self.top + r, self.left + c) for r in range(self.height) for c in range(self.width)]


@dataclasses.dataclass
class Run:
    drawing: list
    arguments: str
    lines: list
    seconds: float  # of the processor's time

    def mark_at(self, r, c, dr=0, dc=0):
        """Returns what the picture has in the middle of a square, or on one side of it."""
        margin = len(str(len(self.drawing))) + 1
        at = margin + 4 * c + 2 + 2 * dc
        return self.lines[2 * r + 2 + dr][at : at + 1]

    @functools.cached_property
    def pieces(self):
        """The pieces in reading order, found by flooding between the picture's lines."""
        floor = {(r, c) for r, row in enumerate(self.drawing) for c, s in enumerate(row) if s == "."}
        unseen, pieces = set(floor), []
        while unseen:
            squares = [unseen.pop()]
            for r, c in squares:
                for dr, dc in (0, 1), (0, -1), (1, 0), (-1, 0):
                    if self.mark_at(r, c, dr, dc) in ("│", "─"):
                        continue
                    neighbor = (r + dr, c + dc)
                    assert neighbor in floor, f"a piece runs off the floor at {neighbor}"
                    if neighbor in unseen:
                        unseen.remove(neighbor)
                        squares.append(neighbor)
            pieces.append(Piece.of(squares))
        return sorted(pieces)

    def counts(self):
        """Returns the flaws and the cuts that the last line gives."""
        flaws, cuts = re.match(r"(?:(\d+) flaws? )?(\d+) cut", self.lines[-1].replace(",", "")).groups(0)
        return int(flaws), int(cuts)


def run_program(drawing, arguments):
    """Expects a layout."""
    command = [os.environ["PROGRAM"], *arguments.split()]
    started = os.times().children_user
    process = subprocess.run(command, input="\n".join(drawing), capture_output=True, encoding="utf-8")
    assert process.returncode == 0, process.stderr
    return Run(drawing, arguments, process.stdout.splitlines(), os.times().children_user - started)
