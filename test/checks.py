"""Runs a room through the built program, and checks its layout from the printed picture."""
import collections
import math
import os
import re
import subprocess


def pieces_in(picture, drawing):
    """Returns the squares of each piece, found by flooding between the picture's lines."""
    margin = len(str(len(drawing))) + 1

    def mark(line, at):
        return picture[line + 1][margin + at : margin + at + 1]

    floor = {(r, c) for r, row in enumerate(drawing) for c, s in enumerate(row) if s == "."}
    unseen, pieces = set(floor), []
    while unseen:
        squares = [unseen.pop()]
        for r, c in squares:
            for dr, dc in (0, 1), (0, -1), (1, 0), (-1, 0):
                if mark(2 * r + 1 + dr, 4 * c + 2 + 2 * dc) in ("│", "─"):
                    continue
                neighbor = (r + dr, c + dc)
                assert neighbor in floor, f"a piece runs off the floor at {neighbor}"
                if neighbor in unseen:
                    unseen.remove(neighbor)
                    squares.append(neighbor)
        pieces.append(squares)
    return pieces


def squares_beside(top, left, height, width):
    rows, columns = range(top, top + height), range(left, left + width)
    return {
        "top": [(top - 1, c) for c in columns],
        "bottom": [(top + height, c) for c in columns],
        "left": [(r, left - 1) for r in rows],
        "right": [(r, left + width) for r in rows],
    }


def has_floor_in(drawing, squares):
    return any(0 <= r < len(drawing) and c >= 0 and drawing[r][c : c + 1] == "." for r, c in squares)


def best_way(drawing, arguments, top, left, height, width):
    """Tries every way to cut a piece. Returns the best one's flaws, cuts and end of line."""
    least = int((re.findall(r"--min-strip (\d+)", arguments) or [0])[0])
    beside = squares_beside(top, left, height, width)

    def has_floor(side):
        return has_floor_in(drawing, beside[side])

    def flaws(side):
        is_thin = (height if side in ("top", "bottom") else width) < least
        return ["on show"] * ("--hide-cuts" in arguments and has_floor(side)) + ["thin"] * is_thin

    ways = []
    for given, (option, *size) in enumerate(re.findall(r"-([tc]) (\d+)x(\d+)", arguments)):
        short, long = sorted(map(int, size))
        for down, across in (short, long), (long, short):
            if down < height or across < width or (option == "t" and (down, across) != (height, width)):
                continue
            for first in ["top", "bottom"] if down > height else [None]:
                for second in ["left", "right"] if across > width else [None]:
                    sides = [side for side in (first, second) if side]
                    listed = [side + f" ({', '.join(flaws(side))})" * bool(flaws(side)) for side in sides]
                    cuts = "1 cut" if len(sides) == 1 else "2 cuts"
                    ways.append((
                        sum(len(flaws(side)) for side in sides),
                        len(sides),
                        (short * long, given),
                        [(has_floor(side), list(beside).index(side)) for side in sides],
                        f"from a {short}x{long} tile, {cuts}: {' and '.join(listed)}",
                    ))
    flaw_count, cut_count, *_, text = min(ways)
    return flaw_count, cut_count, text


def check_flaws(drawing, arguments, lines, pieces):
    """Works out the marks, the cut list and the counts from the picture's pieces."""
    margin = len(str(len(drawing))) + 1
    cut_list, flaws, cuts = [], 0, 0
    for squares in sorted(pieces, key=min):
        (top, left), (bottom, right) = min(squares), max(squares)
        height, width = bottom + 1 - top, right + 1 - left
        more_flaws, more_cuts, text = best_way(drawing, arguments, top, left, height, width)
        flaws, cuts = flaws + more_flaws, cuts + more_cuts
        mark = "!" if more_flaws else "*" if more_cuts else " "
        assert all(lines[2 * r + 2][margin + 4 * c + 2] == mark for r, c in squares), (top, left)
        if more_cuts:
            cut_list.append(f"  row {top + 1}, column {left + 1}: {width} across by {height} down, {text}")
    assert [line for line in lines if line.startswith("  row ")] == cut_list
    assert ("Pieces to cut, marked * (! if flawed)" in lines) == (cuts > 0)
    assert re.match(f"{flaws:,} flaws?, {cuts:,} cuts?: ", lines[-1]), lines[-1]


def flaws_and_cuts(drawing, arguments, lines):
    """Counts them in any picture, as if these arguments had been given for it."""
    corners = [(min(squares), max(squares)) for squares in pieces_in(lines, drawing)]
    ways = [best_way(drawing, arguments, a, x, b + 1 - a, y + 1 - x) for (a, x), (b, y) in corners]
    return sum(way[0] for way in ways), sum(way[1] for way in ways)


def run_program(drawing, arguments):
    command = [os.environ["PROGRAM"], *arguments.split()]
    run = subprocess.run(command, input="\n".join(drawing), capture_output=True, encoding="utf-8")
    assert run.returncode == 0, run.stderr
    return run


def check(drawing, arguments, verdict, max_seconds=math.inf):
    started = os.times().children_user
    run = run_program(drawing, arguments)
    seconds = os.times().children_user - started
    lines = run.stdout.splitlines()
    assert verdict in lines[-1], lines[-1]
    assert seconds <= max_seconds, f"{arguments} took {seconds:.1f} s of the processor's time"

    pieces = pieces_in(lines, drawing)
    if "--hide-cuts" in arguments or "--min-strip" in arguments:
        check_flaws(drawing, arguments, lines, pieces)

    corners, sizes = collections.Counter(), collections.Counter()
    for squares in pieces:
        (top, left), (bottom, right) = min(squares), max(squares)
        height, width = bottom + 1 - top, right + 1 - left
        assert len(squares) == height * width, f"the piece at {top, left} isn't a rectangle"
        corners.update((r, c) for r in (top, bottom + 1) for c in (left, right + 1))
        sizes[tuple(sorted((height, width)))] += 1
    assert max(corners.values()) < 4, "four corners meet"

    # The shopping list and the cuts have to account for exactly the pieces in the picture.
    listed = collections.Counter()
    for a, b, count in re.findall(r"^  (\d+)x(\d+): ([\d,]+) tile", run.stdout, re.M):
        listed[int(a), int(b)] += int(count.replace(",", ""))
    for across, down, a, b in re.findall(r"(\d+) across by (\d+) down, from a (\d+)x(\d+)", run.stdout):
        listed[int(a), int(b)] -= 1
        listed[tuple(sorted((int(across), int(down))))] += 1
    assert all(listed[size] == sizes[size] for size in [*listed, *sizes]), (listed, sizes)
    return lines


def counts(lines):
    """Returns the flaws and the cuts that the last line gives."""
    flaws, cuts = re.match(r"(?:(\d+) flaws? )?(\d+) cut", lines[-1].replace(",", "")).groups(0)
    return int(flaws), int(cuts)


CUT_LINE = re.compile(r"  (row \d+, column \d+): (\d+) across by (\d+) down, from a (\d+)x(\d+) tile, (\d) cuts?(?:: (\w+).*)?")


def check_offcuts(drawing, arguments, unshared):
    """Follows the cut list with a saw, and compares the output with that of a run without --offcuts."""
    lines = run_program(drawing, f"{arguments} --offcuts").stdout.splitlines()
    assert len(lines) == len(unshared)
    offcuts, saved = {}, collections.Counter()
    for line, plain in zip(lines, unshared):
        cut = CUT_LINE.fullmatch(plain)
        if not cut or cut[6] == "2":
            assert line == plain or re.match(r"  \d+x\d+: ", plain), line
            continue

        place, (width, height, short, long), side = cut[1], map(int, cut.group(2, 3, 4, 5)), cut[7]
        breadth = long if long in (width, height) else short
        length, tile_length, factory_ends = width + height - breadth, short + long - breadth, 2
        keeps_factory_end = line == plain
        if line != plain:
            # No offcut is taken twice, or before it's left.
            giver = re.search(r"\(see (.*?)\)", line)[1]
            kind, tile_length, factory_ends = offcuts.pop(giver)
            keeps_factory_end = "from the factory end of an offcut" in line
            source = "the factory end of " * keeps_factory_end + f"an offcut (see {giver})"
            assert line == plain.replace(f"a {short}x{long} tile", source), line
            assert keeps_factory_end == (factory_ends == 1 and "--hide-cuts" in arguments), line
            assert kind == (short, long, breadth) and length <= tile_length, line
            saved[f"{short}x{long}"] += 1
        offcuts[place] = (short, long, breadth), tile_length - length, factory_ends - 1

        # Unless the line says otherwise, the end that isn't listed may be sawn. It mustn't be on show.
        if not keeps_factory_end and "--hide-cuts" in arguments:
            top, left = (int(number) - 1 for number in re.findall(r"\d+", place))
            other = {"top": "bottom", "bottom": "top", "left": "right", "right": "left"}[side]
            assert not has_floor_in(drawing, squares_beside(top, left, height, width)[other]), line

    for line, plain in zip(lines, unshared):
        if purchase := re.fullmatch(r"  (\d+x\d+): .*\(([\d,]+) whole, ([\d,]+) to cut\)", plain):
            size, (whole, to_cut) = purchase[1], (int(count.replace(",", "")) for count in purchase.group(2, 3))
            to_cut -= saved[size]
            plain = f"  {size}: {whole + to_cut:,} tile{'s' * (whole + to_cut != 1)} ({whole:,} whole, {to_cut:,} to cut)"
        assert line == plain or line.startswith("  row "), line
    return sum(saved.values())


def check_with_offcuts(drawing, arguments, verdict, max_seconds=math.inf):
    """Returns how many tiles --offcuts saves."""
    return check_offcuts(drawing, arguments, check(drawing, arguments, verdict, max_seconds))


def room(across, down, *fixtures):
    """Each fixture has its first and last rows, and its first and last columns, numbered from 1."""
    rows = [["."] * across for _ in range(down)]
    for top, bottom, left, right in fixtures:
        for r in range(top - 1, bottom):
            for c in range(left - 1, right):
                rows[r][c] = "#"
    return ["".join(row) for row in rows]
