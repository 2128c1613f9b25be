"""Checks the built program's layout from its printout alone."""
import collections
import math
import re

from runs import Piece, run_program


def lay(drawing, arguments, verdict, max_seconds=math.inf):
    """Returns a run that gave this verdict in this time, and whose layout passed its checks."""
    run = run_program(drawing, arguments)
    assert verdict in run.lines[-1], run.lines[-1]
    assert run.seconds <= max_seconds, f"{arguments} took {run.seconds:.1f} s of the processor's time"
    check_layout(run)
    return run


def check_layout(run):
    check_corners(run)
    check_shopping_list(run)
    if "--hide-cuts" in run.arguments or "--min-strip" in run.arguments:
        check_flaws(run)


def check_corners(run):
    corners = collections.Counter()
    for top, left, height, width in run.pieces:
        corners.update((r, c) for r in (top, top + height) for c in (left, left + width))
    assert max(corners.values()) < 4, "four corners meet"


def check_shopping_list(run):
    """The shopping list and the cuts have to account for exactly the pieces in the picture."""
    sizes = collections.Counter(tuple(sorted((piece.height, piece.width))) for piece in run.pieces)
    listed, text = collections.Counter(), "\n".join(run.lines)
    for a, b, count in re.findall(r"^  (\d+)x(\d+): ([\d,]+) tile", text, re.M):
        listed[int(a), int(b)] += int(count.replace(",", ""))
    for across, down, a, b in re.findall(r"(\d+) across by (\d+) down, from a (\d+)x(\d+)", text):
        listed[int(a), int(b)] -= 1
        listed[tuple(sorted((int(across), int(down))))] += 1
    assert all(listed[size] == sizes[size] for size in [*listed, *sizes]), (listed, sizes)


def squares_beside(piece):
    top, left, height, width = piece
    rows, columns = range(top, top + height), range(left, left + width)
    return {
        "top": [(top - 1, c) for c in columns],
        "bottom": [(top + height, c) for c in columns],
        "left": [(r, left - 1) for r in rows],
        "right": [(r, left + width) for r in rows],
    }


def has_floor_in(drawing, squares):
    return any(0 <= r < len(drawing) and c >= 0 and drawing[r][c : c + 1] == "." for r, c in squares)


def best_way(drawing, arguments, piece):
    """Tries every way to cut a piece. Returns the best one's flaws, cuts and end of line."""
    least = int((re.findall(r"--min-strip (\d+)", arguments) or [0])[0])
    height, width, beside = piece.height, piece.width, squares_beside(piece)

    def has_floor(side):
        return has_floor_in(drawing, beside[side])

    def flaws(side):
        is_thin = (height if side in ("top", "bottom") else width) < least
        return ["on show"] * ("--hide-cuts" in arguments and has_floor(side)) + ["thin"] * is_thin

    ways = []
    for given, (option, *size) in enumerate(re.findall(r"-([tc]) (\d+)x(\d+)", arguments)):
        short, long = sorted(map(int, size))
        for down, across in (short, long), (long, short):
            if down < height or across < width or (option == "t" and (down, across) != (height, width)):
                continue
            for first in ["top", "bottom"] if down > height else [None]:
                for second in ["left", "right"] if across > width else [None]:
                    sides = [side for side in (first, second) if side]
                    listed = [side + f" ({', '.join(flaws(side))})" * bool(flaws(side)) for side in sides]
                    cuts = "1 cut" if len(sides) == 1 else "2 cuts"
                    ways.append((
                        sum(len(flaws(side)) for side in sides),
                        len(sides),
                        (short * long, given),
                        [(has_floor(side), list(beside).index(side)) for side in sides],
                        f"from a {short}x{long} tile, {cuts}: {' and '.join(listed)}",
                    ))
    flaw_count, cut_count, *_, text = min(ways)
    return flaw_count, cut_count, text


def check_flaws(run):
    """Works out the marks, the cut list and the counts from the picture's pieces."""
    lines, cut_list, flaws, cuts = run.lines, [], 0, 0
    for piece in run.pieces:
        top, left, height, width = piece
        more_flaws, more_cuts, text = best_way(run.drawing, run.arguments, piece)
        flaws, cuts = flaws + more_flaws, cuts + more_cuts
        mark = "!" if more_flaws else "*" if more_cuts else " "
        assert all(run.mark_at(r, c) == mark for r, c in piece.squares()), piece
        if more_cuts:
            cut_list.append(f"  row {top + 1}, column {left + 1}: {width} across by {height} down, {text}")
    assert [line for line in lines if line.startswith("  row ")] == cut_list
    assert ("Pieces to cut, marked * (! if flawed)" in lines) == (cuts > 0)
    assert re.match(f"{flaws:,} flaws?, {cuts:,} cuts?: ", lines[-1]), lines[-1]


def flaws_and_cuts(run, arguments):
    """Counts them in a run's picture, as if these arguments had been given for it."""
    ways = [best_way(run.drawing, arguments, piece) for piece in run.pieces]
    return sum(way[0] for way in ways), sum(way[1] for way in ways)


CUT_LINE = re.compile(r"  (row \d+, column \d+): (\d+) across by (\d+) down, from a (\d+)x(\d+) tile, (\d) cuts?(?:: (\w+).*)?")


def check_offcuts(run):
    """Repeats a run with --offcuts, follows its cut list with a saw, and compares the two printouts.

    Returns how many tiles that saves.
    """
    drawing, arguments, unshared = run.drawing, run.arguments, run.lines
    lines = run_program(drawing, f"{arguments} --offcuts").lines
    assert len(lines) == len(unshared)
    offcuts, saved = {}, collections.Counter()
    for line, plain in zip(lines, unshared):
        cut = CUT_LINE.fullmatch(plain)
        if not cut or cut[6] == "2":
            assert line == plain or re.match(r"  \d+x\d+: ", plain), line
            continue

        place, (width, height, short, long), side = cut[1], map(int, cut.group(2, 3, 4, 5)), cut[7]
        breadth = long if long in (width, height) else short
        length, tile_length, factory_ends = width + height - breadth, short + long - breadth, 2
        keeps_factory_end = line == plain
        if line != plain:
            # No offcut is taken twice, or before it's left.
            giver = re.search(r"\(see (.*?)\)", line)[1]
            kind, tile_length, factory_ends = offcuts.pop(giver)
            keeps_factory_end = "from the factory end of an offcut" in line
            source = "the factory end of " * keeps_factory_end + f"an offcut (see {giver})"
            assert line == plain.replace(f"a {short}x{long} tile", source), line
            assert keeps_factory_end == (factory_ends == 1 and "--hide-cuts" in arguments), line
            assert kind == (short, long, breadth) and length <= tile_length, line
            saved[f"{short}x{long}"] += 1
        offcuts[place] = (short, long, breadth), tile_length - length, factory_ends - 1

        # Unless the line says otherwise, the end that isn't listed may be sawn. It mustn't be on show.
        if not keeps_factory_end and "--hide-cuts" in arguments:
            top, left = (int(number) - 1 for number in re.findall(r"\d+", place))
            other = {"top": "bottom", "bottom": "top", "left": "right", "right": "left"}[side]
            assert not has_floor_in(drawing, squares_beside(Piece(top, left, height, width))[other]), line

    for line, plain in zip(lines, unshared):
        if purchase := re.fullmatch(r"  (\d+x\d+): .*\(([\d,]+) whole, ([\d,]+) to cut\)", plain):
            size, (whole, to_cut) = purchase[1], (int(count.replace(",", "")) for count in purchase.group(2, 3))
            to_cut -= saved[size]
            plain = f"  {size}: {whole + to_cut:,} tile{'s' * (whole + to_cut != 1)} ({whole:,} whole, {to_cut:,} to cut)"
        assert line == plain or line.startswith("  row "), line
    return sum(saved.values())
