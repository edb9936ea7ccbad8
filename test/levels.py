"""Makes and draws levels, for the scripts here and in bench/. A level maps (row, x) to a mark."""
import pathlib

STEPS = [(0, 2), (1, 1), (1, -1), (0, -2), (-1, -1), (-1, 1)]


def parse(drawing):
    rows = [line for line in drawing.splitlines() if line and not line.startswith("//")]
    return {(row, x): mark for row, line in enumerate(rows) for x, mark in enumerate(line) if mark != " "}


def load(name):
    """Reads one of the files in levels/."""
    return parse((pathlib.Path(__file__).resolve().parent.parent / "levels" / name).read_text())


def draw(level):
    left, rows = min(x for _, x in level), {}
    for row, x in sorted(level):
        rows[row] = rows.get(row, "").ljust(x - left) + level[row, x]
    return "\n".join(rows.values()) + "\n"


def four_ways(level):
    """As it is, mirrored, upside down, and both."""
    return [{(up * row, across * x): level[row, x] for row, x in level} for up in (1, -1) for across in (1, -1)]


def open_field(shape, side):
    """A square, a rhombus or a hexagon that's `side` cells across, in reading order. It has no goat."""
    level = {}
    for row in range(side):
        shift = {"square": row % 2, "rhombus": row, "hexagon": abs(row - side // 2)}[shape]
        length = side - shift if shape == "hexagon" else side
        level.update({(row, shift + 2 * i): "." for i in range(length)})
    return level


def middle_of(level):
    return sorted(level)[len(level) // 2]


def edge_of(level):
    return [(row, x) for row, x in level if any((row + down, x + across) not in level for down, across in STEPS)]


def tweaked(level, rng):
    """Moves a fence or an opening by one cell, as an author would in the next draft."""
    while True:
        (row, x), (down, across) = rng.choice(list(level)), rng.choice(STEPS)
        a, b = (row, x), (row + down, x + across)
        if {level[a], level.get(b)} == {".", "#"} and (a in edge_of(level)) == (b in edge_of(level)):
            return {**level, a: level[b], b: level[a]}
