"""Helps the scripts run the built program, $PROGRAM, on levels. A level maps (row, x) to a mark."""
import os, subprocess, sys


def parse(drawing):
    rows = drawing.strip("\n").split("\n")
    return {(row, x): mark for row, line in enumerate(rows) for x, mark in enumerate(line) if mark != " "}


def draw(level):
    left, rows = min(x for _, x in level), {}
    for row, x in sorted(level):
        rows[row] = rows.get(row, "").ljust(x - left) + level[row, x]
    return "\n".join(rows.values()) + "\n"


def four_ways(level):
    """As it is, mirrored, upside down, and both."""
    return [{(up * row, across * x): level[row, x] for row, x in level} for up in (1, -1) for across in (1, -1)]


def timed_run(level, options):
    """Returns the finished process, and the processor's time that it took."""
    start = os.times().children_user
    command = [os.environ["PROGRAM"], *options.split()]
    run = subprocess.run(command, input=draw(level), capture_output=True, text=True)
    return run, os.times().children_user - start


def skip_unless_optimized():
    """Without --thorough, `stet test` makes a build that takes a second on this level, and not 40 ms."""
    _, seconds = timed_run({**open_field(13, is_rhombus=False), (6, 12): "G"}, "--unique")
    if seconds > 0.5 and "SKIP_FILE" in os.environ:
        with open(os.environ["SKIP_FILE"], "w") as reason:
            reason.write("it times the optimized build, so run it with --thorough")
        sys.exit(0)


def check(level, options, *texts):
    """The output has to be complete, have the texts, and take under 10 s."""
    run, seconds = timed_run(level, options)
    output = run.stdout + run.stderr
    faults = [f"{text!r} is missing" for text in texts if text not in output]
    if run.returncode not in (0, 1, 4) or "limit" in output or "at least" in output:
        faults.append("it isn't settled")
    if seconds >= 10:
        faults.append(f"it took {seconds:.0f} s")
    if faults:
        sys.exit(f"With '{options}', {' and '.join(faults)}:\n{draw(level)}\n{output}")


def check_four_ways(level, options, *texts):
    for turned in four_ways(level):
        check(turned, options, *texts)


STEPS = [(0, 2), (1, 1), (1, -1), (0, -2), (-1, -1), (-1, 1)]


def open_field(side, is_rhombus):
    return {(row, 2 * i + (row if is_rhombus else row % 2)): "." for row in range(side) for i in range(side)}


def edge_of(level):
    return [(row, x) for row, x in level if any((row + down, x + across) not in level for down, across in STEPS)]


def tweaked(level, rng):
    """Moves a fence or an opening by one cell, as an author would in the next draft."""
    while True:
        (row, x), (down, across) = rng.choice(list(level)), rng.choice(STEPS)
        a, b = (row, x), (row + down, x + across)
        if {level[a], level.get(b)} == {".", "#"} and (a in edge_of(level)) == (b in edge_of(level)):
            return {**level, a: level[b], b: level[a]}
