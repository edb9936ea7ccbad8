"""Times builds of the solver on an author's batch of draft levels, with one run for each.

    python3 bench/batch.py OLD tmp/main

The levels are written to tmp/levels. Given several builds, it also checks that they give the same
verdicts, winning fences and sample games. The goat's answers may differ, as it often has a choice.
"""
import collections, os, random, subprocess, sys, time

STEPS = [(0, 2), (1, 1), (1, -1), (0, -2), (-1, -1), (-1, 1)]


def square(side):
    return [(row, 2 * column + row % 2) for row in range(side) for column in range(side)]


def hexagon(radius):
    shifts = [abs(row - radius) for row in range(2 * radius + 1)]
    return [(row, shift + 2 * i) for row, shift in enumerate(shifts) for i in range(len(shifts) - shift)]


def distance(a, b):
    rows, across = abs(a[0] - b[0]), abs(a[1] - b[1])
    return max(rows, (rows + across) // 2)


def drawing(cells, goat, fence_count):
    fences, rows = random.sample([cell for cell in cells if cell != goat], fence_count), {}
    for row, x in cells:
        symbol = "G" if (row, x) == goat else "#" if (row, x) in fences else "."
        rows[row] = rows.get(row, "").ljust(x) + symbol
    return "\n".join(rows.values()) + "\n"


def near_an_edge():
    cells = square(random.randint(15, 21))
    edge = [(row, x) for row, x in cells if any((row + a, x + b) not in cells for a, b in STEPS)]
    steps = random.randint(3, 6)
    goat = random.choice([c for c in cells if min(distance(c, e) for e in edge) == steps])
    return drawing(cells, goat, random.randint(0, 20))


KINDS = [
    ("11x11", 1000, lambda: drawing(square(11), (5, 11), random.randint(4, 15))),
    ("hexagon", 200, lambda: drawing(hexagon(6), (6, 12), random.randint(2, 12))),
    ("13x13", 50, lambda: drawing(square(13), (6, 12), random.randint(0, 8))),
    ("15-21", 50, near_an_edge),
]


def settled(output):
    lines = output.splitlines()
    return lines[:1] if output.startswith(b"unwinnable") else lines[:-1]


random.seed(int(os.environ.get("SEED", 1)))
os.makedirs("tmp/levels", exist_ok=True)
builds, seconds = sys.argv[1:], collections.Counter()
for kind, count, draw in KINDS:
    for number in range(count):
        path, answers = f"tmp/levels/{kind}-{number}.txt", []
        with open(path, "w") as level:
            level.write(draw())
        for build in builds:
            start = time.perf_counter()
            run = subprocess.run([build, path], stdout=subprocess.PIPE)
            seconds[build, kind] += time.perf_counter() - start
            answers.append((run.returncode, settled(run.stdout)))
        if any(answer != answers[0] for answer in answers):
            print(f"the builds disagree on {path}")

for build in builds:
    parts = ", ".join(f"{kind} {seconds[build, kind]:.2f}" for kind, _, _ in KINDS)
    print(f"{build}: {sum(seconds[build, kind] for kind, _, _ in KINDS):.2f} s ({parts})")
