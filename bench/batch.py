"""Times builds of the solver on an author's batch of draft levels, with one run for each.

    python3 bench/batch.py OLD tmp/main

The levels are written to tmp/levels. Given several builds, it also checks that they give the same
verdicts, winning fences and sample games. The goat's answers may differ, as it often has a choice.
"""
import collections, os, random, subprocess, sys, time

sys.dont_write_bytecode = True
sys.path.insert(0, os.path.join(os.path.dirname(__file__), "..", "test"))
from levels import draw, edge_of, middle_of, open_field


def distance(a, b):
    rows, across = abs(a[0] - b[0]), abs(a[1] - b[1])
    return max(rows, (rows + across) // 2)


def draft(field, goat, fence_count):
    fences = random.sample([cell for cell in field if cell != goat], fence_count)
    return {**field, **dict.fromkeys(fences, "#"), goat: "G"}


def centered(shape, side, fewest_fences, most_fences):
    field = open_field(shape, side)
    return draft(field, middle_of(field), random.randint(fewest_fences, most_fences))


def near_an_edge():
    field = open_field("square", random.randint(15, 21))
    edge, steps = edge_of(field), random.randint(3, 6)
    goat = random.choice([c for c in field if min(distance(c, e) for e in edge) == steps])
    return draft(field, goat, random.randint(0, 20))


KINDS = [
    ("11x11", 1000, lambda: centered("square", 11, 4, 15)),
    ("hexagon", 200, lambda: centered("hexagon", 13, 2, 12)),
    ("13x13", 50, lambda: centered("square", 13, 0, 8)),
    ("15-21", 50, near_an_edge),
]


def settled(output):
    lines = output.splitlines()
    return lines[:1] if output.startswith(b"unwinnable") else lines[:-1]


random.seed(int(os.environ.get("SEED", 1)))
os.makedirs("tmp/levels", exist_ok=True)
builds, seconds = sys.argv[1:], collections.Counter()
for kind, count, make in KINDS:
    for number in range(count):
        path, answers = f"tmp/levels/{kind}-{number}.txt", []
        with open(path, "w") as level:
            level.write(draw(make()))
        for build in builds:
            start = time.perf_counter()
            run = subprocess.run([build, path], stdout=subprocess.PIPE)
            seconds[build, kind] += time.perf_counter() - start
            answers.append((run.returncode, settled(run.stdout)))
        if any(answer != answers[0] for answer in answers):
            print(f"the builds disagree on {path}")

for build in builds:
    parts = ", ".join(f"{kind} {seconds[build, kind]:.2f}" for kind, _, _ in KINDS)
    print(f"{build}: {sum(seconds[build, kind] for kind, _, _ in KINDS):.2f} s ({parts})")
