"""Measures how far --fences and --par reach, on random drafts of one shape.

    python3 bench/reach.py tmp/main square-11 500 --fences 8

The shape is square-N, hexagon-N or rhombus-N, for N cells across. Anything after the number of
drafts is passed to the program. Runs are grouped by their verdict, or by their par.
"""
import collections, concurrent.futures, os, random, subprocess, sys, time

sys.dont_write_bytecode = True
sys.path.insert(0, os.path.join(os.path.dirname(__file__), "..", "test"))
from levels import draw, middle_of, open_field


# Every third draft has a mostly fenced edge, which leaves the goat the most room to stall. Unlike
# `edge_of`, this only looks above and below a cell, and README.md's table is for those drafts.
def draft(field, seed):
    rng, level = random.Random(seed), {}
    density = rng.uniform(0, 0.4)
    edge_density = rng.uniform(0.5, 0.9) if seed % 3 == 0 else density
    for row, x in field:
        is_inland = all((row + a, x + b) in field for a in (-1, 1) for b in (-1, 1))
        level[row, x] = "#" if rng.random() < (density if is_inland else edge_density) else "."
    return {**level, middle_of(field): "G"}


def run(level):
    start = time.perf_counter()
    text = subprocess.run([program, *options], input=level, capture_output=True, text=True).stdout
    headline = text.splitlines()[0]
    group = headline if "par is" in headline else headline.split(":")[0]
    if "reached its limit" in text and not text.startswith("undecided"):
        group += ", unfinished"
    return group, time.perf_counter() - start


program, name, count, *options = sys.argv[1:]
shape, side = name.split("-")
levels = [draw(draft(open_field(shape, int(side)), seed)) for seed in range(int(count))]
times = collections.defaultdict(list)
with concurrent.futures.ThreadPoolExecutor(4) as pool:
    for group, seconds in pool.map(run, levels):
        times[group].append(seconds)

for group in sorted(times, key=lambda group: (len(group), group)):
    runs = times[group]
    print(f"{group}: {len(runs)} runs, {sum(runs) / len(runs):.3f} s on average, {max(runs):.2f} s at most")
