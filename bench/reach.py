"""Measures how far --fences and --par reach, on random drafts of one shape.

    python3 bench/reach.py tmp/main square-11 500 --fences 8

The shape is square-N, hexagon-N or rhombus-N, for N cells across. Anything after the number of
drafts is passed to the program. Runs are grouped by their verdict, or by their par.
"""
import collections, concurrent.futures, random, subprocess, sys, time


def cells_of(shape, side):
    if shape == "square":
        return [(row, 2 * i + row % 2) for row in range(side) for i in range(side)]
    if shape == "rhombus":
        return [(row, 2 * i + row) for row in range(side) for i in range(side)]
    shifts = [abs(row - side // 2) for row in range(side)]
    return [(row, shift + 2 * i) for row, shift in enumerate(shifts) for i in range(side - shift)]


# Every third draft has a mostly fenced edge, which leaves the goat the most room to stall.
def draft(cells, seed):
    rng, drawn, rows = random.Random(seed), set(cells), {}
    goat, density = cells[len(cells) // 2], rng.uniform(0, 0.4)
    edge_density = rng.uniform(0.5, 0.9) if seed % 3 == 0 else density
    for row, x in cells:
        is_inland = all((row + a, x + b) in drawn for a in (-1, 1) for b in (-1, 1))
        is_fenced = rng.random() < (density if is_inland else edge_density)
        symbol = "G" if (row, x) == goat else "#" if is_fenced else "."
        rows[row] = rows.get(row, "").ljust(x) + symbol
    return "\n".join(rows.values()) + "\n"


def run(level):
    start = time.perf_counter()
    text = subprocess.run([program, *options], input=level, capture_output=True, text=True).stdout
    headline = text.splitlines()[0]
    group = headline if "par is" in headline else headline.split(":")[0]
    if "reached its limit" in text and not text.startswith("undecided"):
        group += ", unfinished"
    return group, time.perf_counter() - start


program, name, count, *options = sys.argv[1:]
shape, side = name.split("-")
levels = [draft(cells_of(shape, int(side)), seed) for seed in range(int(count))]
times = collections.defaultdict(list)
with concurrent.futures.ThreadPoolExecutor(4) as pool:
    for group, seconds in pool.map(run, levels):
        times[group].append(seconds)

for group in sorted(times, key=lambda group: (len(group), group)):
    runs = times[group]
    print(f"{group}: {len(runs)} runs, {sum(runs) / len(runs):.3f} s on average, {max(runs):.2f} s at most")
