#!/usr/bin/env python3
"""Eight fences are settled on random walls of 11 by 11, well within the default limit."""
import random, sys

sys.dont_write_bytecode = True
from checks import check, skip_unless_optimized
from levels import edge_of, open_field

skip_unless_optimized()


def random_wall(rng):
    level = open_field("rhombus" if rng.random() < 0.5 else "square", 11)
    edge = edge_of(level)
    inland = [cell for cell in level if cell not in edge]
    for cell in rng.sample(edge, len(edge) - rng.randint(7, 12)) + rng.sample(inland, rng.randint(0, 10)):
        level[cell] = "#"
    return {**level, rng.choice(inland): "G"}


# A few changes can make a draft several times harder, so these get a tenth of the limit.
rng = random.Random(1)
for _ in range(200):
    check(random_wall(rng), "--fences 8 --max-positions 500000")
