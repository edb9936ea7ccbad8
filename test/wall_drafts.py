#!/usr/bin/env python3
"""Eight fences are settled on random walls of 11 by 11, well within the default limit."""
import random, sys

sys.dont_write_bytecode = True
from levels import check, edge_of, open_field, parse, skip_unless_optimized

skip_unless_optimized()


def random_wall(rng):
    level = open_field(11, is_rhombus=rng.random() < 0.5)
    edge = edge_of(level)
    inland = [cell for cell in level if cell not in edge]
    for cell in rng.sample(edge, len(edge) - rng.randint(7, 12)) + rng.sample(inland, rng.randint(0, 10)):
        level[cell] = "#"
    return {**level, rng.choice(inland): "G"}


# A few changes can make a draft several times harder, so these get a tenth of the limit.
rng = random.Random(1)
for _ in range(200):
    check(random_wall(rng), "--fences 8 --max-positions 500000")

# What's quickest inside a wall mustn't slow down a draft with many exits, at more fences.
MANY_EXITS = """
# . # # . # . . # # #
 . . . . . # . . . . #
# . . . . . . . . . .
 . . . . . . . # . . #
. . . . . . . . . . .
 . . . . . G . . . . .
# . # . . . . . . . .
 . # . . . . . . . . #
# . . . . . # . . . .
 . . . . . . . # . . .
. . # . # # # # # # #
"""
check(parse(MANY_EXITS), "--fences 10 --max-positions 1000000")
