#!/usr/bin/env python3
"""A field of 13 across is settled in seconds, even where the goat only just gets away."""
import random, sys

sys.dont_write_bytecode = True
from checks import check, check_four_ways, skip_unless_optimized
from levels import edge_of, four_ways, middle_of, open_field, parse, tweaked

skip_unless_optimized()

NOTCHED = """
. . . . .     . . # . . .
 . . . . . . . . . . . . .
  . . . . . . . . . . . . .
   . . . . . . # . . . . .
    . . . . . . . . . . . . .
     . . . . . . . . . . . . .
      . . . . . . G . . . . . .
       . . . . . . . . . . . . .
        . . . . . . . . . . . . .
         . . . . . . . . . . . . .
          . . . . . . . . . . . . .
           . . . . . . . . . . . . .
            . . . . . . . . . . . . .
"""

notched = parse(NOTCHED)
check(notched, "--unique", "not unique: 20 fences win\n")
check_four_ways(notched, "", "starting with 20 of the 163 fences", "A sample game")


def random_notches(rng):
    level = open_field("rhombus" if rng.random() < 0.75 else "square", 13)
    goat = middle_of(level)
    for cell in rng.sample(sorted(level), rng.randint(0, 4)):
        level[cell] = "#"
    for _ in range(rng.randint(1, 4)):
        del level[rng.choice(edge_of(level))]
    return {**level, goat: "G"}


# Which way up a level is drawn can double its search, so these have to leave room below the limit.
rng = random.Random(1)
for level in [random_notches(rng) for _ in range(100)] + [tweaked(notched, rng) for _ in range(12)]:
    check(rng.choice(four_ways(level)), "--max-positions 1000000")
