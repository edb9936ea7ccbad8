#!/usr/bin/env python3
"""The hardest walls of 11 by 11 that are known are settled in seconds, though the goat can stall."""
import random, sys

sys.dont_write_bytecode = True
from checks import check, check_four_ways, skip_unless_optimized
from levels import load, parse, tweaked

skip_unless_optimized()

EIGHT_OPENINGS = """
# # # . # # # # # . .
 # . . . . . . . . . #
  # . . . . . . # . . #
   # . . . . . . . # . #
    # . . . . . . . . . .
     # . . G . . . . . . #
      # . . . . . # . . . .
       # . . # . . . . . . #
        # . . . . . . . . . #
         # . . . . . . . . . .
          # # . # # # # . # # #
"""

LONG_WALL = """
. # # # # # # # # . #
 . . . . . . . . . . #
# . . . . . . G . . #
 . . # . . . . . # . #
# . . . . . . . # . #
 . . . . . . . . . # .
. . . . . . . . . # .
 . . . . . # . . # . #
. # . . . . # . . # .
 . . # . . . . . . . .
# . # # # # # # # # .
"""

for fences in (11, 20, 89):
    check_four_ways(load("wall.txt"), f"--fences {fences}", "starting with 90 of the 90 fences", "A sample game")

eight_openings, long_wall = parse(EIGHT_OPENINGS), parse(LONG_WALL)
check(eight_openings, "--fences 8", "(*): d1 j1 k1 i2 j2 m5 g6 h6 h7 n7 n10 o10 h11 m11\n")
check(eight_openings, "--unique --fences 8", "not unique: 14 fences win\n")
check(eight_openings, "--unique --fences 7", "unwinnable: no fence wins\n")
check(eight_openings, "--unique --par", "not unique: 14 fences win at par 8\n")
check(long_wall, "--unique --par", "not unique: 15 fences win at par 8\n")
check_four_ways(eight_openings, "--fences 8", "starting with 14 of the 84 fences", "A sample game")
check_four_ways(eight_openings, "--par", "winnable: par is 8\n", "A sample game")
check_four_ways(long_wall, "--par", "winnable: par is 8\n", "A sample game")

# The drafts around these have to leave room below the limit, too.
rng = random.Random(1)
for level in [eight_openings, long_wall] * 4:
    check(tweaked(level, rng), "--fences 8 --max-positions 1000000")

# What's quickest inside a wall mustn't slow down a draft with many exits, at more fences.
MANY_EXITS = """
# . # # . # . . # # #
 . . . . . # . . . . #
# . . . . . . . . . .
 . . . . . . . # . . #
. . . . . . . . . . .
 . . . . . G . . . . .
# . # . . . . . . . .
 . # . . . . . . . . #
# . . . . . # . . . .
 . . . . . . . # . . .
. . # . # # # # # # #
"""
check(parse(MANY_EXITS), "--fences 10 --max-positions 1000000")
