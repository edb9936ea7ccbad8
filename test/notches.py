#!/usr/bin/env python3
"""A field of 13 across is settled in seconds, even where the goat only just gets away."""
import sys

sys.dont_write_bytecode = True
from levels import check, check_four_ways, parse

NOTCHED = """
. . . . .     . . # . . .
 . . . . . . . . . . . . .
  . . . . . . . . . . . . .
   . . . . . . # . . . . .
    . . . . . . . . . . . . .
     . . . . . . . . . . . . .
      . . . . . . G . . . . . .
       . . . . . . . . . . . . .
        . . . . . . . . . . . . .
         . . . . . . . . . . . . .
          . . . . . . . . . . . . .
           . . . . . . . . . . . . .
            . . . . . . . . . . . . .
"""

notched = parse(NOTCHED)
check(notched, "--unique", "not unique: 20 fences win\n")
check_four_ways(notched, "", "starting with 20 of the 163 fences", "A sample game")
