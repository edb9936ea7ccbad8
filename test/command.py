#!/usr/bin/env python3
"""Tests the output and exit codes of the built program, $PROGRAM, up to the largest fields."""
import os, subprocess, sys

sys.dont_write_bytecode = True
from levels import draw, open_field


def check(code, text, *args):
    """The program has to exit with the code and print the text. Returns all that it printed."""
    run = subprocess.run([os.environ["PROGRAM"], *args], capture_output=True, text=True)
    output = run.stdout + run.stderr
    if run.returncode != code or text not in output:
        start = "\n".join(output.splitlines()[:40])
        sys.exit(f"{' '.join(args)}: expected exit code {code} and {text!r}, but got {run.returncode}:\n{start}")
    return output


def open_square(side):
    """Saves one with the goat in the middle, and returns the file's name. The script's folder is empty."""
    row, name = side // 2, f"open-{side}.txt"
    with open(name, "w") as file:
        file.write(draw({**open_field("square", side), (row, 2 * row + row % 2): "G"}))
    return name


check(0, "usage", "--help")
check(0, "With --unique, it's 0 if just one fence wins, and 4 if several do.", "--help")
check(2, "no such file or folder", "missing")

classic = open_square(11)
check(1, "unwinnable: the goat has an answer to every fence", classic, "--max-positions", "10000")
check(3, "undecided: ", classic, "--max-positions", "100")

# This is the hardest of the open squares. Its sample game has to end in a pen when it's replayed.
hardest = open_square(13)
report = check(0, "Winning fences (*): e1 f1 g1 h1 d2 d12 e13 f13 g13 h13", hardest)
moves = report.split("\nA sample game")[1].splitlines()[1]
check(0, "winnable: the goat is penned", hardest, "--play", moves)
check(4, "not unique: 10 fences win", hardest, "--unique")

huge = open_square(1000)
check(0, "starting with 999,999 of the 999,999 fences", huge)
check(0, "Fences left: 999999 of 999999", huge, "--fences", "999999")
check(3, "The goat can run out of the 31 by 31 cells", huge, "--fences", "3")
check(3, "undecided: par is at least 1", huge, "--par")
check(4, "not unique: 999,999 fences win", huge, "--unique")
check(3, "undecided: par is at least 1", huge, "--unique", "--par")

# Eight fences are too few on all of these, and an escape makes any number too few.
check(1, "Fences left: 8 of 8", classic, "--fences", "8")
check(1, "Fences left: 8 of 8", open_square(31), "--fences", "8")
check(1, "Fences left: 50 of 50", classic, "--fences", "50", "--max-positions", "10000")
check(3, "undecided: par is at least", hardest, "--par", "--max-positions", "300000")
