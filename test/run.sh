#!/bin/sh
# Tests the output and exit codes of the built program, $PROGRAM. It runs in an empty folder.
set -eu

# Runs the program, and checks its exit code and that it printed some text.
check() {
  expected_code=$1 expected_text=$2
  shift 2
  code=0
  "$PROGRAM" "$@" > out 2>&1 || code=$?
  if [ "$code" != "$expected_code" ] || ! grep -qF -- "$expected_text" out; then
    echo "$*: expected exit code $expected_code and '$expected_text', but got $code:"
    head -n 40 out
    exit 1
  fi
}

check 0 usage --help
check 0 "With --unique, it's 0 if just one fence wins, and 4 if several do." --help
check 2 'no such file or folder' missing

# Draws an open square field with the goat in the middle.
open_field() {
  awk -v side="$1" 'BEGIN {
    middle = int(side / 2)
    for (row = 0; row < side; row++) {
      printf "%s", row % 2 ? " " : ""
      for (column = 0; column < side; column++)
        printf "%s", row == middle && column == middle ? "G " : ". "
      print ""
    }
  }'
}

open_field 11 > classic
check 1 'unwinnable: the goat has an answer to every fence' classic --max-positions 10000
check 3 'undecided: ' classic --max-positions 100

# This is the hardest of the open squares. Its sample game has to end in a pen when it's replayed.
open_field 13 > hardest
check 0 'Winning fences (*): e1 f1 g1 h1 d2 d12 e13 f13 g13 h13' hardest
moves=$(sed -n '/^A sample game/{n;p;}' out)
check 0 'winnable: the goat is penned' hardest --play "$moves"
check 4 'not unique: 10 fences win' hardest --unique

open_field 1000 > huge
check 0 'starting with 999,999 of the 999,999 fences' huge
check 0 'Fences left: 999999 of 999999' huge --fences 999999
check 3 'The goat can run out of the 31 by 31 cells' huge --fences 3
check 3 'undecided: par is at least 1' huge --par
check 4 'not unique: 999,999 fences win' huge --unique
check 3 'undecided: par is at least 1' huge --unique --par

# Eight fences are too few on all of these, and an escape makes any number too few.
open_field 31 > widest
check 1 'Fences left: 8 of 8' classic --fences 8
check 1 'Fences left: 8 of 8' widest --fences 8
check 1 'Fences left: 50 of 50' classic --fences 50 --max-positions 10000
check 3 'undecided: par is at least' hardest --par --max-positions 300000
