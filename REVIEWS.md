# Reviews

## 2027-01-09, at ee5d70c
There's one bug, which leaves a report unfinished. I saw no wrong verdict and no panic.

### Bug: a field of 13 across isn't settled at the default limit
Run this rhombus with no options. It has three fences, and three cells are left out of its edge.

    . . . . .     . . # . . .
     . . . . . . . . . . . . .
      . . . . . . . . . . . . .
       . . . . . . # . . . . .
        . . . . . . . . . . . . .
         . . . . . . . . . . . . .
          . . . . . . G . . . . . .
           . . . . . . . . . . . . .
            . . . . . . . . . . . . .
             . . . . . . . . . . . . .
              . . . . . . . . . . . . .
               . . . . . . . . . . . . .
                . . . . . . . . . . . . .

- **The right answer** is `starting with 20 of the 163 fences`, with no `?` and with a sample game.
  NOTES.md says that a field may have any shape, that one of up to 13 across has to be quick, and
  that it's larger ones that may be undecided at the default limit. The program gives that answer
  with `--max-positions 10000000`, after 6,253,660 positions, and at the default limit if the
  drawing is turned upside down.
- **The program** stops at 5,000,000 positions, after 7 s. It says `at least 20`, leaves 24 fences
  as `?` and has no sample game. `--unique` says `not unique: at least 20 fences win`.

It's rare. I found it by changing a hard draft a few cells at a time. Of 25,000 random rhombuses with
one or two such notches, none reached the limit, and the hardest took 2.1 million positions.

### For the owner to decide
1. **Is 40 s still "in seconds"?** NOTES.md promises that for a par of up to 8 on 11 by 11, and the
   hardest draft in README.md took 4 s. This one has a par of 8, and I found it in the same way.
   `--fences 8` takes 36 s and 4,831,170 of its 5 million positions, and `--par --unique` takes
   43 s. Both finish, and I found no such level that didn't.

       . # # # # # # # # . #
        . . . . . . . . . . #
       # . . . . . . G . . #
        . . # . . . . . # . #
       # . . . . . . . # . #
        . . . . . . . . . # .
       . . . . . . . . . # .
        . . . . . # . . # . #
       . # . . . . # . . # .
        . . # . . . . . . . .
       # . # # # # # # # # .

2. **A level that's cut short is judged with no warning,** since a field may have any shape. Without
   its last two rows, levels/paddock.txt goes from winnable to unwinnable. The report's map shows
   what was read, but `--unique` has no map, so a batch would just drop that draft.
3. **Easy questions on a field over 31 across stay undecided at any limit.** The notes accept this,
   and the program says so. On an open 33 by 33 field, that takes in `--fences 1` with the goat in
   the middle, and a run with no options if the goat is at q3, two steps from the edge.

### What I tried
- 5,630 small levels against a brute force of my own, with `--play`, `--fences`, `--par`, `--zones`
  and `--unique`. Verdicts, exit codes, marks, counts, legends, zones and best play all agreed.
- 15,000 levels of up to 45 across, with gaps, walls and low limits. `--unique` agreed with the
  report's marks, each sample game ended in a pen, and no run reported more positions than its limit.
- 22,000 levels that are unwinnable anyway, with `--fences 8`, and 31,000 strips of up to 13 by 31.
  All were quick. So were fields of 3 by 100,000 and 1,000 by 1,000, unless they reached the limit.
- A byte-order mark, CR LF, lone CRs, an empty file, a folder, a link, pipes, a level given twice, a
  report piped back in, a full disk, and odd moves, numbers and pairs of options.
- Four slips, planted together in a copy, all passed `stet prove`: a zone's section drawn without
  its zone, "the goat is penned" said of one that only can be, "undecided" with no search made, and
  a legal move refused. The program has none of them. README.md now calls those parts only tested.
