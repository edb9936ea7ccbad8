# Reviews

## 2027-01-09, at ee5d70c
There's one bug, which leaves a report unfinished. I saw no wrong verdict and no panic.

### Bug: a field of 13 across isn't settled at the default limit
Run this rhombus with no options. It has three fences, and three cells are left out of its edge.

    . . . . .     . . # . . .
     . . . . . . . . . . . . .
      . . . . . . . . . . . . .
       . . . . . . # . . . . .
        . . . . . . . . . . . . .
         . . . . . . . . . . . . .
          . . . . . . G . . . . . .
           . . . . . . . . . . . . .
            . . . . . . . . . . . . .
             . . . . . . . . . . . . .
              . . . . . . . . . . . . .
               . . . . . . . . . . . . .
                . . . . . . . . . . . . .

- **The right answer** is `starting with 20 of the 163 fences`, with no `?` and with a sample game.
  NOTES.md says that a field may have any shape, that one of up to 13 across has to be quick, and
  that it's larger ones that may be undecided at the default limit. The program gives that answer
  with `--max-positions 10000000`, after 6,253,660 positions, and at the default limit if the
  drawing is turned upside down.
- **The program** stops at 5,000,000 positions, after 7 s. It says `at least 20`, leaves 24 fences
  as `?` and has no sample game. `--unique` says `not unique: at least 20 fences win`.

It's rare. I found it by changing a hard draft a few cells at a time. Of 25,000 random rhombuses with
one or two such notches, none reached the limit, and the hardest took 2.1 million positions.

### For the owner to decide
1. **Is 40 s still "in seconds"?** NOTES.md promises that for a par of up to 8 on 11 by 11, and the
   hardest draft in README.md took 4 s. This one has a par of 8, and I found it in the same way.
   `--fences 8` takes 36 s and 4,831,170 of its 5 million positions, and `--par --unique` takes
   43 s. Both finish, and I found no such level that didn't.

       . # # # # # # # # . #
        . . . . . . . . . . #
       # . . . . . . G . . #
        . . # . . . . . # . #
       # . . . . . . . # . #
        . . . . . . . . . # .
       . . . . . . . . . # .
        . . . . . # . . # . #
       . # . . . . # . . # .
        . . # . . . . . . . .
       # . # # # # # # # # .

2. **A level that's cut short is judged with no warning,** since a field may have any shape. Without
   its last two rows, levels/paddock.txt goes from winnable to unwinnable. The report's map shows
   what was read, but `--unique` has no map, so a batch would just drop that draft.
3. **Easy questions on a field over 31 across stay undecided at any limit.** The notes accept this,
   and the program says so. On an open 33 by 33 field, that takes in `--fences 1` with the goat in
   the middle, and a run with no options if the goat is at q3, two steps from the edge.

### What I tried
- 5,630 small levels against a brute force of my own, with `--play`, `--fences`, `--par`, `--zones`
  and `--unique`. Verdicts, exit codes, marks, counts, legends, zones and best play all agreed.
- 15,000 levels of up to 45 across, with gaps, walls and low limits. `--unique` agreed with the
  report's marks, each sample game ended in a pen, and no run reported more positions than its limit.
- 22,000 levels that are unwinnable anyway, with `--fences 8`, and 31,000 strips of up to 13 by 31.
  All were quick. So were fields of 3 by 100,000 and 1,000 by 1,000, unless they reached the limit.
- A byte-order mark, CR LF, lone CRs, an empty file, a folder, a link, pipes, a level given twice, a
  report piped back in, a full disk, and odd moves, numbers and pairs of options.
- Four slips, planted together in a copy, all passed `stet prove`: a zone's section drawn without
  its zone, "the goat is penned" said of one that only can be, "undecided" with no search made, and
  a legal move refused. The program has none of them. README.md now calls those parts only tested.

## 2027-01-09, a second look, at f37e628
There's one more bug, which also leaves a report unfinished. I saw no wrong verdict and no panic.
No code has changed since the review above, so its bug and its questions are still open.

### Bug: a par of 8 on 11 by 11 isn't settled at the default limit
Run this rhombus with `--fences 8`, or with `--par`. It's a wall with eight openings, and has four
fences inside.

    # # # . # # # # # . .
     # . . . . . . . . . #
      # . . . . . . # . . #
       # . . . . . . . # . #
        # . . . . . . . . . .
         # . . G . . . . . . #
          # . . . . . # . . . .
           # . . # . . . . . . #
            # . . . . . . . . . #
             # . . . . . . . . . .
              # # . # # # # . # # #

- **The right answer** is `starting with 14 of the 84 fences`, with no `?` and with a sample game,
  in seconds. NOTES.md promises that at the default limit, for an allowance or a par of up to 8 on a
  field of up to 11 by 11. With `--max-positions 40000000`, the program lists d1 j1 k1 i2 j2 m5 g6
  h6 h7 n7 n10 o10 h11 m11, after 5,443,404 positions.
- **The program** stops at 5,000,000 positions, after 50 to 65 s. It lists 8 of the 14, leaves 12
  fences as `?` and has no sample game. `--par --unique` says `not unique: at least 8 fences win at
  par 8`.

This goes past question 1 above, whose level did finish. Walls with a few openings are a hard kind,
and an author could well draw one. Of 1,903 random ones on 11 by 11, none reached the limit with
`--fences 8`, but 56 took more than the 384,000 positions of README.md's hardest draft, and one took
3 million and 40 s. Small changes to the hardest gave this level, and three more like it.

### For the owner to decide
1. **A generous allowance can make an easy level undecided.** With no options, every fence wins
   this one. That takes 17 positions, the sample game has 16 fences, and `--fences 90` is as quick.
   But `--fences 89` says `undecided` after 44 s, with every fence a `?`, and 12, 20 and 60 are
   undecided too. The notes promise nothing between 8 and every open cell.

       # # . # # # . # # # .
        # . . . . . . . . . #
       . . . . . . . . . . #
        # . . . . . . . . . #
       # . . . . . . . . . .
        # . . . . G . . . . #
       . . . . . . . . . . #
        # . . . . . . . . . #
       # . . . . . . . . . .
        # . . . . . . . . . #
       # . # # # . # # # . #

2. **A first row that has lost its indent can change the verdict, with no warning.** That happens
   when text is pasted or trimmed. README.md asks for a shift of one character between rows, but any
   odd shift is read as another shape. This level is `not unique: 17 fences win`, and without the
   first row's four spaces it's `unwinnable: no fence wins`. Trimming changed the exit code of
   `--unique` for 9 of 400 such hexagons.

           . # # . .
          . . . . . .
         . . . . . . .
        . # . . . # . #
       . . . . G # # . .
        . . . # . # . .
         . . . # # . #
          . . . . # .
           . . . # .

3. **On a field over 31 across, following the sample game can turn winnable into undecided.** The
   cells that are searched move with the goat. It happened on 8 of the 8,000 levels below, and each
   report said that the goat can run out of those cells.

### What I tried
- 8,000 levels of 7 to 40 rows, as mazes, corridors, rings and walls with openings, at a limit of
  40,000 positions, with no options, `--fences` and `--par`. In about 200,000 runs, I checked these:
  - Each sample game starts on a `*`, ends in a pen and matches its last map. Except with `--par`,
    its goat takes a shortest route.
  - Given to `--play` in part, it's never unwinnable, and never gets another par or best play.
  - A zone, drawn as a level of its own with all else fenced, is never winnable.
  - Verdicts and marks never conflict when a level is turned over, or set in a larger drawing.
- Changing drafts a few cells at a time to slow down two other questions. A level that's unwinnable
  anyway took at most 232,007 positions with `--fences 8`, on 11 to 21 across. One with a par of up
  to 6 took at most 26,641 with no options, on 21 and 25 across.
- Four reports under valgrind, which has no AVX-512. They were the same to the byte.
- 1,998 moves of `--play` on 1,000 by 1,000, large allowances there, and columns of three letters.
- UTF-16, Latin-1 in a comment, no-break spaces, a slow pipe, closed input, a file named `--par`,
  and control characters in a move.
