# Pen the Runaway Goat

This command tells a puzzle author whether a level can be won. Each turn, the player fences one cell
of a field of hexagons, and then the goat steps to an open neighbor. The goat escapes if it reaches
the edge, and it's penned once no open path leads there. The command prints the fences that win, or
the goat's answer to every fence.

## Checking a level
Draw the field with `.` for an open cell, `#` for a fence and `G` for the goat. Put a space between
cells, and shift each row one character from the row above. `//` begins a comment. This is
levels/paddock.txt:

    // A small level, with just one way to start.
       . . . .
      . . # . .
     # # . . . .
    . . . G . . .
     . # . . . .
      . . # # #
       . . . .

Build the command with `stet build`, and give it the file. With no file, it reads standard input.

    $ tmp/main levels/paddock.txt
    winnable: the goat can be penned, starting with 1 of the 29 fences

       a b c d e f g
    1     . . . .
    2    . . # . .
    3   # # . . * .
    4  . . . G . . .
    5   . # . . . .
    6    . . # # #
    7     . . . .

    Winning fences (*): e3

    A sample game, with each fence and the goat's step after it:
      e3,c3 c2,d3 e2,e4 f4,e5 f5,d5 c5,d4 b4

       a b c d e f g
    1     . . . .
    2    . # # # .
    3   # # . . # .
    4  . # . G . # .
    5   . # # . . #
    6    . . # # #
    7     . . . .

    Searched 22 positions, and had to try 4 of the 29 fences.

A cell is named by its column and row. In a shifted row, the column's letter is just to its left. On
the map of winning fences, a `*` wins, a `.` loses and a `?` is undecided. The exit code is 0 for
winnable, 1 for unwinnable, 2 for bad input and 3 for undecided.

A field may have any shape. Any cell with fewer than six neighbors is on the edge, even one beside a
gap in the middle. The goat may step in any direction, so an unwinnable level might still be won
against a goat that always takes a shortest route.

**A drawing is read just as it's drawn.** If its first row has lost its indent, as pasted text often
does, or the file is cut short, it's read as another field. There's no warning, and the verdict may
change. So look at the report's map, and check a doubtful draft without `--unique`, which has none.

## Asking more
- `--play e3,c5` first makes these moves, a fence and a step in turn. It can be repeated to add
  more. If the last move is a fence, the verdict is for the goat to move. An illegal move is
  refused.
- `--zones` draws the zone of each of the goat's answers. That's a set of cells which is enough for
  it to escape, even if every other cell is fenced.
- `--fences N` gives the player only N fences, counting those of `--play` and not the drawn ones.
  The goat then wins just by holding out until they're gone. It may step back to do so, so its own
  cell has to stay open along with a zone.
- `--par` finds the smallest N that's winnable, and shows the best play of both sides. A level that
  can't be won gets the usual report. It can't be combined with `--fences`.
- `--max-positions N` stops the run after it has searched N positions. The default is 5 million,
  which can take up to a minute, so lower it for a batch of drafts.
- `--unique` prints one line in place of the report, as in this table.

| Fences marked `*` | Fences marked `?` | What `--unique` prints | Exit code |
|-|-|-|-:|
| one | none | `unique: only e3 wins` | 0 |
| several | none | `not unique: 4 fences win` | 4 |
| none | none | `unwinnable: no fence wins` | 1 |
| one | some | `undecided: e3 wins, but 2 other fences might too` | 3 |
| several | some | `not unique: at least 4 fences win` | 4 |
| none | some | `undecided: the search didn't finish`, or `undecided: par is at least 5` | 3 |

The marks are those of the report with the same options. So with `--par`, it counts the fences that
keep to par, as in `unique: only e3 wins at par 7`. It's refused with `--zones`, if `--play` ends on
a fence, or if the game is over.

## When a level is undecided
**Small levels are settled within 10 s.** That covers a field of up to 13 across with no limit on
the fences, and up to 8 fences on 11 by 11. Most take well under a second. No level is known to miss
this, and none of 7,000 random hard ones did. But the hardest that was found took 6 s, so a slower
processor could. A larger field may reach the limit, above all an open one with a few gaps in it.

**Only the 31 by 31 cells around the goat are searched.** On a larger drawing, whatever depends on
the cells beyond is undecided at any limit. A goat only holds out against `--fences` if it keeps a
path to the real edge, so in the middle of a large field only the wins are found.

**A large `--fences` is usually undecided on an open draft,** or leaves some fences as `?`. To learn
whether a level can be won, run it with no `--fences`. To learn whether it can be won quickly, run
`--fences 8`, since a fence that wins with 8 wins with more. A large allowance is still quick if the
level is unwinnable anyway, or if it covers every open cell. On up to 121 open cells, it's also
quick for the fences that win by closing the edge, as with `tmp/main levels/wall.txt --fences 20`.

This is how far the default limit reaches on random drafts with the goat in the middle:

| Field | Question | Left unfinished | Average | Slowest |
|-|-|-:|-:|-:|
| 11 by 11 | `--fences 8` | none of 1,000 | 40 ms | 1.5 s |
| 11 by 11 | `--fences 10` | 1 of 100 | 1 s | 20 s |
| 11 by 11 | `--fences 20` | 7 of 40 | 7 s | 35 s |
| 11 by 11 | `--par` | 23 of 100, all with a par of 10 or more | 7 s | 30 s |
| 21 by 21 | `--fences 8` | none of 100 | 1 s | 9 s |

## What's proved, and what's only tested
src/rules.stet says what it means to win, by trying every fence and every step, so it's the file to
check against the spec. With `--fences`, to win is to do so with the fences left, and to escape is
to hold out.

**These are proved,** for every field and any options:
- A level that's called winnable can be won whatever the goat does, and one that's called unwinnable
  can't be won. The report's first word and the exit code give that verdict.
- On the map of winning fences, every mark is right, even for a fence that was skipped. On the map
  of the goat's answers, each number stands for a step that escapes from that fence.
- Each answer's zone is enough for the goat, and the fences that it answers lie outside it.
  `--zones` has a section for each answer, unless the report only gives a bound on par. No two
  answers are the same, and a zone's map has an `o` on just its cells.
- Par is exact, and "par is at least" never overstates it. More fences never hurt.
- A fence that `--unique` names wins, and if it's called unique, every other fence loses. "Not
  unique" means that at least two win, and "unwinnable" that none does. The exit code is the one for
  the line.
- The goat counts as penned exactly when no open path leads from it to the edge, and as escaped
  exactly when it's on the edge.
- An illegal move is never accepted, and the report is on the game after every move of `--play`.
- The count of positions never passes `--max-positions`. On a drawing of up to 31 rows and 62
  characters across, nothing is left undecided before it gets there.

The proofs start from the field as it was read, and they're about runs that finish. They don't show
that a search ends, or that it never panics.

**These are checked on every run,** which panics if one fails:
- A sample game is replayed by the rules before it's printed. It has to pen the goat with the fences
  left, and with `--par` it has to use them all.
- The searches check a few things that their proofs rely on, such as that no fence is taken away.

**These are only tested:**
- The drawing, the options and the moves are read correctly, and good input isn't refused.
- The report prints the right maps, in the right order, with the right words and counts around them.
  The counts in the line of `--unique` agree with the report's marks.
- Every position that's searched is counted, and the report only says that it reached its limit when
  it did.
- The goat of a sample game takes a shortest route, and with `--par` both sides play their best.
- `--par` gives the usual report on an unwinnable level, and its bound is the highest that was
  shown.
- A larger drawing is settled wherever the 31 by 31 cells are enough, and every win by closing the
  edge is found.
- The search is as fast as this page says.

The tests also compare the answers with a model that tries every move (src/model.tests), and with a
plainer, slower search (src/plain.tests).

## How it works
Each escape that the search finds comes with its zone. A fence outside that zone fails in the same
way, so only the fences that are inside every zone so far have to be tried. Each win likewise comes
with a pen, which is a set of fences that's enough for it. Zones and pens are remembered, and settle
any later position that they fit. They're kept as bitboards, with a bit for each cell.

To read the code in src/, start with main.stet and go down this list:
- solution.stet picks the search for a request, and report.stet and unique.stet word what it finds.
- allowance.stet and par.stet handle limited fences, and analysis.stet goes through the first
  fences.
- solver.stet and view.stet answer one fence. They search a small window around the goat, and widen
  it only if they have to.
- search.stet searches the game with no limit on the fences, and holdout.stet the game with one.
  edge_search.stet looks for a win that only closes the edge.
- playout.stet plays the sample game, and proofs/ has the longer proofs.

`stet prove --thorough` checks the proofs, and `stet test --thorough --scripts` runs all the tests.
The scripts in test/ need Python 3, and those that time the program are skipped without
`--thorough`. bench/batch.py times a batch of drafts, and bench/reach.py measures a row of the table
above. NOTES.md has the finer rules.
