# Pen the Runaway Goat

Tells a puzzle author whether a level can be won. Each turn, the player fences one cell of a field
of hexagons, and then the goat steps to an open neighbor. The goat escapes if it reaches the edge,
and it's penned once no open path leads there. The command prints the winning fences, or the goat's
answer to every fence.

## Running it
Draw a field of any shape, with `.` for an open cell, `#` for a fence and `G` for the goat. Put a
space between cells, and shift each row one character from the row above. `//` begins a comment.

    $ stet build
    $ tmp/main levels/paddock.txt
    winnable: the goat can be penned, starting with 1 of the 29 fences

       a b c d e f g
    1     . . . .
    2    . . # . .
    3   # # . . * .
    4  . . . G . . .
    5   . # . . . .
    6    . . # # #
    7     . . . .

    Winning fences (*): e3

    A sample game, with each fence and the goat's step after it:
      e3,c3 c2,d3 e2,e4 f4,e5 f5,d5 c5,d4 b4
    ...

A cell is named by its column and row. In a shifted row, the column's letter is just to its left.

**A drawing is read just as it's drawn,** since a field may have any shape. A first row that has
lost its indent, as pasted text often does, or a file that's cut short, is read as another field,
with no warning and maybe another verdict. The report's map shows what was read. `--unique` has no
map, so check a doubtful draft without it.

    tmp/main levels/paddock.txt --play e3,c5          # what wins if the goat steps to c5 instead?
    tmp/main levels/open-11.txt --zones               # the goat's answers, and the cells they need
    tmp/main levels/open-13.txt --max-positions 1000  # gives up early, and says undecided

`--play` can be repeated, so `--play e3 --play c5` is the same as `--play e3,c5`.

With no file, it reads standard input. The exit code is 0 for winnable, 1 for unwinnable, 2 for bad
input and 3 for undecided. With `--unique`, it's 4 if several fences win. A search is undecided if
it reaches `--max-positions` (5 million by default), or if the goat can only get away by reaching
the rim of the 31 by 31 cells around it, on a drawing larger than that.

## Limited fences, and par
    tmp/main levels/paddock.txt --fences 6   # can it be won with six fences?
    tmp/main levels/paddock.txt --par        # winnable: par is 7

`--fences N` gives the player N fences for the whole game. Those of `--play` count, and drawn ones
don't. The goat has to be penned by the time the last is down, so it needn't escape: it can hold out
by stalling. It may step back onto its own cell, so on a zone's map the `G` has to stay open too.

`--par` finds the smallest N that's winnable, and shows the fences that keep to it and the best play
of both sides. If the search ends first, it says `undecided: par is at least 5`, and exits with 3.
A level that can't be won at all gets the usual report. The two options can't be combined.

This is how far they reach at the default limit, on random drafts with the goat in the middle:

| Field | Question | Left unfinished | Average | Slowest |
|-|-|-:|-:|-:|
| 11 by 11 | `--fences 8` | none of 1,000 | 40 ms | 1.5 s |
| 11 by 11 | `--fences 9` | none of 100 | 0.1 s | 3 s |
| 11 by 11 | `--fences 10` | 1 of 100 | 1 s | 20 s |
| 11 by 11 | `--fences 20` | 7 of 40 | 7 s | 35 s |
| 11 by 11 | `--par` | 23 of 100, all with a par of 10 or more | 7 s | 30 s |
| 13 by 13 | `--fences 8` | none of 300 | 0.1 s | 2 s |
| 21 by 21 | `--fences 8` | none of 100 | 1 s | 9 s |

- **On an open draft, a large allowance is usually undecided,** or leaves fences as `?`. Of 24
  winnable drafts of 11 by 11 with 4 to 15 fences drawn, `--fences 60` called 11 undecided and left
  8 more unfinished. To learn whether a level can be won, run it with no `--fences`. To learn
  whether it can be won quickly, run `--fences 8`, since a fence that wins with 8 wins with more.
- A walled level is different. On a field of up to 121 open cells, such as 11 by 11, a fence is
  marked `*` if the player can then win by fencing only the edge, and the allowance covers that
  fence and every open edge cell. So `tmp/main levels/wall.txt --fences 20` is settled at once, as
  were 998 of 1,000 random walls. A fence that needs more fences inland still has to be counted out.
  If that reaches the limit, it's left as `?`, and there's no sample game.
- Finding a par takes about as long as `--fences` at that par.
- A level that's unwinnable anyway is quick with any allowance. So is an allowance that covers every
  open cell, since that's the game with no limit.
- Reaching the default limit takes 15 to 60 s, so lower `--max-positions` for a batch of drafts.
- A goat only counts as holding out if it keeps a path to the edge within the 31 by 31 cells around
  it. In the middle of a larger field, wins are still found, but the rest is undecided.

`python3 bench/reach.py tmp/main square-11 1000 --fences 8` measures a row of the table.

## Is the first fence unique?
    tmp/main levels/paddock.txt --unique         # unique: only e3 wins
    tmp/main levels/paddock.txt --unique --par   # unique: only e3 wins at par 7

`--unique` prints one line in place of the report, going by the report's marks:

| Winning (`*`) | Undecided (`?`) | Line | Exit code |
|-|-|-|-:|
| one | none | `unique: only e3 wins` | 0 |
| several | none | `not unique: 4 fences win` | 4 |
| none | none | `unwinnable: no fence wins` | 1 |
| one | some | `undecided: e3 wins, but 2 other fences might too` | 3 |
| several | some | `not unique: at least 4 fences win` | 4 |
| none | some | `undecided: the search didn't finish`, or `undecided: par is at least 5` | 3 |

After `--play`, it's about the next fence. With `--fences`, it counts the fences that win within the
allowance. With `--par`, it counts those that keep to par, and gives the par.

It's refused, with exit code 2, if `--play` ends on a fence or the game is already over, and it
can't be combined with `--zones`.

## How it works
- **Zones** (src/search.stet). Each escape returns a mask of the cells that it needs. Only a fence
  that's inside every such zone can win, so the others aren't tried. Zones are also remembered, and
  settle any later position in which they're still open.
- **Pens** (src/search.stet). Each win for the player returns a mask of the closed cells that it
  needs. It settles any later position in which they're closed, and one that nearly fits suggests
  the next fence to try (src/guide.stet). Zones and pens are looked up with vectors
  (src/store.stet).
- **Floods** (src/flood.stet, src/mask.stet). Bitboard floods drop the cells from which the goat
  couldn't keep two ways forward. They run for each first fence, and wherever the goat has room to
  wander.
- **Windows** (src/solver.stet). The search looks at 11 by 11 cells, which fit in two words, and
  only widens to 15 or 31 where that doesn't settle a fence, with the window's rim open or shut.
- **Limited fences** (src/holdout.stet) have a search of their own, in which the goat may turn back,
  and each zone and pen is for one number of fences. It tries one fence, then two and so on
  (src/allowance.stet, src/par.stet), in the smallest window that the whole field fits in. A goat
  that stalls needs thousands of zones, which are looked up by an index (src/zone_list.stet).
- **Wins at the edge** (src/edge_search.stet) need no counting, since each open edge cell takes one
  fence at most. That search only has to show that the goat never gets to one first.

These times are for a whole run on one core with AVX-512, with the goat in the middle. With only
AVX2, a long search takes up to 1.7 times as long.

| Field | Verdict | Positions | Time |
|-|-|-:|-:|
| 11 by 11, open | unwinnable | 800 | under 1 ms |
| 11 by 11, six random fences | either | 3,000 on average | 1 ms |
| 13 by 13, open | winnable | 140,000 | 40 ms |
| 100 by 100, open | winnable | 23,000 | 15 ms |
| 1,000 by 1,000, open | winnable | 23,000 | 0.4 s, mostly for the sample game |

The hardest kind is an open field of 15 or more across, with a few gaps inside it. Some of those are
undecided at the default limit, which takes up to 10 s to reach. `python3 bench/batch.py tmp/main`
times a batch of 1,300 draft levels, which takes about 2 s, and at most 5 MB for a run.

### The hardest small levels
NOTES.md promises a full report within 10 s for a field of up to 13 across, and for up to 8 fences
on 11 by 11. No level is known to miss that. It's measured and not proved, so one might, above all
on a slower processor. The last column is the worst that came of changing hard drafts a cell at a
time.

| Kind | Question | Left unfinished | Hardest at random | Hardest found |
|-|-|-:|-:|-:|
| 11 by 11, a wall with 7 to 12 openings | `--fences 8` | none of 2,000 | 610,000 positions, 5 s | 680,000, 6 s |
| 13 across, with notches or gaps | no options | none of 5,000 | 340,000 positions, 1 s | 590,000, 4 s |

The Python scripts in test/ try such levels. They time the optimized build, so they only run with
`stet test --thorough --scripts`.

## What's proved, and what isn't
src/rules.stet says what it means to win, by trying every fence and every step. The claims about
verdicts come down to that, so it's the file to check against the spec. They cover every field, any
`--fences` and any `--max-positions`. With `--fences`, "win" below means with the fences left, and
"escape" means to hold out until they're gone.

**Proved:**
- A level that's called winnable can be won whatever the goat does, and one that's called
  unwinnable can't be won. That holds with either side to move, and even if the search is cut short.
- The report's first word is that verdict, and the exit code is the one for it.
- The par on the first line is exact: that many fences are sure to pen the goat, counting those of
  `--play`, and no smaller number is. "At least" never overstates it.
- More fences never hurt: what can be won with some can be won with more, or with no limit.
- No fence is overlooked. On the map of winning fences, a `*` wins against every goat move, a `.`
  loses and a `?` is undecided. On the map of answers, a number stands for a step that escapes from
  that fence. That holds even for a fence that was skipped and never searched.
- Each of the goat's answers has a zone, and the fences that it answers lie outside it. The step
  escapes as long as the zone is open, even if every other cell is fenced. With limited fences, the
  cell that the goat steps from has to be open too.
- A zone's map has an `o` on just its cells. No two answers have the same step and the same cells.
- With `--zones`, the report has a section for each answer, or for the goat's escape if it's to move
  and gets away. A report that only gives a bound on par needn't have any.
- A fence that `--unique` names wins against every goat move, and if it's called unique, every other
  fence loses. "Not unique" means that at least two win, and "unwinnable" that none does. With
  `--par`, to win is to keep to par, and the par or its bound is right, as above. The exit code is
  the one for the line. It says that there's no fence to choose just when that's so.
- A run's count of positions never goes past `--max-positions`.
- If the drawing has at most 31 rows and is at most 62 characters wide, the search only leaves a
  verdict or a fence undecided once it has reached that limit. A slanted field is wider than its
  rows are, so a rhombus of 22 by 22 cells is already too wide for this.
- The goat counts as penned exactly when no open path leads from it to the edge, and as escaped
  exactly when it's on the edge.
- An illegal move is never accepted, and a legal one changes only what it should. Each fence counts
  against `--fences`, and no move is legal once they're used up.
- The report is on the game after every move of `--play`, made in order. If any move is refused,
  there's no report.

On the way, it's proved that the goat never needs to come back beside a cell that it has left
(src/chase.stet), that floods keep all that an escape needs, that every remembered zone and pen
that a verdict rests on is true, that a win at the edge takes no more fences than are left, and that
a window shows the field as it is. The longer proofs are in src/proofs.

**Where the proofs stop:** they start from the field as it was read, and they're about runs that
finish. They don't show that a search ends, or that it never panics. They cover how each map is
drawn, but not that the report prints it.

**Checked on every run,** with a panic if it fails:
- A sample game is replayed by the rules before it's printed, and has to end with the goat penned.
  It has to keep within the fences left, and with `--par` to use exactly that many.
- The search never goes on from an exit or starts from a fenced cell, no fence of the level is ever
  taken away, and its lists of zones and pens keep their ends. The proofs rely on those checks.

**Only tested:**
- Reading the drawing and the options, naming cells, and splitting each `--play` into its moves.
- That a good drawing with legal moves is searched, and isn't refused or called undecided untried.
- That each position that's searched is counted, and that the report only says that it reached its
  limit when it did.
- That the report prints the right maps. With `--zones`, that each section shows its own step and
  zone, just once, and in the order that they were found.
- The report's other words: the reason after the verdict, such as "the goat is penned", the counts,
  the "Fences left" line, the list of winning fences, the steps that it names and the labels around
  a map. The tests read these back from the output.
- The counts in the line of `--unique`, when it says "at least" of them, and that it agrees with the
  report's marks when the search is cut short.
- That a drawing of more than 31 rows or 62 characters is settled wherever the 31 by 31 cells around
  the goat are enough.
- That every win at the edge is found, and before the default limit. Those that are found are
  proved to win.
- Which sample game is shown, and that its goat takes a shortest route. With `--par`, that it's the
  best play of both sides.
- That `--par` gives the usual report on a level that can't be won, and the zones of `--fences` at
  par on one that can, unless par is over 8 and covers the open edge cells. That its bound is the
  highest that the search has shown.
- How fast the search is. That takes in the guide's guesses, that a lookup finds every zone and pen
  that fits, and that each fence is answered from the narrowest window that has an escape.

The tests also check the proved parts by other means. They compare the solver with a model that
tries every move, on up to about 15 open cells, and with a plainer, slower search (src/plain.tests)
on every size of bitboard. On fields of about 30 open cells, they play its winning fences against
every move that the goat has (src/advice.tests). With limited fences, the outcomes, zones, par and
best play are all compared with the model, and so is the line of `--unique`. Wins at the edge are
compared with a model that tries every edge fence, on fields with up to 10 openings.
