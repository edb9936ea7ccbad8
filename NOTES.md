# Notes

## Open questions about the spec
None.

## Rules that must always hold
1. A level that's marked winnable can be won, whatever the goat does, from each fence that's listed.
2. A level that's marked unwinnable can't be won: each of the goat's answers really escapes, or
   with a limit on the fences, really holds out.
3. Skipping the fences outside an escape's zone never changes the verdict.
4. The goat counts as penned only when no open path to the edge remains.
5. A search that didn't finish is labeled undecided, and is never passed off as a win or a loss.
6. The verdict is about the game after every move that was given, or else the run is refused.
7. `--zones` accounts for every answered fence, and shows no escape twice.
8. A run never searches more positions than `--max-positions` allows, and all of its searching is
   counted.
9. A level that's winnable with `--fences N` can be won with that many, whatever the goat does. One
   that's unwinnable can't be.
10. Par is exact: that many fences are sure to pen the goat, and one fewer aren't. "At least" never
    overstates it.
11. `--fences` and `--par` change nothing about a run that has neither, in its answers or its speed.
    Nor does `--unique` about a run without it.
12. The fence that `--unique` names really wins. It's only called unique if every other fence loses.

## Other rules
- The player moves first, and neither side may pass.
- The goat may step to any open neighbor, even away from the edge. So a level that's called
  unwinnable might still be won against a goat that always takes a shortest route.
- The goat has escaped once it stands on an edge cell, which is a cell with fewer than six neighbors
  in the drawing. Edge cells can be fenced like any others.
- A field may have any shape. A drawing is read just as it's drawn, even if it has lost an indent or
  its last rows, and README.md has to warn of that.
- With no limit on the fences, a field of up to 13 across has to be settled in seconds. A larger one
  may be undecided at the default limit.
- "In seconds" means a full report within 10 s, at the default limit of 5 million positions,
  whichever way round the level is drawn. It has no `?`, and has a sample game if it's winnable.
  README.md has to name any levels that are known to miss such a promise, and say how often.
- Searching the 31 by 31 cells around the goat is enough. What's beyond that has to be called
  undecided, and README.md has to give the limit.
- A goat that starts on the edge has escaped, so the level is unwinnable. One that starts penned
  makes it winnable.
- A gap in the drawing is outside the field, even in the middle, so the cells around it are edge
  cells. Blank lines and comment lines don't count as rows.
- A level is winnable as soon as one fence is known to win. If the search ends before the others are
  settled, they're drawn as `?`, and the count of winning fences says "at least".
- A tab in a row of the drawing is refused, even at its end.
- On a drawing of more than 31 rows or 62 characters across, an escape counts if the goat can make
  it within the 31 by 31 cells around it, even if it has other escapes that leave them. It may only
  use the outermost of those cells where they're on the field's edge.
- `--max-positions` covers the whole run, so the sample game is left out if it runs out first. A run
  only says that it reached its limit after searching that many positions.
- With `--zones`, each answered fence lies outside some zone that's printed, and on the map of
  answers that zone is for the step with the fence's number. If the goat is to move and gets away,
  its zone is printed.
- Zones are shown in the order that they were found. The same step with the same cells is shown
  once, where it first appears. Zones that differ in their step or in any cell all stay.
- Except with `--par`, the sample game's goat always takes a shortest route to the edge, and the
  game isn't always the shortest win. The goat's answers aren't always its quickest escapes. Where
  several steps escape or hold out, any of them may be given.
- The moves of every `--play` are made in the order given, as one list. An empty one adds nothing,
  and a refusal counts its move from the start of the first. Any other option that's repeated takes
  its last value.
- If `--play` ends on a fence, the verdict is for the goat to move. Its moves may be separated by
  commas or spaces. Each is either made or refused, and one after the game is over is refused.
- With `--fences N`, the fences of `--play` count and drawn ones don't. The goat has to be penned by
  the time the last is down, and may stall until then. The sample game uses at most those left.
- With a limit on the fences, the goat's own cell counts as open along with a zone, though the
  zone's map draws it as `G`.
- Holding out needs an open path to the field's real edge. So `--fences` may be undecided where no
  edge is within the 31 by 31 cells around the goat.
- Once no fence is left, the game is over, with either side to move. A goat that's penned or on the edge
  is reported as that, and otherwise the fences have run out.
- Every report of `--fences` has "Fences left" as its second line. Its numbers have no commas, and N
  can be any whole number below 2^63.
- Par is the smallest N for which `--fences N` is winnable. So if the goat is already penned, it's
  the number of fences in `--play`, which may be 0. A level that can't be won with any number gets
  the report that it would without `--par`.
- The sample game of `--par` ends at exactly par. The player takes the first fence, in reading
  order, that keeps to par, and the goat the first step after which the most fences are needed.
  It's left out if one of those choices depends on cells beyond the 31 by 31 that are searched.
- With the goat to move, `--par` has no sample game, just as other reports have none.
- If par isn't known, the exit code is 3, even if the level is known to be winnable. The bound is at
  least one more than the fences of `--play`.
- On a field of up to 11 by 11, these have to be settled in seconds at the default limit: an
  allowance or a par of up to 8, a level that's unwinnable anyway, and an allowance that covers
  every open cell.
- On a field of up to 11 by 11, at the default limit, a fence is marked `*` if the player is then
  sure to win by fencing only edge cells, and the fences left cover it and every open edge cell.
  The sample game may then be one that fences the edge. Other large allowances may be undecided, and
  README.md has to say so, and what to run instead.
- `--unique` prints one line in place of the report, about the fences that the report would mark
  with `*` under the same options. The exit code is 0 for one, 4 for several and 1 for none. Its
  count has commas, as the report's does, and there's no "Fences left" line.
- If one fence wins and others are undecided, `--unique` says `undecided: e3 wins, but 2 other
  fences might too`. If none is known to win, it has the first line of the undecided report. If
  several win and others are undecided, it says `not unique: at least 2 fences win`.
- With `--par`, the words "wins" and "win" in that line are followed by the par, which counts the
  fences of `--play`.
- `--unique` is refused with `--zones`, with the goat to move, and once the game is over. That takes
  in a goat that's drawn penned or on the edge, and `--fences 0`.
