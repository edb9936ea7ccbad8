# Notes

## Open questions about the spec
None.

## Rules that must always hold
1. A verdict is true. A level that's marked winnable can be won from each fence that's listed,
   whatever the goat does, and with the fences that `--fences` leaves. One that's marked unwinnable
   can't be won: each of the goat's answers really escapes, or holds out until the fences are gone.
2. Skipping the fences outside an escape's zone never changes the verdict. `--zones` accounts for
   them: each answered fence lies outside a zone that's printed for its answer's step, and a goat
   that's to move and gets away has its zone printed. No step is shown twice with the same cells.
3. The goat counts as penned only when no open path to the edge remains.
4. A search that didn't finish is labeled undecided, and is never passed off as a win or a loss.
5. The verdict is about the game after every move that was given, or else the run is refused.
6. A run never searches more positions than `--max-positions` allows, and all of its searching is
   counted. It only says that it reached its limit after searching that many.
7. Par is exact: that many fences are sure to pen the goat, and one fewer aren't. "At least" never
   overstates it.
8. The fence that `--unique` names really wins. It's only called unique if every other fence loses.

## Other rules
These are the ones that neither SPEC.md nor README.md gives.

### The drawing and the game
- Blank lines and comment lines don't count as rows. A tab in a row is refused, even at its end.
- Neither side may pass. Edge cells can be fenced like any others.
- A goat that starts on the edge has escaped, so the level is unwinnable. One that starts penned
  makes it winnable.
- Once no fence is left, the game is over, with either side to move. A goat that's penned or on the
  edge is reported as that, and otherwise the fences have run out.

### Options
- The moves of `--play` may be separated by commas or spaces, and one after the game is over is
  refused. An empty `--play` adds nothing, and a refusal counts its move from the start of the
  first.
- Any option but `--play` that's repeated takes its last value.
- `--fences` takes any whole number below 2^63. Its report always has "Fences left" as the second
  line, with no commas in the numbers.

### The report
- A level is winnable as soon as one fence is known to win. If others are still undecided, the count
  of winning fences says "at least".
- There's no sample game if the goat is to move, or if `--max-positions` runs out first.
- Except with `--par`, the sample game's goat always takes a shortest route to the edge, and the
  game isn't always the shortest win. It keeps within the fences left, and may fence only the edge
  if they cover that.
- Where several steps escape or hold out, any of them may be the answer, and not just the quickest.
- Zones are shown in the order that they were found. Those that differ in their step or in any cell
  are all shown.

### Par
- If the goat is already penned, par is the number of fences in `--play`, which may be 0.
- The sample game ends at exactly par. The player takes the first fence, in reading order, that
  keeps to par, and the goat the first step after which the most fences are needed. The game is left
  out if one of those choices depends on cells beyond the 31 by 31 that are searched.
- If par isn't known, the exit code is 3, even if the level is known to be winnable. The bound is at
  least one more than the fences of `--play`.

### `--unique`
- Its count has commas, as the report's does, and there's no "Fences left" line.
- With `--par`, the words "wins" and "win" are always followed by the par.
- The game counts as over, so that it's refused, for a goat that's drawn penned or on the edge, and
  for `--fences 0`.

### How far the search has to reach
- These have to be settled in seconds: a field of up to 13 across with no limit on the fences, and
  on up to 11 by 11, an allowance or a par of up to 8, a level that's unwinnable anyway, and an
  allowance that covers every open cell. That means a full report within 10 s at the default limit,
  whichever way round the level is drawn, with no `?`, and with a sample game if it's winnable.
- On up to 11 by 11, at the default limit, a fence has to be marked `*` if the player is then sure
  to win by fencing only edge cells, and the fences left cover it and every open edge cell.
- On a drawing of more than 31 rows or 62 characters across, an escape counts if the goat can make
  it within the 31 by 31 cells around it, even if it has other escapes that leave them. It may only
  use the outermost of those cells where they're on the field's edge.

### What README.md has to warn of
- A drawing is read just as it's drawn, even if it has lost an indent or its last rows.
- What lies beyond the 31 by 31 cells around the goat is called undecided.
- A large allowance may be undecided, and what to run instead.
- Any levels that are known not to be settled in seconds when they should be, and how often.
