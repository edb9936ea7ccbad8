# Notes

## Open questions about the spec
There are none.

## Rules that must always hold
1. A level that's marked winnable can be won, whatever the goat does, from each fence that's listed.
2. A level that's marked unwinnable can't be won: each of the goat's answers really escapes.
3. Skipping the fences outside an escape's zone never changes the verdict.
4. The goat counts as penned only when no open path to the edge remains.
5. A search that didn't finish is labeled undecided, and is never passed off as a win or a loss.
6. The verdict is about the game after every move that was given, or else the run is refused.
7. `--zones` accounts for every answered fence, and shows no escape twice.
8. A run never searches more positions than `--max-positions` allows.

## Other rules
- The player moves first, and neither side may pass.
- The goat may step to any open neighbor, even away from the edge. So a level that's called
  unwinnable might still be won against a goat that always takes a shortest route.
- The goat has escaped once it stands on an edge cell, which is a cell with fewer than six neighbors
  in the drawing. Edge cells can be fenced like any others.
- A field may have any shape.
- A field of up to 13 across has to be quick. A larger one may be undecided at the default limit.
- Searching the 31 by 31 cells around the goat is enough. What's beyond that has to be called
  undecided, and README.md has to give the limit.
- A goat that starts on the edge has escaped, so the level is unwinnable. One that starts penned
  makes it winnable.
- A gap in the drawing is outside the field, even in the middle, so the cells around it are edge
  cells. Blank lines and comment lines don't count as rows.
- A level is winnable as soon as one fence is known to win. If the search ends before the others are
  settled, they're drawn as `?`, and the count of winning fences says "at least".
- A tab in a row of the drawing is refused, even at its end.
- On a drawing of more than 31 rows or 62 characters across, an escape counts if the goat can make
  it within the 31 by 31 cells around it, even if it has other escapes that leave them. It may only
  use the outermost of those cells where they're on the field's edge.
- `--max-positions` covers the whole run, so the sample game is left out if it runs out first. A run
  only says that it reached its limit after searching that many positions.
- With `--zones`, each answered fence lies outside some zone that's printed, and on the map of
  answers that zone is for the step with the fence's number. If the goat is to move and gets away,
  its zone is printed.
- Zones are shown in the order that they were found. The same step with the same cells is shown
  once, where it first appears. Zones that differ in their step or in any cell all stay.
- The sample game's goat always takes a shortest route to the edge. The game isn't always the
  shortest win, and the goat's answers aren't always its quickest escapes. Where several steps
  escape, any of them may be given.
- The moves of every `--play` are made in the order given, as one list. An empty one adds nothing,
  and a refusal counts its move from the start of the first. Any other option that's repeated takes
  its last value.
- If `--play` ends on a fence, the verdict is for the goat to move. Its moves may be separated by
  commas or spaces. Each is either made or refused, and one after the game is over is refused.
