# Notes

## Open questions about the spec
- **Does "steps toward the edge" limit the goat?** We take it that it doesn't. The goat may step to
  any open neighbor, even away from the edge, since a winnable level has to hold against "every goat
  move". So a level that's called unwinnable might still be won against a goat that always takes a
  shortest route.
- **When has the goat escaped?** We take it to be as soon as it stands on an edge cell, which is a
  cell with fewer than six neighbors in the drawing. Edge cells can be fenced like any others.
- **Is the field a hexagon, or made of hexagons?** We allow both: the author draws any shape.
- **Which fields are "small", and so have to be quick?** We take it to be those of up to 13 across.
  A larger one with gaps can be undecided at the default limit. An open 15 by 15 field with gaps at
  i8 and m10, a fence at g10 and the goat at e9 needs 26 million positions, or 18 s.
- **Is it enough to search 31 by 31 cells?** We take it that it is. A goat near the edge of a wider
  field can force a run along it that goes out of sight, and no limit settles that. It happens on
  some open fields of 34 across, and on an open rhombus of 24 by 24.
- **Should a second `--play` add to the first?** It replaces it, with no warning, as any repeated
  option does. It could be refused, or the moves could be joined.

## Rules that must always hold
1. A level that's marked winnable can be won, whatever the goat does, from each fence that's listed.
2. A level that's marked unwinnable can't be won: each of the goat's answers really escapes.
3. Skipping the fences outside an escape's zone never changes the verdict.
4. The goat counts as penned only when no open path to the edge remains.
5. A search that didn't finish is labeled undecided, and is never passed off as a win or a loss.

## Other rules
- The player moves first, and neither side may pass.
- A goat that starts on the edge has escaped, so the level is unwinnable. One that starts penned
  makes it winnable.
- A gap in the drawing is outside the field, even in the middle, so the cells around it are edge
  cells. Blank lines and comment lines don't count as rows.
- A level is winnable as soon as one fence is known to win. If the search ends before the others are
  settled, they're drawn as `?`, and the count of winning fences says "at least".
- A tab in a row of the drawing is refused, even at its end.
- On a drawing of more than 31 rows or 62 characters across, an escape counts if the goat can make
  it within the 31 by 31 cells around it, even if it has other escapes that leave them. It may only
  use the outermost of those cells where they're on the field's edge.
- `--max-positions` covers the whole run, so the sample game is left out if it runs out first.
- The sample game's goat always takes a shortest route to the edge. The game isn't always the
  shortest win, and the goat's answers aren't always its quickest escapes. Where several steps
  escape, any of them may be given.
- If `--play` ends on a fence, the verdict is for the goat to move. Its moves may be separated by
  commas or spaces, and a move after the game is over is refused.
