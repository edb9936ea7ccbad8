# Pen the Runaway Goat

A solver for fencing in a goat on a field of hexagons. SPEC.md describes it.
