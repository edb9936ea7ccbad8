// The classic field, with no fences. The goat gets away.
. . . . . . . . . . .
 . . . . . . . . . . .
. . . . . . . . . . .
 . . . . . . . . . . .
. . . . . . . . . . .
 . . . . . G . . . . .
. . . . . . . . . . .
 . . . . . . . . . . .
. . . . . . . . . . .
 . . . . . . . . . . .
. . . . . . . . . . .
