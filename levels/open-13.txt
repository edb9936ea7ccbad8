// One more cell on each side is enough to catch it.
. . . . . . . . . . . . .
 . . . . . . . . . . . . .
. . . . . . . . . . . . .
 . . . . . . . . . . . . .
. . . . . . . . . . . . .
 . . . . . . . . . . . . .
. . . . . . G . . . . . .
 . . . . . . . . . . . . .
. . . . . . . . . . . . .
 . . . . . . . . . . . . .
. . . . . . . . . . . . .
 . . . . . . . . . . . . .
. . . . . . . . . . . . .
