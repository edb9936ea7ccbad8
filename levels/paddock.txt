// A small level, with just one way to start.
   . . . .
  . . # . .
 # # . . . .
. . . G . . .
 . # . . . .
  . . # # #
   . . . .
