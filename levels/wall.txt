// A wall with ten openings. After any first fence, closing them pens the goat.
# # . # # # . # # # .
 # . . . . . . . . . #
. . . . . . . . . . #
 # . . . . . . . . . #
# . . . . . . . . . .
 # . . . . G . . . . #
. . . . . . . . . . #
 # . . . . . . . . . #
# . . . . . . . . . .
 # . . . . . . . . . #
# . # # # . # # # . #
