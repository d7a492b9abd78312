> . . o . . . .
. . . . . . . .
. . . . . . . o
. . . . . . . .
. . . . . . . .
. . . . . . . .
# # . . . . . .
# # . . o . . .
