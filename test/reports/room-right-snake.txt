Marked in 20,000 room worlds.
There are no walls, apart from the edge.

  collected every token  20,000
  crashed                     0
  left tokens behind          0
  ran out of steps            0
exit code 0
