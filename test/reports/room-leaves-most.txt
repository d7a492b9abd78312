Marked in 20,000 room worlds.
There are no walls, apart from the edge.

  collected every token     589
  crashed                     0
  left tokens behind     19,411
  ran out of steps            0

Here is the simplest world found where it left tokens behind.

    At the start                      After step 159
      A  B  C  D  E  F  G  H            A  B  C  D  E  F  G  H
    +------------------------+        +------------------------+
  1 | .  .  .  .  .  .  .  . |      1 | *  *  *  *  *  *  <  * |
  2 | .  .  .  .  .  .  .  . |      2 | *  .  .  .  .  .  .  * |
  3 | .  .  .  .  .  .  .  . |      3 | *  .  .  .  .  .  .  * |
  4 | .  .  o  .  .  .  .  . |      4 | *  .  o  .  .  .  .  * |
  5 | .  .  .  .  .  .  .  . |      5 | *  .  .  .  .  .  .  * |
  6 | .  .  .  .  .  .  .  . |      6 | *  .  .  .  .  .  .  * |
  7 | .  .  .  .  .  .  .  . |      7 | *  .  .  .  .  .  .  * |
  8 | <  .  .  .  .  .  .  . |      8 | *  *  *  *  *  *  *  * |
    +------------------------+        +------------------------+
    ^ > v < robot    o token    # wall    * been here

   step  line
      1     2  repeat 4                 round 1
      2     3  repeat 2                 round 1
      3     4  while not wall ahead     no
    ...
    151     6  move                     to H2
    152     4  while not wall ahead     yes
    153     5  take                     nothing here
    154     6  move                     to H1
    155     4  while not wall ahead     no
    156     8  take                     nothing here
    157     9  turn left                faces west
    158    10  if not wall ahead        yes
    159    11  move                     to G1

      1 | # Sweeps from wherever it starts.
=>    2 | repeat 4
      3 |   repeat 2
      4 |     while not wall ahead
      5 |       take
      6 |       move
      7 |     end
      8 |     take
      9 |     turn left
     10 |     if not wall ahead
     11 |       move
     12 |     end
     13 |   end
     14 | end

Line 2: the program ends after this, with a token still on C4.
exit code 1
