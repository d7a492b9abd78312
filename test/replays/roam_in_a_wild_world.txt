    At the start                      After step 76
      A  B  C  D  E  F  G  H            A  B  C  D  E  F  G  H
    +------------------------+        +------------------------+
  1 | .  .  .  .  .  .  .  . |      1 | *  *  >  .  .  .  .  . |
  2 | .  .  .  .  .  .  .  . |      2 | *  .  .  .  .  .  .  . |
  3 | .  .  .  .  .  .  .  . |      3 | *  .  .  .  .  .  .  . |
  4 | .  .  .  .  .  o  .  . |      4 | *  .  .  .  .  o  .  . |
  5 | .  .  .  .  .  .  .  . |      5 | *  .  .  .  .  .  .  . |
  6 | .  .  .  .  .  .  .  . |      6 | *  .  .  .  .  .  .  . |
  7 | .  .  .  .  .  .  .  . |      7 | *  .  .  .  .  .  .  . |
  8 | .  .  .  .  .  .  .  > |      8 | *  *  *  *  *  *  *  * |
    +------------------------+        +------------------------+
    ^ > v < robot    o token    # wall    * been here

   step  line
      1     2  repeat 20                round 1
      2     3  if wall ahead            yes
      3     4  turn right               faces south
    ...
     68     4  turn right               faces east
     69     2  repeat 20                round 19
     70     3  if wall ahead            no
     71     6  move                     to B1
     72     7  take                     nothing here
     73     2  repeat 20                round 20
     74     3  if wall ahead            no
     75     6  move                     to C1
     76     7  take                     nothing here

      1 | # Forgets the square that it starts on.
=>    2 | repeat 20
      3 |   if wall ahead
      4 |     turn right
      5 |   else
      6 |     move
      7 |     take
      8 |   end
      9 | end
