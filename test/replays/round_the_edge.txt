    At the start                      After step 60
      A  B  C  D  E  F  G  H            A  B  C  D  E  F  G  H
    +------------------------+        +------------------------+
  1 | .  .  .  .  .  .  .  . |      1 | *  *  *  *  *  *  *  * |
  2 | .  <  .  .  .  .  .  . |      2 | *  *  .  .  .  .  .  * |
  3 | .  .  .  .  .  .  .  . |      3 | .  .  .  .  .  .  .  * |
  4 | .  .  .  .  .  .  .  . |      4 | .  .  .  .  .  .  .  * |
  5 | .  .  .  .  .  .  .  . |      5 | .  .  .  .  .  .  .  * |
  6 | .  o  .  .  .  .  .  . |      6 | .  o  .  .  .  .  .  * |
  7 | .  .  .  .  .  .  .  . |      7 | .  .  .  .  .  .  .  * |
  8 | .  .  .  .  .  .  .  . |      8 | .  .  .  .  .  .  .  < |
    +------------------------+        +------------------------+
    ^ > v < robot    o token    # wall    * been here

   step  line
      1     2  while tokens remain      yes
      2     3  while not wall ahead     yes
      3     4  move                     to A2
    ...
     52     5  take                     nothing here
     53     3  while not wall ahead     yes
     54     4  move                     to H7
     55     5  take                     nothing here
     56     3  while not wall ahead     yes
     57     4  move                     to H8
     58     5  take                     nothing here
     59     3  while not wall ahead     no
     60     7  turn right               faces west

      1 | # Only goes round the edge.
=>    2 | while tokens remain
      3 |   while not wall ahead
      4 |     move
      5 |     take
      6 |   end
      7 |   turn right
      8 | end
