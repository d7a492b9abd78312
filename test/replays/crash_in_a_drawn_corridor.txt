    At the start                      After step 11
      A  B  C  D  E  F  G  H            A  B  C  D  E  F  G  H
    +------------------------+        +------------------------+
  1 | .  .  .  .  .  .  #  . |      1 | .  .  .  .  .  .  #  . |
  2 | .  .  vo .  .  .  .  . |      2 | .  .  o  .  .  .  .  . |
  3 | .  .  .  .  .  .  .  . |      3 | .  .  *  .  .  .  .  . |
  4 | .  .  o  .  .  #  .  . |      4 | .  .  *  .  .  #  .  . |
  5 | .  .  .  .  .  .  .  . |      5 | .  .  v  .  .  .  .  . |
  6 | .  .  #  .  .  .  .  . |      6 | .  .  #  .  .  .  .  . |
  7 | .  .  .  .  .  .  .  . |      7 | .  .  .  .  .  .  .  . |
  8 | .  .  .  .  .  .  .  . |      8 | .  .  .  .  .  .  .  . |
    +------------------------+        +------------------------+
    ^ > v < robot    o token    # wall    * been here

   step  line
      1     1  while tokens remain      yes
      2     2  move                     to C3
      3     3  take                     nothing here
      4     1  while tokens remain      yes
      5     2  move                     to C4
      6     3  take                     got one
      7     1  while tokens remain      yes
      8     2  move                     to C5
      9     3  take                     nothing here
     10     1  while tokens remain      yes
=>   11     2  move                     CRASH

      1 | while tokens remain
=>    2 |   move
      3 |   take
      4 | end
