    At the start                      After step 22
      A  B  C  D  E  F  G  H            A  B  C  D  E  F  G  H
    +------------------------+        +------------------------+
  1 | .  .  .  .  .  .  .  . |      1 | .  .  .  .  .  .  .  . |
  2 | .  .  .  .  .  .  .  . |      2 | .  .  .  .  .  .  .  . |
  3 | .  .  .  .  .  .  .  . |      3 | .  .  .  .  .  .  .  . |
  4 | >  .  .  .  .  .  o  . |      4 | *  *  *  *  *  *  *  > |
  5 | .  .  .  .  .  .  .  . |      5 | .  .  .  .  .  .  .  . |
  6 | .  .  .  .  .  .  .  . |      6 | .  .  .  .  .  .  .  . |
  7 | .  .  .  .  .  .  .  . |      7 | .  .  .  .  .  .  .  . |
  8 | .  .  .  .  .  .  .  . |      8 | .  .  .  .  .  .  .  . |
    +------------------------+        +------------------------+
    ^ > v < robot    o token    # wall    * been here

   step  line
      1     2  take                     nothing here
      2     3  while not wall ahead     yes
      3     4  move                     to B4
    ...
     14     3  while not wall ahead     yes
     15     4  move                     to F4
     16     5  take                     nothing here
     17     3  while not wall ahead     yes
     18     4  move                     to G4
     19     5  take                     got one
     20     3  while not wall ahead     yes
     21     4  move                     to H4
     22     5  take                     nothing here

      1 | # A right answer to the corridor exercise.
      2 | take
=>    3 | while not wall ahead
      4 |   move
      5 |   take
      6 | end
