    At the start                      After step 250
      A  B  C  D  E  F  G  H            A  B  C  D  E  F  G  H
    +------------------------+        +------------------------+
  1 | >  .  .  .  .  .  .  . |      1 | *  *  *  *  *  *  *  * |
  2 | o  .  .  .  .  .  .  . |      2 | <  *  .  .  .  .  .  * |
  3 | #  .  .  .  .  .  .  . |      3 | #  *  .  .  .  .  .  * |
  4 | .  .  .  .  .  .  .  . |      4 | *  *  .  .  .  .  *  * |
  5 | .  .  .  .  .  .  .  # |      5 | *  .  .  .  .  *  *  # |
  6 | .  .  .  .  .  .  #  . |      6 | *  .  .  .  .  *  #  * |
  7 | .  .  .  .  .  .  .  . |      7 | *  .  .  .  .  *  *  * |
  8 | .  .  .  .  .  .  .  . |      8 | *  *  *  *  *  *  *  * |
    +------------------------+        +------------------------+
    ^ > v < robot    o token    # wall    * been here

   step  line
      1     2  take                     nothing here
      2     3  while tokens remain      yes
      3     4  turn left                faces north
    ...
    242     6  turn right               faces north
    243     5  while wall ahead         no
    244     8  move                     to B2
    245     9  take                     nothing here
    246     3  while tokens remain      yes
    247     4  turn left                faces west
    248     5  while wall ahead         no
    249     8  move                     to A2
    250     9  take                     got one

      1 | # A right answer to the cave exercise: keep your left hand on the wall.
      2 | take
      3 | while tokens remain
      4 |   turn left
=>    5 |   while wall ahead
      6 |     turn right
      7 |   end
      8 |   move
      9 |   take
     10 | end
