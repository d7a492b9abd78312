    At the start                      After step 183
      A  B  C  D  E  F  G  H            A  B  C  D  E  F  G  H
    +------------------------+        +------------------------+
  1 | >  .  .  .  .  .  .  . |      1 | *  >  *  *  *  *  *  * |
  2 | .  .  .  .  .  .  .  . |      2 | *  .  .  .  .  .  .  * |
  3 | .  .  .  .  .  .  .  . |      3 | *  .  .  .  .  .  .  * |
  4 | .  .  .  .  .  .  .  . |      4 | *  .  .  .  .  .  .  * |
  5 | .  .  .  .  .  .  .  . |      5 | *  .  .  .  .  .  .  * |
  6 | .  .  .  .  .  .  .  . |      6 | *  .  .  .  .  .  .  * |
  7 | o  .  .  .  .  .  .  . |      7 | o  .  .  .  .  .  .  * |
  8 | .  .  .  .  .  .  .  . |      8 | *  *  *  *  *  *  *  * |
    +------------------------+        +------------------------+
    ^ > v < robot    o token    # wall    * been here

   step  line
      1     1  while tokens remain      yes
      2     2  turn left                faces north
      3     3  while wall ahead         yes
    ...
    175     1  while tokens remain      yes
    176     2  turn left                faces west
    177     3  while wall ahead         yes
    178     4  turn right               faces north
    179     3  while wall ahead         yes
    180     4  turn right               faces east
    181     3  while wall ahead         no
    182     6  move                     to B1
=>  183     1  while tokens remain      yes

=>    1 | while tokens remain
      2 |   turn left
      3 |   while wall ahead
      4 |     turn right
      5 |   end
      6 |   move
      7 | end
      8 | take
