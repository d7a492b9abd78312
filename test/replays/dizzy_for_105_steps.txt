    At the start                      After step 105
      A  B  C  D  E  F  G  H            A  B  C  D  E  F  G  H
    +------------------------+        +------------------------+
  1 | >  .  .  o  .  .  .  . |      1 | >  .  .  o  .  .  .  . |
  2 | .  .  .  .  .  .  .  . |      2 | .  .  .  .  .  .  .  . |
  3 | .  .  .  .  .  .  .  o |      3 | .  .  .  .  .  .  .  o |
  4 | .  .  .  .  .  .  .  . |      4 | .  .  .  .  .  .  .  . |
  5 | .  .  .  .  .  .  .  . |      5 | .  .  .  .  .  .  .  . |
  6 | .  .  .  .  .  .  .  . |      6 | .  .  .  .  .  .  .  . |
  7 | #  #  .  .  .  .  .  . |      7 | #  #  .  .  .  .  .  . |
  8 | #  #  .  .  o  .  .  . |      8 | #  #  .  .  o  .  .  . |
    +------------------------+        +------------------------+
    ^ > v < robot    o token    # wall    * been here

   step  line
      1     1  repeat 50                round 1
      2     2  turn left                faces north
      3     1  repeat 50                round 2
    ...
     97     1  repeat 50                round 49
     98     2  turn left                faces north
     99     1  repeat 50                round 50
    100     2  turn left                faces west
    101     4  while tokens remain      yes
    102     5  turn left                faces south
    103     4  while tokens remain      yes
    104     5  turn left                faces east
=>  105     4  while tokens remain      yes

      1 | repeat 50
      2 |   turn left
      3 | end
=>    4 | while tokens remain
      5 |   turn left
      6 | end
