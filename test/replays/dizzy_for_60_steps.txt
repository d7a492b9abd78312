    At the start                      After step 60
      A  B  C  D  E  F  G  H            A  B  C  D  E  F  G  H
    +------------------------+        +------------------------+
  1 | >  .  .  o  .  .  .  . |      1 | <  .  .  o  .  .  .  . |
  2 | .  .  .  .  .  .  .  . |      2 | .  .  .  .  .  .  .  . |
  3 | .  .  .  .  .  .  .  o |      3 | .  .  .  .  .  .  .  o |
  4 | .  .  .  .  .  .  .  . |      4 | .  .  .  .  .  .  .  . |
  5 | .  .  .  .  .  .  .  . |      5 | .  .  .  .  .  .  .  . |
  6 | .  .  .  .  .  .  .  . |      6 | .  .  .  .  .  .  .  . |
  7 | #  #  .  .  .  .  .  . |      7 | #  #  .  .  .  .  .  . |
  8 | #  #  .  .  o  .  .  . |      8 | #  #  .  .  o  .  .  . |
    +------------------------+        +------------------------+
    ^ > v < robot    o token    # wall    * been here

   step  line
      1     1  repeat 50                round 1
      2     2  turn left                faces north
      3     1  repeat 50                round 2
    ...
     52     2  turn left                faces west
     53     1  repeat 50                round 27
     54     2  turn left                faces south
     55     1  repeat 50                round 28
     56     2  turn left                faces east
     57     1  repeat 50                round 29
     58     2  turn left                faces north
     59     1  repeat 50                round 30
     60     2  turn left                faces west

      1 | repeat 50
      2 |   turn left
      3 | end
=>    4 | while tokens remain
      5 |   turn left
      6 | end
