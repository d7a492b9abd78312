    At the start                      After step 70
      A  B  C  D  E  F  G  H            A  B  C  D  E  F  G  H
    +------------------------+        +------------------------+
  1 | >  o  .  o  .  .  .  . |      1 | ^  o  .  o  .  .  .  . |
  2 | o  .  .  .  .  .  .  . |      2 | o  .  .  .  .  .  .  . |
  3 | .  .  .  .  .  .  .  . |      3 | .  .  .  .  .  .  .  . |
  4 | .  .  .  .  .  .  .  . |      4 | .  .  .  .  .  .  .  . |
  5 | .  .  .  .  .  .  .  . |      5 | .  .  .  .  .  .  .  . |
  6 | .  .  .  .  .  .  .  . |      6 | .  .  .  .  .  .  .  . |
  7 | .  .  .  .  .  .  .  . |      7 | .  .  .  .  .  .  .  . |
  8 | .  .  .  .  .  .  .  . |      8 | .  .  .  .  .  .  .  . |
    +------------------------+        +------------------------+
    ^ > v < robot    o token    # wall    * been here

   step  line
      1     1  repeat 30                round 1
      2     2  turn left                faces north
      3     1  repeat 30                round 2
    ...
     62     5  turn right               faces north
     63     4  repeat 30                round 2
     64     5  turn right               faces east
     65     4  repeat 30                round 3
     66     5  turn right               faces south
     67     4  repeat 30                round 4
     68     5  turn right               faces west
     69     4  repeat 30                round 5
     70     5  turn right               faces north

=>    1 | repeat 30
      2 |   turn left
      3 | end
      4 | repeat 30
      5 |   turn right
      6 | end
