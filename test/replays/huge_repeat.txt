    At the start                      After step 10000
      A  B  C  D  E  F  G  H            A  B  C  D  E  F  G  H
    +------------------------+        +------------------------+
  1 | >  .  .  o  .  .  .  . |      1 | ^  *  *  *  *  *  *  * |
  2 | .  .  .  .  .  .  .  . |      2 | *  .  .  .  .  .  .  * |
  3 | .  .  .  .  .  .  .  o |      3 | *  .  .  .  .  .  .  * |
  4 | .  .  .  .  .  .  .  . |      4 | *  .  .  .  .  .  .  * |
  5 | .  .  .  .  .  .  .  . |      5 | *  .  .  .  .  .  .  * |
  6 | .  .  .  .  .  .  .  . |      6 | *  *  *  .  .  .  .  * |
  7 | #  #  .  .  .  .  .  . |      7 | #  #  *  .  .  .  .  * |
  8 | #  #  .  .  o  .  .  . |      8 | #  #  *  *  *  *  *  * |
    +------------------------+        +------------------------+
    ^ > v < robot    o token    # wall    * been here

    step  line
       1     2  take                     nothing here
       2     3  repeat 1000000           round 1
       3     4  turn left                faces north
     ...
    9992     6  turn right               faces north
    9993     5  while wall ahead         no
    9994     8  move                     to A1
    9995     9  take                     nothing here
    9996     3  repeat 1000000           round 1373
    9997     4  turn left                faces west
    9998     5  while wall ahead         yes
    9999     6  turn right               faces north
   10000     5  while wall ahead         yes

      1 | # Keep going for ever.
      2 | take
=>    3 | repeat 1000000
      4 |   turn left
      5 |   while wall ahead
      6 |     turn right
      7 |   end
      8 |   move
      9 |   take
     10 | end
