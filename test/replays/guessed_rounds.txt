    At the start                      After step 546
      A  B  C  D  E  F  G  H            A  B  C  D  E  F  G  H
    +------------------------+        +------------------------+
  1 | >  .  #  .  .  .  .  . |      1 | *  *  #  *  *  *  *  * |
  2 | .  #  .  .  #  .  #  . |      2 | *  #  *  *  #  *  #  * |
  3 | .  .  .  #  .  #  .  . |      3 | *  *  *  #  *  #  *  * |
  4 | o  .  .  #  .  .  #  . |      4 | o  .  *  #  *  *  #  * |
  5 | .  .  .  .  #  .  .  # |      5 | ^  *  *  *  #  *  *  # |
  6 | .  .  #  .  .  #  .  . |      6 | *  *  #  *  *  #  *  * |
  7 | .  #  .  #  .  .  .  . |      7 | *  #  *  #  *  *  *  * |
  8 | .  .  .  .  #  .  .  . |      8 | *  *  *  *  #  *  *  * |
    +------------------------+        +------------------------+
    ^ > v < robot    o token    # wall    * been here

   step  line
      1     1  take                     nothing here
      2     2  repeat 100               round 1
      3     3  if not wall left         no
    ...
    538     3  if not wall left         no
    539     6  if wall ahead            no
    540    10  move                     to A6
    541    11  take                     nothing here
    542     2  repeat 100               round 100
    543     3  if not wall left         no
    544     6  if wall ahead            no
    545    10  move                     to A5
    546    11  take                     nothing here

      1 | take
=>    2 | repeat 100
      3 |   if not wall left
      4 |     turn left
      5 |   end
      6 |   if wall ahead
      7 |     turn right
      8 |     turn right
      9 |   else
     10 |     move
     11 |     take
     12 |   end
     13 | end
