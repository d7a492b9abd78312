Marked in 20,000 wild worlds.
Walls can be anywhere, but the robot can walk to every token.

  collected every token   4,752
  crashed                     0
  left tokens behind          0
  ran out of steps       15,248

Here is the simplest world found where it ran out of steps.

    At the start                      After step 503
      A  B  C  D  E  F  G  H            A  B  C  D  E  F  G  H
    +------------------------+        +------------------------+
  1 | .  .  .  .  .  .  .  . |      1 | *  *  *  *  *  *  *  * |
  2 | .  .  .  .  .  .  .  . |      2 | *  .  .  .  .  .  .  * |
  3 | .  .  .  .  .  .  .  . |      3 | *  .  .  .  .  .  .  * |
  4 | .  .  .  .  .  .  .  . |      4 | *  .  .  .  .  .  .  * |
  5 | .  .  .  .  .  .  .  . |      5 | *  .  .  .  .  .  .  * |
  6 | .  .  .  .  .  .  .  . |      6 | *  .  .  .  .  .  .  * |
  7 | .  .  o  .  .  .  <  . |      7 | *  .  o  *  *  *  *  * |
  8 | .  .  .  .  .  .  .  . |      8 | *  v  *  *  *  *  *  * |
    +------------------------+        +------------------------+
    ^ > v < robot    o token    # wall    * been here

   step  line
      1     2  while tokens remain      yes
      2     3  repeat 3                 round 1
      3     4  if token here            no
    ...
    495     4  if token here            no
    496     8  while wall ahead         no
    497    11  move                     to C8
    498     3  repeat 3                 round 3
    499     4  if token here            no
    500     8  while wall ahead         no
    501    11  move                     to B8
    502    13  turn left                faces south
=>  503     2  while tokens remain      yes

      1 | # Changes direction at each token and wall.
=>    2 | while tokens remain
      3 |   repeat 3
      4 |     if token here
      5 |       take
      6 |       turn left
      7 |     end
      8 |     while wall ahead
      9 |       turn right
     10 |     end
     11 |     move
     12 |   end
     13 |   turn left
     14 | end

Line 2: this loop never ends. At step 503, everything is as it was at step 31.
exit code 3
