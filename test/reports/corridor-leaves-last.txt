Marked in 20,000 corridor worlds.
Every token is under the robot or straight ahead, before the first wall.

  collected every token  11,389
  crashed                     0
  left tokens behind      8,611
  ran out of steps            0

Here is the simplest world found where it left tokens behind.

    At the start                      After step 1
      A  B  C  D  E  F  G  H            A  B  C  D  E  F  G  H
    +------------------------+        +------------------------+
  1 | .  .  .  .  .  .  .  . |      1 | .  .  .  .  .  .  .  . |
  2 | .  .  .  .  .  .  .  . |      2 | .  .  .  .  .  .  .  . |
  3 | <o .  .  .  .  .  .  . |      3 | <o .  .  .  .  .  .  . |
  4 | .  .  .  .  .  .  .  . |      4 | .  .  .  .  .  .  .  . |
  5 | .  .  .  .  .  .  .  . |      5 | .  .  .  .  .  .  .  . |
  6 | .  .  .  .  .  .  .  . |      6 | .  .  .  .  .  .  .  . |
  7 | .  .  .  .  .  .  .  . |      7 | .  .  .  .  .  .  .  . |
  8 | .  .  .  .  .  .  .  . |      8 | .  .  .  .  .  .  .  . |
    +------------------------+        +------------------------+
    ^ > v < robot    o token    # wall    * been here

   step  line
=>    1     2  while not wall ahead     no

      1 | # Forgets the last square.
=>    2 | while not wall ahead
      3 |   take
      4 |   move
      5 | end

Line 2: the program ends after this, with a token still on A3.
exit code 1
