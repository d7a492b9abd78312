    At the start                      After step 16
      A  B  C  D  E  F  G  H            A  B  C  D  E  F  G  H
    +------------------------+        +------------------------+
  1 | >  o  .  o  .  .  .  . |      1 | *  o  >  o  .  .  .  . |
  2 | o  .  .  .  .  .  .  . |      2 | o  .  .  .  .  .  .  . |
  3 | .  .  .  .  .  .  .  . |      3 | .  .  .  .  .  .  .  . |
  4 | .  .  .  .  .  .  .  . |      4 | .  .  .  .  .  .  .  . |
  5 | .  .  .  .  .  .  .  . |      5 | .  .  .  .  .  .  .  . |
  6 | .  .  .  .  .  .  .  . |      6 | .  .  .  .  .  .  .  . |
  7 | .  .  .  .  .  .  .  . |      7 | .  .  .  .  .  .  .  . |
  8 | .  .  .  .  .  .  .  . |      8 | .  .  .  .  .  .  .  . |
    +------------------------+        +------------------------+
    ^ > v < robot    o token    # wall    * been here

   step  line
      1     1  turn left                faces north
      2     2  turn right               faces east
      3     3  turn left                faces north
    ...
      8     8  turn right               faces east
      9     9  turn left                faces north
     10    10  turn right               faces east
     11    11  turn left                faces north
     12    12  turn right               faces east
     13    13  turn left                faces north
     14    14  turn right               faces east
     15    15  move                     to B1
=>   16    16  move                     to C1

    ...
      4 | TURN RIGHT
      5 | Turn Left
      6 | TURN RIGHT
      7 | Turn Left
      8 | TURN RIGHT
      9 | Turn Left
     10 | TURN RIGHT
     11 | Turn Left
     12 | TURN RIGHT
     13 | Turn Left
     14 | TURN RIGHT
     15 | move
=>   16 |     move    # past the token
     17 | turn left
     18 | turn left
     19 | turn left
     20 | turn left
     21 | turn left
     22 | turn left
     23 | turn left
     24 | turn left
     25 | turn left
     26 | turn left
     27 | turn left
     28 | turn left
    ...
