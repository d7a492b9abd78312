    At the start                      After step 33
      A  B  C  D  E  F  G  H            A  B  C  D  E  F  G  H
    +------------------------+        +------------------------+
  1 | >  .  .  .  .  .  .  . |      1 | *  *  *  *  *  *  *  v |
  2 | .  .  .  .  .  .  .  # |      2 | .  .  .  .  .  .  .  # |
  3 | .  .  .  .  .  .  .  . |      3 | .  .  .  .  .  .  .  . |
  4 | .  .  .  .  .  .  .  . |      4 | .  .  .  .  .  .  .  . |
  5 | .  .  .  .  .  .  .  o |      5 | .  .  .  .  .  .  .  o |
  6 | .  .  .  .  .  .  .  . |      6 | .  .  .  .  .  .  .  . |
  7 | .  .  .  .  .  .  .  . |      7 | .  .  .  .  .  .  .  . |
  8 | .  .  .  .  .  .  .  . |      8 | .  .  .  .  .  .  .  . |
    +------------------------+        +------------------------+
    ^ > v < robot    o token    # wall    * been here
