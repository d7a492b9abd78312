    At the start
      A  B  C  D  E  F  G  H
    +------------------------+
  1 | .  .  .  .  .  .  .  . |
  2 | .  .  .  .  .  .  .  . |
  3 | .  .  .  .  .  .  .  . |
  4 | .  .  .  .  .  .  .  . |
  5 | .  .  .  .  .  .  .  . |
  6 | .  .  .  .  v  .  .  . |
  7 | .  .  .  .  .  .  .  . |
  8 | .  .  .  .  .  .  .  o |
    +------------------------+
    ^ > v < robot    o token    # wall    * been here
