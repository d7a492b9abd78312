import ./drawings { drawn }

expect square_name(0) == "A1" and square_name(10) == "C2" and square_name(63) == "H8"

test "a token shows under the robot, and over its trail" {
  start = drawn(">.o#///////.......o")
  moved = Robot { square: 2, facing: :south, tokens_left: start.tokens }
  expected = """
    |    Before                            After
    |      A  B  C  D  E  F  G  H            A  B  C  D  E  F  G  H
    |    +------------------------+        +------------------------+
    |  1 | >  .  o  #  .  .  .  . |      1 | *  *  vo #  .  .  .  . |
    |  2 | .  .  .  .  .  .  .  . |      2 | .  .  .  .  .  .  .  . |
    |  3 | .  .  .  .  .  .  .  . |      3 | .  .  .  .  .  .  .  . |
    |  4 | .  .  .  .  .  .  .  . |      4 | .  .  .  .  .  .  .  . |
    |  5 | .  .  .  .  .  .  .  . |      5 | .  .  .  .  .  .  .  . |
    |  6 | .  .  .  .  .  .  .  . |      6 | .  .  .  .  .  .  .  . |
    |  7 | .  .  .  .  .  .  .  . |      7 | .  .  .  .  .  .  .  . |
    |  8 | .  .  .  .  .  .  .  o |      8 | .  .  .  .  .  .  .  o |
    |    +------------------------+        +------------------------+
    """
  text = side_by_side([
    Frame { title: "Before", walls: start.walls, robot: Robot.at_start(start) },
    Frame { title: "After", walls: start.walls, robot: moved, trail: 0b111 | (1 << 63) },
  ])
  expect text.lines() == expected.lines().map(line => line.trim_prefix("|"))
}
