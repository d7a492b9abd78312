// Which line of the program a report marks, and the listing around it.
import server/scenarios { CommandResult, run_command, write_file }
import ../drawings { in_full }
import ../main { expected_replay, with_tool }

test "a long program is listed around its marked line, as it was typed" with scenarios {
  source = "Turn Left\nTURN RIGHT\n".repeat(7)
    + "move\n\tmove\t# past the token\n"
    + "turn left\n".repeat(14)
  expected = """
    Marked in 1 cave world from one.txt.
    Following the wall from the top left corner passes every token.

      collected every token  0
      crashed                0
      left tokens behind     1
      ran out of steps       0

      world 1: left tokens behind (30 steps)

    Here is world 1, where it left tokens behind.

    {expected_replay("long_listing")}

    Line 16: the robot walks away from the token on B1, and never takes it.

    """
  with_tool(() => {
    write_file("one.txt", in_full(">o.o/o"))
    write_file("long.robot", source)
    expect run_command("--in one.txt long.robot")
      == CommandResult { exit_code: 1, stdout: expected }
  })
}

test "of two repeats with as many rounds, the first is marked" with scenarios {
  expected = """
    Marked in 1 cave world from one.txt.
    Following the wall from the top left corner passes every token.

      collected every token  0
      crashed                0
      left tokens behind     0
      ran out of steps       1

      world 1: ran out of steps (70 steps)

    Here is world 1, where it ran out of steps.

    {expected_replay("tied_repeats")}

    Line 1: the program is still going after 70 steps. It might end if it had more.

    """
  with_tool(() => {
    write_file("one.txt", in_full(">o.o/o"))
    write_file("tie.robot", "repeat 30\n  turn left\nend\nrepeat 30\n  turn right\nend\n")
    expect run_command("--in one.txt --steps 70 tie.robot")
      == CommandResult { exit_code: 3, stdout: expected }
  })
}
