// Which line of the program a report marks, and the listing around it.
import server/scenarios { CommandResult, run_command, write_file }
import ../drawings { in_full }
import ../main { expected_replay, with_tool }
import ../sources { lesson }

test "a long program is listed around its marked line, as it was typed" with scenarios {
  source = "Turn Left\nTURN RIGHT\n".repeat(7)
    + "move\n\tmove\t# past the token\n"
    + "turn left\n".repeat(14)
  expected = """
    Marked in 1 cave world from one.txt.
    Following the wall from the top left corner passes every token.

      collected every token  0
      crashed                0
      left tokens behind     1
      ran out of steps       0

      world 1: left tokens behind (30 steps)

    Here is world 1, where it left tokens behind.

    {expected_replay("long_listing")}

    Line 16: the robot walks away from the token on B1, and never takes it.

    """
  with_tool(() => {
    write_file("one.txt", in_full(">o.o/o"))
    write_file("long.robot", source)
    expect run_command("--in one.txt long.robot")
      == CommandResult { exit_code: 1, stdout: expected }
  })
}

test "at a tight limit, a program that circles the room is told that it never ends" with scenarios {
  source = """
    # Only goes round the edge.
    while tokens remain
      while not wall ahead
        move
        take
      end
      turn right
    end

    """
  expected = """
    Marked in 200 room worlds.
    There are no walls, apart from the edge.

      collected every token    5
      crashed                  0
      left tokens behind       0
      ran out of steps       195

    Here is the simplest world found where it ran out of steps.

    {expected_replay("round_the_edge")}

    Line 2: the program is still going after 60 steps. More wouldn't help, since this loop would never end.

    """
  with_tool(() => {
    expect run_command("-e room --worlds 200 --steps 60", input: source)
      == CommandResult { exit_code: 3, stdout: expected }
  })
}

test "an endless loop is marked before it has come round, or even been reached" with scenarios {
  source = "repeat 50\n  turn left\nend\nwhile tokens remain\n  turn left\nend\n"
  in_105 = """
    Marked in 1 cave world from lesson.txt.
    Following the wall from the top left corner passes every token.

      collected every token  0
      crashed                0
      left tokens behind     0
      ran out of steps       1

      world 1: ran out of steps (105 steps)

    Here is world 1, where it ran out of steps.

    {expected_replay("dizzy_for_105_steps")}

    Line 4: the program is still going after 105 steps. More wouldn't help, since this loop would never end.

    """
  in_60 = """
    Marked in 1 cave world from lesson.txt.
    Following the wall from the top left corner passes every token.

      collected every token  0
      crashed                0
      left tokens behind     0
      ran out of steps       1

      world 1: ran out of steps (60 steps)

    Here is world 1, where it ran out of steps.

    {expected_replay("dizzy_for_60_steps")}

    Line 4: the program is still going after 60 steps. More wouldn't help, since this loop would never end.

    """
  with_tool(() => {
    write_file("lesson.txt", lesson)
    expect run_command("--in lesson.txt --steps 105", input: source)
      == CommandResult { exit_code: 3, stdout: in_105 }
    expect run_command("--in lesson.txt --steps 60", input: source)
      == CommandResult { exit_code: 3, stdout: in_60 }
  })
}

test "a huge repeat is marked, and not the correct loop inside it" with scenarios {
  source = """
    # Keep going for ever.
    take
    repeat 1000000
      turn left
      while wall ahead
        turn right
      end
      move
      take
    end

    """
  expected = """
    Marked in 1 cave world from lesson.txt.
    Following the wall from the top left corner passes every token.

      collected every token  0
      crashed                0
      left tokens behind     0
      ran out of steps       1

      world 1: ran out of steps (10,000 steps)

    Here is world 1, where it ran out of steps.

    {expected_replay("huge_repeat")}

    Line 3: the program is still going after 10,000 steps. It might end if it had more.

    """
  with_tool(() => {
    write_file("lesson.txt", lesson)
    expect run_command("--in lesson.txt", input: source)
      == CommandResult { exit_code: 3, stdout: expected }
  })
}

test "of two repeats with as many rounds, the first is marked" with scenarios {
  expected = """
    Marked in 1 cave world from one.txt.
    Following the wall from the top left corner passes every token.

      collected every token  0
      crashed                0
      left tokens behind     0
      ran out of steps       1

      world 1: ran out of steps (70 steps)

    Here is world 1, where it ran out of steps.

    {expected_replay("tied_repeats")}

    Line 1: the program is still going after 70 steps. It might end if it had more.

    """
  with_tool(() => {
    write_file("one.txt", in_full(">o.o/o"))
    write_file("tie.robot", "repeat 30\n  turn left\nend\nrepeat 30\n  turn right\nend\n")
    expect run_command("--in one.txt --steps 70 tie.robot")
      == CommandResult { exit_code: 3, stdout: expected }
  })
}
