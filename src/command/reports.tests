// The report on generated worlds: its counts, its example and the exit code.
import server/scenarios { CommandResult, run_command, write_file }
import ../main { expected_replay, with_tool }

test "a program that ends too soon has its last statement marked" with scenarios {
  source = """
    # Forgets the square that it starts on.
    repeat 20
      if wall ahead
        turn right
      else
        move
        take
      end
    end

    """
  expected = """
    Marked in 300 wild worlds.
    Walls can be anywhere, but the robot can walk to every token.

      collected every token   27
      crashed                  0
      left tokens behind     273
      ran out of steps         0

    Here is the simplest world found where it left tokens behind.

    {expected_replay("roam_in_a_wild_world")}

    Line 2: the program ends after this, with a token still on F4.

    """
  with_tool(() => {
    write_file("roam.robot", source)
    expect run_command("-e wild --worlds 300 --seed 0 roam.robot")
      == CommandResult { exit_code: 1, stdout: expected }
  })
}

test "a program with no commands gets one picture, and no marked line" with scenarios {
  expected = """
    Marked in 1 room world.
    There are no walls, apart from the edge.

      collected every token  0
      crashed                0
      left tokens behind     1
      ran out of steps       0

    Here is the simplest world found where it left tokens behind.

    {expected_replay("empty_program")}

    The program has no commands, so the robot takes nothing.

    """
  with_tool(() => {
    write_file("empty.robot", "# I haven't started yet.\n")
    expect run_command("-e room --worlds 1 empty.robot")
      == CommandResult { exit_code: 1, stdout: expected }
  })
}
