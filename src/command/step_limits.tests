// What --steps does, and which world is shown when the limit is tight.
import server/scenarios { CommandResult, read_file, run_command, write_file }
import ../drawings { in_full }
import ../main { expected_replay, with_tool }

test "a generated world that one step can solve is found among those that it can't" with scenarios {
  expected = """
    Marked in 2,000 wild worlds.
    Walls can be anywhere, but the robot can walk to every token.

      collected every token      0
      crashed                  556
      left tokens behind     1,444
      ran out of steps           0

    Here is the simplest world found where it left tokens behind.

    {expected_replay("one_move")}

    Line 1: the robot walks away from the token on H3, and never takes it.

    """
  with_tool(() => {
    write_file("step.robot", "move\n")
    expect run_command("-e wild --worlds 2000 --steps 1 step.robot")
      == CommandResult { exit_code: 1, stdout: expected }
  })
}

test "a drawn world that can't be solved in time is passed over, and isn't saved" with scenarios {
  in_3 = """
    Marked in 2 cave worlds from two.txt.
    Following the wall from the top left corner passes every token.

      collected every token  0
      crashed                0
      left tokens behind     0
      ran out of steps       2

      world 1: ran out of steps (3 steps)
      world 2: ran out of steps (3 steps)

    Here is world 2, where it ran out of steps.

    {expected_replay("walk_for_3_steps")}

    Line 2: the program is still going after 3 steps. It might end if it had more.

    Saved as world 1 in kept.txt.

    """
  in_2 = """
    Marked in 2 cave worlds from two.txt.
    Following the wall from the top left corner passes every token.

      collected every token  0
      crashed                0
      left tokens behind     0
      ran out of steps       2

      world 1: ran out of steps (2 steps)
      world 2: ran out of steps (2 steps)

    No world is shown, since no way was found to solve a failing one in 2 steps.

    """
  (far, near) = (in_full(">..o"), in_full(">.o"))
  with_tool(() => {
    write_file("two.txt", "{far}\n{near}")
    write_file("kept.txt", "")
    write_file("walk.robot", "take\nwhile tokens remain\n  move\n  take\nend\n")
    expect run_command("--in two.txt --steps 3 --save kept.txt walk.robot")
      == CommandResult { exit_code: 3, stdout: in_3 }
    expect read_file("kept.txt") == near

    expect run_command("--in two.txt --steps 2 --save kept.txt walk.robot")
      == CommandResult { exit_code: 3, stdout: in_2 }
    expect read_file("kept.txt") == near
  })
}
