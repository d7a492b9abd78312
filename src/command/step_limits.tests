// What --steps does, and which world is shown when the limit is tight.
import server/scenarios { CommandResult, read_file, read_file_bytes, run_command, write_file }
import ../answers { corridor_source }
import ../drawings { in_full }
import ../exercise { Exercise }
import ../interpreter
import ../../test/limits { TightLimit }
import ../main { expected_replay, hasty_crash, with_tool }
import ../quickest { fewest_steps }
import ../../test/random_programs { any_program }
import ../sources { hasty_source }
import ../world_file

test "a limit that's out of range is told the range" with scenarios {
  refusal = "robot-marker: --steps: must be from 1 to 4294967295 (see --help)\n"
  with_tool(() => {
    for steps in ["0", "-1", "4294967296"] {
      expect run_command("--steps {steps}", input: "take\n")
        == CommandResult { exit_code: 2, stderr: refusal }
    }
  })
}

test "a limit of 1 is 1 step" with scenarios {
  expected = """
    Marked in 1 cave world from here.txt.
    Following the wall from the top left corner passes every token.

      collected every token  0
      crashed                0
      left tokens behind     0
      ran out of steps       1

      world 1: ran out of steps (1 step)

    Here is world 1, where it ran out of steps.

    {expected_replay("take_for_1_step")}

    Line 1: the program is still going after 1 step. It might end if it had more.

    """
  with_tool(() => {
    write_file("here.txt", in_full(">").replace(">", ">o"))
    expect run_command("--in here.txt --steps 1", input: "take\nturn left\n")
      == CommandResult { exit_code: 3, stdout: expected }
  })
}

test "the corridor's right answer passes in 23 steps, and not in 22" with scenarios {
  set_time_limit(120s)
  in_23 = """
    Marked in 10,000 corridor worlds.
    Every token is under the robot or straight ahead, before the first wall.

      collected every token  10,000
      crashed                     0
      left tokens behind          0
      ran out of steps            0

    """
  in_22 = """
    Marked in 10,000 corridor worlds.
    Every token is under the robot or straight ahead, before the first wall.

      collected every token   8,680
      crashed                     0
      left tokens behind          0
      ran out of steps        1,320

    Here is the simplest world found where it ran out of steps.

    {expected_replay("corridor_answer_for_22_steps")}

    Line 3: the program is still going after 22 steps. It might end if it had more.

    """
  with_tool(() => {
    expect run_command("-e corridor --steps 23", input: corridor_source)
      == CommandResult { stdout: in_23 }
    expect run_command("-e corridor --steps 22", input: corridor_source)
      == CommandResult { exit_code: 3, stdout: in_22 }
  })
}

test "a program that needs one more step has run out, even with every token taken" with scenarios {
  expected = """
    Marked in 200 cave worlds.
    Following the wall from the top left corner passes every token.

      collected every token  151
      crashed                  0
      left tokens behind       0
      ran out of steps        49

    Here is the simplest world found where it ran out of steps.

    {expected_replay("cave_answer_for_250_steps")}

    Line 5: the program is still going after 250 steps. It might end if it had more.

    """
  with_tool(() => {
    expect run_command("--worlds 200 --steps 250 cave.robot")
      == CommandResult { exit_code: 3, stdout: expected }
  })
}

test "a saved world runs out of steps at 32, and crashes on the last of 33" with scenarios {
  in_32 = """
    Marked in 2 cave worlds from two.txt.
    Following the wall from the top left corner passes every token.

      collected every token  1
      crashed                0
      left tokens behind     0
      ran out of steps       1

      world 1: collected every token (10 steps)
      world 2: ran out of steps (32 steps)

    Here is world 2, where it ran out of steps.

    {expected_replay("hasty_for_32_steps")}

    Line 3: the program is still going after 32 steps. It might end if it had more.

    Saved as world 1 in caught.txt.

    """
  in_33 = """
    Marked in 1 cave world from caught.txt.
    Following the wall from the top left corner passes every token.

      collected every token  0
      crashed                1
      left tokens behind     0
      ran out of steps       0

      world 1: crashed (33 steps)

    Here is world 1, where it crashed.

    {hasty_crash("H5")}

    """
  with_tool(() => {
    write_file("two.txt", "{in_full(">.o")}\n{in_full(">/.......#///.......o")}")
    expect run_command("--in two.txt --steps 32 --save caught.txt", input: hasty_source)
      == CommandResult { exit_code: 3, stdout: in_32 }
    expect run_command("--in caught.txt --steps 33", input: hasty_source)
      == CommandResult { exit_code: 1, stdout: in_33 }
  })
}

test "a generated world that one step can solve is found among those that it can't" with scenarios {
  expected = """
    Marked in 2,000 wild worlds.
    Walls can be anywhere, but the robot can walk to every token.

      collected every token      0
      crashed                  556
      left tokens behind     1,444
      ran out of steps           0

    Here is the simplest world found where it left tokens behind.

    {expected_replay("one_move")}

    Line 1: the robot walks away from the token on H3, and never takes it.

    """
  with_tool(() => {
    write_file("step.robot", "move\n")
    expect run_command("-e wild --worlds 2000 --steps 1 step.robot")
      == CommandResult { exit_code: 1, stdout: expected }
  })
}

test "a world that can't be solved within the limit is counted, but not shown or saved"
    with scenarios {
  expected = """
    Marked in 2 cave worlds from two.txt.
    Following the wall from the top left corner passes every token.

      collected every token  0
      crashed                0
      left tokens behind     0
      ran out of steps       2

      world 1: ran out of steps (2 steps)
      world 2: ran out of steps (2 steps)

    No world is shown, since no way was found to solve a failing one in 2 steps.

    """
  (far, near) = (in_full(">..o"), in_full(">.o"))
  with_tool(() => {
    write_file("two.txt", "{far}\n{near}")
    expect run_command("--in two.txt --steps 2 --save kept.txt cave.robot")
      == CommandResult { exit_code: 3, stdout: expected }
    expect read_file("kept.txt") is none

    expect run_command("--in two.txt --steps 3 --save kept.txt cave.robot").stdout
      .contains("Here is world 2, where it ran out of steps.")
    expect run_command("--in two.txt --steps 4 --save kept.txt cave.robot").stdout
      .contains("Here is world 1, where it ran out of steps.")
    expect read_file("kept.txt") == "{near}\n{far}"
  })
}

test "a drawn world that can't be solved in time is passed over, and isn't saved" with scenarios {
  in_3 = """
    Marked in 2 cave worlds from two.txt.
    Following the wall from the top left corner passes every token.

      collected every token  0
      crashed                0
      left tokens behind     0
      ran out of steps       2

      world 1: ran out of steps (3 steps)
      world 2: ran out of steps (3 steps)

    Here is world 2, where it ran out of steps.

    {expected_replay("walk_for_3_steps")}

    Line 2: the program is still going after 3 steps. It might end if it had more.

    Saved as world 1 in kept.txt.

    """
  in_2 = """
    Marked in 2 cave worlds from two.txt.
    Following the wall from the top left corner passes every token.

      collected every token  0
      crashed                0
      left tokens behind     0
      ran out of steps       2

      world 1: ran out of steps (2 steps)
      world 2: ran out of steps (2 steps)

    No world is shown, since no way was found to solve a failing one in 2 steps.

    """
  (far, near) = (in_full(">..o"), in_full(">.o"))
  with_tool(() => {
    write_file("two.txt", "{far}\n{near}")
    write_file("kept.txt", "")
    write_file("walk.robot", "take\nwhile tokens remain\n  move\n  take\nend\n")
    expect run_command("--in two.txt --steps 3 --save kept.txt walk.robot")
      == CommandResult { exit_code: 3, stdout: in_3 }
    expect read_file("kept.txt") == near

    expect run_command("--in two.txt --steps 2 --save kept.txt walk.robot")
      == CommandResult { exit_code: 3, stdout: in_2 }
    expect read_file("kept.txt") == near
  })
}

test "at a tight limit, the drawn world that's shown is the first failure that can be solved" (
  seed: u64,
  exercise: Exercise,
  max_steps: TightLimit,
) with scenarios {
  sample = any_program(seed)
  worlds = List.filled_by(6, number => exercise.generate(seed, number))
  var bytes = List<u8>()
  for world in worlds { bytes = world_file.with_world(bytes, world) }
  expected = worlds.first_where(world => {
    interpreter.run(sample.statements, world, max_steps).outcome != :collected
      and fewest_steps(world, max_steps) is not none
  })

  with_tool(() => {
    write_file("six.txt", bytes)
    options = "-e {exercise.name} --steps {max_steps} --in six.txt --save shown.txt"
    _ = run_command(options, input: sample.source)
    expect read_file_bytes("shown.txt") == expected.map(world => world_file.with_world([], world))
  })
}
