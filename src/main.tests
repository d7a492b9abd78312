// These tests run the real main on a simulated machine.
import server/scenarios { CommandResult, read_file, read_file_bytes, run_command, write_file }
import ./answers { cave_source, corridor_source }
import ./drawings { in_full }
import ./interpreter
import ../test/limits { TightLimit, modest_steps }
import ./quickest { fewest_steps }
import ../test/random_programs { any_program }
import ./sources { hasty_source, lesson }
import ./world_file

pub fn with_tool(scene: fn()) {
  scenarios.run(main, autostart: false, files: [("cave.robot", cave_source.utf8_lossy())], scene)
}

const replays = embed "../test/replays/"

// Returns the middle of a report, from test/replays/: its pictures, its steps and its listing.
pub fn expected_replay(name: Str) -> Text {
  (_, bytes) = replays.first_where(file => file.0 == "{name}.txt") else panic("no such replay")
  bytes.utf8_lossy().trim_suffix("\n")
}

// examples/hasty.robot crashes alike with its token on C8 or H5, so only the pictures differ.
pub fn hasty_crash(token: Str) -> Text {
  """
    {expected_replay("hasty_token_on_{token}")}

    {expected_replay("hasty_crash")}

    Line 7: the robot moves south from H1, and hits a wall.
    """
}

test "a right answer passes" with scenarios {
  expected = """
    Marked in 1,000 cave worlds.
    Following the wall from the top left corner passes every token.

      collected every token  1,000
      crashed                    0
      left tokens behind         0
      ran out of steps           0

    """
  with_tool(() => {
    expect run_command("cave.robot --worlds 1000") == CommandResult { stdout: expected }
  })
}

test "a wrong answer gets a replay" with scenarios {
  expected = """
    Marked in 1,000 cave worlds.
    Following the wall from the top left corner passes every token.

      collected every token    208
      crashed                  430
      left tokens behind         0
      ran out of steps         362

    Here is the simplest world found where it crashed.

    {hasty_crash("C8")}

    """
  with_tool(() => {
    expect run_command("--worlds 1000", input: hasty_source.utf8_lossy())
      == CommandResult { exit_code: 1, stdout: expected }
  })
}

test "running out of steps has its own count and exit code" with scenarios {
  (source, line, exit_code) = each(
    ("repeat 8\nmove\nend", "  crashed                50\n", 1),
    ("", "  left tokens behind     50\n", 1),
    ("while tokens remain\nend", "  ran out of steps       50\n", 3),
  )
  with_tool(() => {
    result = run_command("--worlds 50 --steps {modest_steps}", input: source)
    expect result.stdout.contains(line) and result.exit_code == exit_code
  })
}

test "a corridor's report says that a token may be under the robot" with scenarios {
  with_tool(() => {
    result = run_command("-e corridor --worlds 50", input: "while not wall ahead\nmove\ntake\nend")
    expect ["^o", ">o", "vo", "<o"].any(cell => result.stdout.contains(" {cell}"))
    expect result.stdout.lines()[1].contains("under the robot")
  })
}

test "what can't be marked exits with 2" with scenarios {
  with_tool(() => {
    expect run_command("x")
      == CommandResult { exit_code: 2, stderr: "robot-marker: \"x\": no such file or folder\n" }
    expect run_command("", input: "move\nrepeat 2\nmove") == CommandResult {
      exit_code: 2,
      stderr: "robot-marker: line 2: this line needs an end further down\n",
    }

    expect run_command("cave.robot --worlds 72057594037927937").exit_code == 2
    for option in ["--worlds 0", "--steps 0", "--steps 4294967296", "--seed -1", "-e moon"] {
      result = run_command("cave.robot {option}")
      expect result.exit_code == 2 and result.stdout == ""
    }
  })
}

// test/reports.sh expects the same reports from the built program.
const saved_reports = embed "../test/reports/"
const homework = embed "../bench/homework/"

test "the saved reports are the ones that are made without vectors" with scenarios {
  set_time_limit(120s)
  (file_name, saved) = saved_reports[each(0..saved_reports.size)]
  name = file_name.trim_suffix(".txt")
  (_, source) = homework.first_where(file => file.0 == "{name}.robot") else panic("no homework")
  with_tool(() => {
    result = run_command("-e {name.cut('-').0} --worlds 20000", input: source.utf8_lossy())
    expect "{result.stdout}exit code {result.exit_code}\n" == saved.utf8_lossy()
  })
}

test "the corridor's right answer passes in 23 steps, and not in 22" with scenarios {
  set_time_limit(120s)
  in_23 = """
    Marked in 10,000 corridor worlds.
    Every token is under the robot or straight ahead, before the first wall.

      collected every token  10,000
      crashed                     0
      left tokens behind          0
      ran out of steps            0

    """
  in_22 = """
    Marked in 10,000 corridor worlds.
    Every token is under the robot or straight ahead, before the first wall.

      collected every token   8,680
      crashed                     0
      left tokens behind          0
      ran out of steps        1,320

    Here is the simplest world found where it ran out of steps.

    {expected_replay("corridor_answer_for_22_steps")}

    Line 3: the program is still going after 22 steps. It might end if it had more.

    """
  with_tool(() => {
    expect run_command("-e corridor --steps 23", input: corridor_source)
      == CommandResult { stdout: in_23 }
    expect run_command("-e corridor --steps 22", input: corridor_source)
      == CommandResult { exit_code: 3, stdout: in_22 }
  })
}

test "a program that needs one more step has run out, even with every token taken" with scenarios {
  expected = """
    Marked in 200 cave worlds.
    Following the wall from the top left corner passes every token.

      collected every token  151
      crashed                  0
      left tokens behind       0
      ran out of steps        49

    Here is the simplest world found where it ran out of steps.

    {expected_replay("cave_answer_for_250_steps")}

    Line 5: the program is still going after 250 steps. It might end if it had more.

    """
  with_tool(() => {
    expect run_command("--worlds 200 --steps 250 cave.robot")
      == CommandResult { exit_code: 3, stdout: expected }
  })
}

test "a saved world runs out of steps at 32, and crashes on the last of 33" with scenarios {
  in_32 = """
    Marked in 2 cave worlds from two.txt.
    Following the wall from the top left corner passes every token.

      collected every token  1
      crashed                0
      left tokens behind     0
      ran out of steps       1

      world 1: collected every token (10 steps)
      world 2: ran out of steps (32 steps)

    Here is world 2, where it ran out of steps.

    {expected_replay("hasty_for_32_steps")}

    Line 3: the program is still going after 32 steps. It might end if it had more.

    Saved as world 1 in caught.txt.

    """
  in_33 = """
    Marked in 1 cave world from caught.txt.
    Following the wall from the top left corner passes every token.

      collected every token  0
      crashed                1
      left tokens behind     0
      ran out of steps       0

      world 1: crashed (33 steps)

    Here is world 1, where it crashed.

    {hasty_crash("H5")}

    """
  with_tool(() => {
    write_file("two.txt", "{in_full(">.o")}\n{in_full(">/.......#///.......o")}")
    expect run_command("--in two.txt --steps 32 --save caught.txt", input: hasty_source)
      == CommandResult { exit_code: 3, stdout: in_32 }
    expect run_command("--in caught.txt --steps 33", input: hasty_source)
      == CommandResult { exit_code: 1, stdout: in_33 }
  })
}

test "a limit of 1 is 1 step" with scenarios {
  expected = """
    Marked in 1 cave world from here.txt.
    Following the wall from the top left corner passes every token.

      collected every token  0
      crashed                0
      left tokens behind     0
      ran out of steps       1

      world 1: ran out of steps (1 step)

    Here is world 1, where it ran out of steps.

    {expected_replay("take_for_1_step")}

    Line 1: the program is still going after 1 step. It might end if it had more.

    """
  with_tool(() => {
    write_file("here.txt", in_full(">").replace(">", ">o"))
    expect run_command("--in here.txt --steps 1", input: "take\nturn left\n")
      == CommandResult { exit_code: 3, stdout: expected }
  })
}

test "a limit that's out of range is told the range" with scenarios {
  refusal = "robot-marker: --steps: must be from 1 to 4294967295 (see --help)\n"
  with_tool(() => {
    for steps in ["0", "-1", "4294967296"] {
      expect run_command("--steps {steps}", input: "take\n")
        == CommandResult { exit_code: 2, stderr: refusal }
    }
  })
}

test "a world that can't be solved within the limit is counted, but not shown or saved"
    with scenarios {
  expected = """
    Marked in 2 cave worlds from two.txt.
    Following the wall from the top left corner passes every token.

      collected every token  0
      crashed                0
      left tokens behind     0
      ran out of steps       2

      world 1: ran out of steps (2 steps)
      world 2: ran out of steps (2 steps)

    No world is shown, since no way was found to solve a failing one in 2 steps.

    """
  (far, near) = (in_full(">..o"), in_full(">.o"))
  with_tool(() => {
    write_file("two.txt", "{far}\n{near}")
    expect run_command("--in two.txt --steps 2 --save kept.txt cave.robot")
      == CommandResult { exit_code: 3, stdout: expected }
    expect read_file("kept.txt") is none

    expect run_command("--in two.txt --steps 3 --save kept.txt cave.robot").stdout
      .contains("Here is world 2, where it ran out of steps.")
    expect run_command("--in two.txt --steps 4 --save kept.txt cave.robot").stdout
      .contains("Here is world 1, where it ran out of steps.")
    expect read_file("kept.txt") == "{near}\n{far}"
  })
}

test "at a tight limit, the drawn world that's shown is the first failure that can be solved" (
  seed: u64,
  exercise: Exercise,
  max_steps: TightLimit,
) with scenarios {
  sample = any_program(seed)
  worlds = List.filled_by(6, number => exercise.generate(seed, number))
  var bytes = List<u8>()
  for world in worlds { bytes = world_file.with_world(bytes, world) }
  expected = worlds.first_where(world => {
    interpreter.run(sample.statements, world, max_steps).outcome != :collected
      and fewest_steps(world, max_steps) is not none
  })

  with_tool(() => {
    write_file("six.txt", bytes)
    options = "-e {exercise.name} --steps {max_steps} --in six.txt --save shown.txt"
    _ = run_command(options, input: sample.source)
    expect read_file_bytes("shown.txt") == expected.map(world => world_file.with_world([], world))
  })
}

test "at a tight limit, a program that circles the room is told that it never ends" with scenarios {
  source = """
    # Only goes round the edge.
    while tokens remain
      while not wall ahead
        move
        take
      end
      turn right
    end

    """
  expected = """
    Marked in 200 room worlds.
    There are no walls, apart from the edge.

      collected every token    5
      crashed                  0
      left tokens behind       0
      ran out of steps       195

    Here is the simplest world found where it ran out of steps.

    {expected_replay("round_the_edge")}

    Line 2: the program is still going after 60 steps. More wouldn't help, since this loop would never end.

    """
  with_tool(() => {
    expect run_command("-e room --worlds 200 --steps 60", input: source)
      == CommandResult { exit_code: 3, stdout: expected }
  })
}

test "an endless loop is marked before it has come round, or even been reached" with scenarios {
  source = "repeat 50\n  turn left\nend\nwhile tokens remain\n  turn left\nend\n"
  in_105 = """
    Marked in 1 cave world from lesson.txt.
    Following the wall from the top left corner passes every token.

      collected every token  0
      crashed                0
      left tokens behind     0
      ran out of steps       1

      world 1: ran out of steps (105 steps)

    Here is world 1, where it ran out of steps.

    {expected_replay("dizzy_for_105_steps")}

    Line 4: the program is still going after 105 steps. More wouldn't help, since this loop would never end.

    """
  in_60 = """
    Marked in 1 cave world from lesson.txt.
    Following the wall from the top left corner passes every token.

      collected every token  0
      crashed                0
      left tokens behind     0
      ran out of steps       1

      world 1: ran out of steps (60 steps)

    Here is world 1, where it ran out of steps.

    {expected_replay("dizzy_for_60_steps")}

    Line 4: the program is still going after 60 steps. More wouldn't help, since this loop would never end.

    """
  with_tool(() => {
    write_file("lesson.txt", lesson)
    expect run_command("--in lesson.txt --steps 105", input: source)
      == CommandResult { exit_code: 3, stdout: in_105 }
    expect run_command("--in lesson.txt --steps 60", input: source)
      == CommandResult { exit_code: 3, stdout: in_60 }
  })
}

test "a huge repeat is marked, and not the correct loop inside it" with scenarios {
  source = """
    # Keep going for ever.
    take
    repeat 1000000
      turn left
      while wall ahead
        turn right
      end
      move
      take
    end

    """
  expected = """
    Marked in 1 cave world from lesson.txt.
    Following the wall from the top left corner passes every token.

      collected every token  0
      crashed                0
      left tokens behind     0
      ran out of steps       1

      world 1: ran out of steps (10,000 steps)

    Here is world 1, where it ran out of steps.

    {expected_replay("huge_repeat")}

    Line 3: the program is still going after 10,000 steps. It might end if it had more.

    """
  with_tool(() => {
    write_file("lesson.txt", lesson)
    expect run_command("--in lesson.txt", input: source)
      == CommandResult { exit_code: 3, stdout: expected }
  })
}

test "a wall follower that guesses its rounds is caught in 1,000 caves or more" with scenarios {
  set_time_limit(120s)
  source = """
    take
    repeat 100
      if not wall left
        turn left
      end
      if wall ahead
        turn right
        turn right
      else
        move
        take
      end
    end

    """
  example = """
    Here is the simplest world found where it left tokens behind.

    {expected_replay("guessed_rounds")}

    Line 2: the program ends after this, with a token still on A4.
    """
  in_10000 = """
    Marked in 10,000 cave worlds.
    Following the wall from the top left corner passes every token.

      collected every token   9,999
      crashed                     0
      left tokens behind          1
      ran out of steps            0

    {example}

    Saved as world 1 in caught.txt.

    """
  in_999 = """
    Marked in 999 cave worlds.
    Following the wall from the top left corner passes every token.

      collected every token  999
      crashed                  0
      left tokens behind       0
      ran out of steps         0

    """
  in_1000 = """
    Marked in 1,000 cave worlds.
    Following the wall from the top left corner passes every token.

      collected every token    999
      crashed                    0
      left tokens behind         1
      ran out of steps           0

    {example}

    Already saved as world 1 in caught.txt.

    """
  with_tool(() => {
    expect run_command("--save caught.txt", input: source)
      == CommandResult { exit_code: 1, stdout: in_10000 }
    expect run_command("--worlds 999", input: source) == CommandResult { stdout: in_999 }
    expect run_command("--worlds 1000 --seed 7 --save caught.txt", input: source)
      == CommandResult { exit_code: 1, stdout: in_1000 }
  })
}
