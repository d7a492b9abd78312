// The report on generated worlds: its counts, its example and the exit code.
import server/scenarios { CommandResult, run_command, write_file }
import ../../test/limits { modest_steps }
import ../main { expected_replay, hasty_crash, with_tool }
import ../sources { hasty_source }

test "a right answer passes" with scenarios {
  expected = """
    Marked in 1,000 cave worlds.
    Following the wall from the top left corner passes every token.

      collected every token  1,000
      crashed                    0
      left tokens behind         0
      ran out of steps           0

    """
  with_tool(() => {
    expect run_command("cave.robot --worlds 1000") == CommandResult { stdout: expected }
  })
}

test "a wrong answer gets a replay" with scenarios {
  expected = """
    Marked in 1,000 cave worlds.
    Following the wall from the top left corner passes every token.

      collected every token    208
      crashed                  430
      left tokens behind         0
      ran out of steps         362

    Here is the simplest world found where it crashed.

    {hasty_crash("C8")}

    """
  with_tool(() => {
    expect run_command("--worlds 1000", input: hasty_source.utf8_lossy())
      == CommandResult { exit_code: 1, stdout: expected }
  })
}

test "running out of steps has its own count and exit code" with scenarios {
  (source, line, exit_code) = each(
    ("repeat 8\nmove\nend", "  crashed                50\n", 1),
    ("", "  left tokens behind     50\n", 1),
    ("while tokens remain\nend", "  ran out of steps       50\n", 3),
  )
  with_tool(() => {
    result = run_command("--worlds 50 --steps {modest_steps}", input: source)
    expect result.stdout.contains(line) and result.exit_code == exit_code
  })
}

test "a program that ends too soon has its last statement marked" with scenarios {
  source = """
    # Forgets the square that it starts on.
    repeat 20
      if wall ahead
        turn right
      else
        move
        take
      end
    end

    """
  expected = """
    Marked in 300 wild worlds.
    Walls can be anywhere, but the robot can walk to every token.

      collected every token   27
      crashed                  0
      left tokens behind     273
      ran out of steps         0

    Here is the simplest world found where it left tokens behind.

    {expected_replay("roam_in_a_wild_world")}

    Line 2: the program ends after this, with a token still on F4.

    """
  with_tool(() => {
    write_file("roam.robot", source)
    expect run_command("-e wild --worlds 300 --seed 0 roam.robot")
      == CommandResult { exit_code: 1, stdout: expected }
  })
}

test "a program with no commands gets one picture, and no marked line" with scenarios {
  expected = """
    Marked in 1 room world.
    There are no walls, apart from the edge.

      collected every token  0
      crashed                0
      left tokens behind     1
      ran out of steps       0

    Here is the simplest world found where it left tokens behind.

    {expected_replay("empty_program")}

    The program has no commands, so the robot takes nothing.

    """
  with_tool(() => {
    write_file("empty.robot", "# I haven't started yet.\n")
    expect run_command("-e room --worlds 1 empty.robot")
      == CommandResult { exit_code: 1, stdout: expected }
  })
}

test "a corridor's report says that a token may be under the robot" with scenarios {
  with_tool(() => {
    result = run_command("-e corridor --worlds 50", input: "while not wall ahead\nmove\ntake\nend")
    expect ["^o", ">o", "vo", "<o"].any(cell => result.stdout.contains(" {cell}"))
    expect result.stdout.lines()[1].contains("under the robot")
  })
}

test "a wall follower that guesses its rounds is caught in 1,000 caves or more" with scenarios {
  set_time_limit(120s)
  source = """
    take
    repeat 100
      if not wall left
        turn left
      end
      if wall ahead
        turn right
        turn right
      else
        move
        take
      end
    end

    """
  example = """
    Here is the simplest world found where it left tokens behind.

    {expected_replay("guessed_rounds")}

    Line 2: the program ends after this, with a token still on A4.
    """
  in_10000 = """
    Marked in 10,000 cave worlds.
    Following the wall from the top left corner passes every token.

      collected every token   9,999
      crashed                     0
      left tokens behind          1
      ran out of steps            0

    {example}

    Saved as world 1 in caught.txt.

    """
  in_999 = """
    Marked in 999 cave worlds.
    Following the wall from the top left corner passes every token.

      collected every token  999
      crashed                  0
      left tokens behind       0
      ran out of steps         0

    """
  in_1000 = """
    Marked in 1,000 cave worlds.
    Following the wall from the top left corner passes every token.

      collected every token    999
      crashed                    0
      left tokens behind         1
      ran out of steps           0

    {example}

    Already saved as world 1 in caught.txt.

    """
  with_tool(() => {
    expect run_command("--save caught.txt", input: source)
      == CommandResult { exit_code: 1, stdout: in_10000 }
    expect run_command("--worlds 999", input: source) == CommandResult { stdout: in_999 }
    expect run_command("--worlds 1000 --seed 7 --save caught.txt", input: source)
      == CommandResult { exit_code: 1, stdout: in_1000 }
  })
}

// test/reports.sh expects the same reports from the built program.
const saved_reports = embed "../../test/reports/"
const homework = embed "../../bench/homework/"

test "the saved reports are the ones that are made without vectors" with scenarios {
  set_time_limit(120s)
  (file_name, saved) = saved_reports[each(0..saved_reports.size)]
  name = file_name.trim_suffix(".txt")
  (_, source) = homework.first_where(file => file.0 == "{name}.robot") else panic("no homework")
  with_tool(() => {
    result = run_command("-e {name.cut('-').0} --worlds 20000", input: source.utf8_lossy())
    expect "{result.stdout}exit code {result.exit_code}\n" == saved.utf8_lossy()
  })
}
