// These tests run the real main on a simulated machine.
import server/scenarios { CommandResult, run_command }
import ./answers { cave_source }
import ../test/limits { modest_steps }
import ./sources { hasty_source }

pub fn with_tool(scene: fn()) {
  scenarios.run(main, autostart: false, files: [("cave.robot", cave_source.utf8_lossy())], scene)
}

const replays = embed "../test/replays/"

// Returns the middle of a report, from test/replays/: its pictures, its steps and its listing.
pub fn expected_replay(name: Str) -> Text {
  (_, bytes) = replays.first_where(file => file.0 == "{name}.txt") else panic("no such replay")
  bytes.utf8_lossy().trim_suffix("\n")
}

// examples/hasty.robot crashes alike with its token on C8 or H5, so only the pictures differ.
pub fn hasty_crash(token: Str) -> Text {
  """
    {expected_replay("hasty_token_on_{token}")}

    {expected_replay("hasty_crash")}

    Line 7: the robot moves south from H1, and hits a wall.
    """
}

test "a right answer passes" with scenarios {
  expected = """
    Marked in 1,000 cave worlds.
    Following the wall from the top left corner passes every token.

      collected every token  1,000
      crashed                    0
      left tokens behind         0
      ran out of steps           0

    """
  with_tool(() => {
    expect run_command("cave.robot --worlds 1000") == CommandResult { stdout: expected }
  })
}

test "a wrong answer gets a replay" with scenarios {
  expected = """
    Marked in 1,000 cave worlds.
    Following the wall from the top left corner passes every token.

      collected every token    208
      crashed                  430
      left tokens behind         0
      ran out of steps         362

    Here is the simplest world found where it crashed.

    {hasty_crash("C8")}

    """
  with_tool(() => {
    expect run_command("--worlds 1000", input: hasty_source.utf8_lossy())
      == CommandResult { exit_code: 1, stdout: expected }
  })
}

test "running out of steps has its own count and exit code" with scenarios {
  (source, line, exit_code) = each(
    ("repeat 8\nmove\nend", "  crashed                50\n", 1),
    ("", "  left tokens behind     50\n", 1),
    ("while tokens remain\nend", "  ran out of steps       50\n", 3),
  )
  with_tool(() => {
    result = run_command("--worlds 50 --steps {modest_steps}", input: source)
    expect result.stdout.contains(line) and result.exit_code == exit_code
  })
}

test "a corridor's report says that a token may be under the robot" with scenarios {
  with_tool(() => {
    result = run_command("-e corridor --worlds 50", input: "while not wall ahead\nmove\ntake\nend")
    expect ["^o", ">o", "vo", "<o"].any(cell => result.stdout.contains(" {cell}"))
    expect result.stdout.lines()[1].contains("under the robot")
  })
}

test "what can't be marked exits with 2" with scenarios {
  with_tool(() => {
    expect run_command("x")
      == CommandResult { exit_code: 2, stderr: "robot-marker: \"x\": no such file or folder\n" }
    expect run_command("", input: "move\nrepeat 2\nmove") == CommandResult {
      exit_code: 2,
      stderr: "robot-marker: line 2: this line needs an end further down\n",
    }

    expect run_command("cave.robot --worlds 72057594037927937").exit_code == 2
    for option in ["--worlds 0", "--steps 0", "--steps 4294967296", "--seed -1", "-e moon"] {
      result = run_command("cave.robot {option}")
      expect result.exit_code == 2 and result.stdout == ""
    }
  })
}

// test/reports.sh expects the same reports from the built program.
const saved_reports = embed "../test/reports/"
const homework = embed "../bench/homework/"

test "the saved reports are the ones that are made without vectors" with scenarios {
  set_time_limit(120s)
  (file_name, saved) = saved_reports[each(0..saved_reports.size)]
  name = file_name.trim_suffix(".txt")
  (_, source) = homework.first_where(file => file.0 == "{name}.robot") else panic("no homework")
  with_tool(() => {
    result = run_command("-e {name.cut('-').0} --worlds 20000", input: source.utf8_lossy())
    expect "{result.stdout}exit code {result.exit_code}\n" == saved.utf8_lossy()
  })
}

test "a wall follower that guesses its rounds is caught in 1,000 caves or more" with scenarios {
  set_time_limit(120s)
  source = """
    take
    repeat 100
      if not wall left
        turn left
      end
      if wall ahead
        turn right
        turn right
      else
        move
        take
      end
    end

    """
  example = """
    Here is the simplest world found where it left tokens behind.

    {expected_replay("guessed_rounds")}

    Line 2: the program ends after this, with a token still on A4.
    """
  in_10000 = """
    Marked in 10,000 cave worlds.
    Following the wall from the top left corner passes every token.

      collected every token   9,999
      crashed                     0
      left tokens behind          1
      ran out of steps            0

    {example}

    Saved as world 1 in caught.txt.

    """
  in_999 = """
    Marked in 999 cave worlds.
    Following the wall from the top left corner passes every token.

      collected every token  999
      crashed                  0
      left tokens behind       0
      ran out of steps         0

    """
  in_1000 = """
    Marked in 1,000 cave worlds.
    Following the wall from the top left corner passes every token.

      collected every token    999
      crashed                    0
      left tokens behind         1
      ran out of steps           0

    {example}

    Already saved as world 1 in caught.txt.

    """
  with_tool(() => {
    expect run_command("--save caught.txt", input: source)
      == CommandResult { exit_code: 1, stdout: in_10000 }
    expect run_command("--worlds 999", input: source) == CommandResult { stdout: in_999 }
    expect run_command("--worlds 1000 --seed 7 --save caught.txt", input: source)
      == CommandResult { exit_code: 1, stdout: in_1000 }
  })
}
