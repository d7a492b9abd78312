// Runs the real main on a simulated machine. Most of its tests are in command/, by subject.
import server/scenarios { CommandResult, run_command }
import ./answers { cave_source }

pub fn with_tool(scene: fn()) {
  scenarios.run(main, autostart: false, files: [("cave.robot", cave_source.utf8_lossy())], scene)
}

const replays = embed "../test/replays/"

// Returns the middle of a report, from test/replays/: its pictures, its steps and its listing.
pub fn expected_replay(name: Str) -> Text {
  (_, bytes) = replays.first_where(file => file.0 == "{name}.txt") else panic("no such replay")
  bytes.utf8_lossy().trim_suffix("\n")
}

// examples/hasty.robot crashes alike with its token on C8 or H5, so only the pictures differ.
pub fn hasty_crash(token: Str) -> Text {
  """
    {expected_replay("hasty_token_on_{token}")}

    {expected_replay("hasty_crash")}

    Line 7: the robot moves south from H1, and hits a wall.
    """
}

test "what can't be marked exits with 2" with scenarios {
  with_tool(() => {
    expect run_command("x")
      == CommandResult { exit_code: 2, stderr: "robot-marker: \"x\": no such file or folder\n" }
    expect run_command("", input: "move\nrepeat 2\nmove") == CommandResult {
      exit_code: 2,
      stderr: "robot-marker: line 2: this line needs an end further down\n",
    }

    expect run_command("cave.robot --worlds 72057594037927937").exit_code == 2
    for option in ["--worlds 0", "--steps 0", "--steps 4294967296", "--seed -1", "-e moon"] {
      result = run_command("cave.robot {option}")
      expect result.exit_code == 2 and result.stdout == ""
    }
  })
}
