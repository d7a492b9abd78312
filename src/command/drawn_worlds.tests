// Marking in the worlds of --in, and refusing a file that has a mistake.
import server/scenarios { CommandResult, read_file_bytes, run_command, write_file }
import ../drawings { in_full }
import ../exercise { Exercise }
import ../interpreter { Outcome }
import ../../test/limits { modest_steps }
import ../main { expected_replay, with_tool }
import ../../test/random_programs { any_program }
import ../sources { hasty_source, lesson }
import ../world_file

test "a program is marked in the lesson's example" with scenarios {
  expected = """
    Marked in 1 cave world from lesson.txt.
    Following the wall from the top left corner passes every token.

      collected every token  1
      crashed                0
      left tokens behind     0
      ran out of steps       0

      world 1: collected every token (72 steps)

    """
  with_tool(() => {
    write_file("lesson.txt", lesson)
    expect run_command("--in lesson.txt", input: hasty_source) == CommandResult { stdout: expected }
  })
}

test "each drawn world gets a line, and the first failure is shown as it was drawn" with scenarios {
  second = in_full("......#/..V//..O..#//..#").replace(". . V . . . . .", ".  .  Vo .  .  .  .  .")
  last = in_full("^").replace("^", "^o").trim_end()
  four = "{in_full("//.>.o#")}\n \n{second}\n{in_full("///////......o<")}\n{last}"
  source = "while tokens remain\n  move\n  take\nend\n"
  expected = """
    Marked in 4 corridor worlds from four.txt.
    Every token is under the robot or straight ahead, before the first wall.

      collected every token  2
      crashed                2
      left tokens behind     0
      ran out of steps       0

      world 1: collected every token (7 steps)
      world 2: crashed (11 steps)
      world 3: collected every token (4 steps)
      world 4: crashed (2 steps)

    Here is world 2, where it crashed.

    {expected_replay("crash_in_a_drawn_corridor")}

    Line 2: the robot moves south from C5, and hits a wall.

    """
  with_tool(() => {
    write_file("four.txt", four.replace("\n", "\r\n"))
    expect run_command("-e corridor --in four.txt --worlds 7 --seed 9", input: source)
      == CommandResult { exit_code: 1, stdout: expected }
  })
}

test "drawn worlds have the same step limit and exit codes" with scenarios {
  n = modest_steps
  (options, source, line, exit_code) = each(
    ("", "take", "collected every token (1 step)", 0),
    ("", "", "left tokens behind (0 steps)", 1),
    ("", "while tokens remain\nend", "ran out of steps (10,000 steps)", 3),
    ("--steps {n}", "repeat {n - 1}\nend\ntake", "collected every token ({n} steps)", 0),
    ("--steps {n}", "repeat {n}\nend\ntake", "ran out of steps ({n} steps)", 3),
  )
  with_tool(() => {
    write_file("one.txt", in_full(">").replace(">", ">o"))
    result = run_command("--in ./one.txt {options}", input: source)
    expect result.stdout.starts_with("Marked in 1 cave world from ./one.txt.\n")
    expect result.stdout.lines()[8] == "  world 1: {line}" and result.exit_code == exit_code
  })
}

test "a report on drawn worlds agrees with the plain interpreter" (seed: u64, exercise: Exercise)
    with scenarios {
  sample = any_program(seed)
  worlds = List.filled_by(6, number => exercise.generate(seed, number))
  endings = worlds.map(world => interpreter.run(sample.statements, world, modest_steps))
  var bytes = List<u8>(), expected = List<Text>()
  for world in worlds { bytes = world_file.with_world(bytes, world) }
  for way in Outcome.all {
    expected.push("  {way.words.pad_end(23)}{endings.count(ending => ending.outcome == way)}")
  }

  expected.push("")
  for i, ending in endings {
    steps = if ending.steps == 1 { "1 step" } else { "{ending.steps} steps" }
    expected.push("  world {i + 1}: {ending.outcome.words} ({steps})")
  }

  failed = endings.find_where(ending => ending.outcome != :collected)
  if failed is some(i) {
    expected.append(["", "Here is world {i + 1}, where it {endings[i].outcome.words}."])
  }

  with_tool(() => {
    write_file("six.txt", bytes)
    options = "-e {exercise.name} --steps {modest_steps} --in six.txt --save shown.txt"
    lines = run_command(options, input: sample.source).stdout.lines()
    expect lines[3..].first_items(13).join("\n") == expected.join("\n")
    expect read_file_bytes("shown.txt") == failed.map(i => world_file.with_world([], worlds[i]))
  })
}

test "a file of worlds is refused by name, with the line of its first mistake" with scenarios {
  island = "the cave exercise: the wall on D4 isn't joined to the edge. Join it or remove it"
  row = ". . . . . . . .\n"
  cases: List<(List<u8>, Text)> = [
    (concat([lesson, "\n", in_full(">o///...#")]), ", line 10: this world doesn't fit {island}"),
    (
      concat([lesson, "\n> o . . . . . .\n{row.repeat(3)}. . . . . . .\n{row.repeat(3)}"]),
      ", line 14: this row has 7 squares, and needs 8",
    ),
    (concat([" \n\n"]), ": this file has no worlds. Draw one as eight lines of eight squares"),
    ([0xFF, 0xFE, '>', 0], ": this file is in UTF-16. Save it as UTF-8"),
  ]
  with_tool(() => {
    for (bytes, message) in cases {
      write_file("bad.txt", bytes)
      expect run_command("--in bad.txt cave.robot")
        == CommandResult { exit_code: 2, stderr: "robot-marker: bad.txt{message}\n" }
    }

    expect run_command("--in x cave.robot") == CommandResult {
      exit_code: 2,
      stderr: "robot-marker: x: this file can't be read: no such file or folder\n",
    }
  })
}

test "the program is checked before the worlds" with scenarios {
  with_tool(() => {
    expect run_command("--in x", input: "jump") == run_command("", input: "jump")
  })
}

test "a file of worlds can't send codes to the terminal" with scenarios {
  with_tool(() => {
    write_file("bad.txt", "\u{1b}[2J")
    result = run_command("--in bad.txt cave.robot")
    expect result.exit_code == 2 and not result.stderr.contains("\u{1b}")
  })
}
