// These tests run the real main on a simulated machine.
import random
import server/scenarios { CommandResult, read_file, read_file_bytes, run_command, write_file }
import ./answers { cave_source, corridor_source }
import ./drawings { in_full }
import ./interpreter { Outcome }
import ../test/limits { TightLimit, modest_steps }
import ./quickest { fewest_steps }
import ../test/random_programs { any_program }
import ./sources { hasty_source, lesson }
import ./world_file

pub fn with_tool(scene: fn()) {
  scenarios.run(main, autostart: false, files: [("cave.robot", cave_source.utf8_lossy())], scene)
}

const replays = embed "../test/replays/"

// Returns the middle of a report, from test/replays/: its pictures, its steps and its listing.
pub fn expected_replay(name: Str) -> Text {
  (_, bytes) = replays.first_where(file => file.0 == "{name}.txt") else panic("no such replay")
  bytes.utf8_lossy().trim_suffix("\n")
}

// examples/hasty.robot crashes alike with its token on C8 or H5, so only the pictures differ.
pub fn hasty_crash(token: Str) -> Text {
  """
    {expected_replay("hasty_token_on_{token}")}

    {expected_replay("hasty_crash")}

    Line 7: the robot moves south from H1, and hits a wall.
    """
}

test "a right answer passes" with scenarios {
  expected = """
    Marked in 1,000 cave worlds.
    Following the wall from the top left corner passes every token.

      collected every token  1,000
      crashed                    0
      left tokens behind         0
      ran out of steps           0

    """
  with_tool(() => {
    expect run_command("cave.robot --worlds 1000") == CommandResult { stdout: expected }
  })
}

test "a wrong answer gets a replay" with scenarios {
  expected = """
    Marked in 1,000 cave worlds.
    Following the wall from the top left corner passes every token.

      collected every token    208
      crashed                  430
      left tokens behind         0
      ran out of steps         362

    Here is the simplest world found where it crashed.

    {hasty_crash("C8")}

    """
  with_tool(() => {
    expect run_command("--worlds 1000", input: hasty_source.utf8_lossy())
      == CommandResult { exit_code: 1, stdout: expected }
  })
}

test "running out of steps has its own count and exit code" with scenarios {
  (source, line, exit_code) = each(
    ("repeat 8\nmove\nend", "  crashed                50\n", 1),
    ("", "  left tokens behind     50\n", 1),
    ("while tokens remain\nend", "  ran out of steps       50\n", 3),
  )
  with_tool(() => {
    result = run_command("--worlds 50 --steps {modest_steps}", input: source)
    expect result.stdout.contains(line) and result.exit_code == exit_code
  })
}

test "a corridor's report says that a token may be under the robot" with scenarios {
  with_tool(() => {
    result = run_command("-e corridor --worlds 50", input: "while not wall ahead\nmove\ntake\nend")
    expect ["^o", ">o", "vo", "<o"].any(cell => result.stdout.contains(" {cell}"))
    expect result.stdout.lines()[1].contains("under the robot")
  })
}

test "a file from Notepad is read" with scenarios {
  source = "\u{feff}" + cave_source.utf8_lossy().replace("\n", "\r\n")
  with_tool(() => {
    expect run_command("--worlds 50", input: source).exit_code == 0
  })
}

test "a right answer passes with a CR alone at the end of each line" with scenarios {
  source = "# Walk to the wall\rtake\rwhile not wall ahead\r  move\r  take\rend\r"
  expected = """
    Marked in 10,000 corridor worlds.
    Every token is under the robot or straight ahead, before the first wall.

      collected every token  10,000
      crashed                     0
      left tokens behind          0
      ran out of steps            0

    """
  with_tool(() => {
    write_file("old.robot", source)
    expect run_command("-e corridor old.robot") == CommandResult { stdout: expected }
  })
}

test "line numbers and the listing follow a mix of line ends" with scenarios {
  source = "# I forgot the last square\r\n\rwhile not wall ahead # walk\r  take\n  move\r\nend"
  expected = """
    Marked in 200 corridor worlds.
    Every token is under the robot or straight ahead, before the first wall.

      collected every token  103
      crashed                  0
      left tokens behind      97
      ran out of steps         0

    Here is the simplest world found where it left tokens behind.

    {expected_replay("last_square_forgotten")}

    Line 3: the program ends after this, with a token still on H1.

    """
  with_tool(() => {
    expect run_command("-e corridor --worlds 200", input: source)
      == CommandResult { exit_code: 1, stdout: expected }
  })
}

// Returns a program's lines, with blank ones, comments of any bytes and now and then a mistake.
fn untidy_lines(edit rng: random.Rng) -> List<List<u8>> {
  var lines = List<List<u8>>()
  for line in any_program(rng.next()).source.lines() {
    comment = concat([" #", rng.bytes(rng.below(4)).filter(byte => byte is not '\r' | '\n')])
    lines.push(if rng.chance(0.3) { concat([line, comment]) } else { copy line.bytes })
    while rng.chance(0.3) {
      lines.push(if rng.chance(0.3) { comment } else { [] })
    }
  }

  if rng.chance(0.3) { lines.insert(rng.below(lines.size + 1), copy "jump".bytes) }
  lines
}

// Ends each line in one of these ways. The last may be left without an end, unless it's empty.
fn saved_with(ends: [Str], lines: [List<u8>], edit rng: random.Rng) -> List<u8> {
  var bytes = List<u8>()
  for index, line in lines {
    bytes.extend(line)
    if index == lines.size - 1 and not line.is_empty() and rng.chance(0.5) { break }

    // An LF straight after a CR would be part of the same line end.
    end = ends[rng.below(ends.size)]
    bytes.extend(if end == "\n" and bytes.ends_with("\r") { "\r\n" } else { end })
  }

  bytes
}

test "a program gets the same report or message, whatever its line ends" (seed: u64)
    with scenarios {
  var rng = random.new(seed)
  lines = untidy_lines(edit rng)
  plain = lines.flat_map(line => concat([line, "\n"]))
  others = [
    saved_with(["\r"], lines, edit rng),
    saved_with(["\r\n"], lines, edit rng),
    saved_with(["\n", "\r\n", "\r"], lines, edit rng),
  ]
  options = "-e room --worlds 1 --steps {modest_steps}"
  with_tool(() => {
    expected = run_command(options, input: plain)
    for saved in others { expect run_command(options, input: saved) == expected }
  })
}

test "a common slip is told what to change" with scenarios {
  (source, message) = each(
    (
      "take\nMOVE  3 # to the door\nturn around\n",
      "line 2: move goes one square, and has nothing after it. To go further, put it inside a repeat",
    ),
    ("# Pick it up\rtake token\r", "line 2: take has nothing after it: write just take"),
    (
      "move\n\nturn left 2\n",
      "line 3: write turn left or turn right, with nothing after it. Each is a quarter turn",
    ),
    (
      "if wall ahead\n  turn right\nelse if wall left\n  move\nend\n",
      "line 3: else has a line to itself. Put what follows on the next line, and give each if its own end",
    ),
    (
      "while not wall ahead\n  move\nend while\n",
      "line 3: end has a line to itself: write just end",
    ),
    (
      "if token here\n  take\nendif\n",
      "line 3: this isn't a command. The commands are move, turn left, turn right, take, if, else, while, repeat and end",
    ),
  )
  with_tool(() => {
    expect run_command("", input: source)
      == CommandResult { exit_code: 2, stderr: "robot-marker: {message}\n" }
  })
}

const utf16_refusal = "robot-marker: this program is in UTF-16. Save it as UTF-8\n"

test "a right answer in UTF-16 is refused for that, and not for its first line" with scenarios {
  is_big_endian = each(false, true)
  var bytes = List<u8>()
  for char in "\u{feff}# Walk to the wall\ntake\nwhile not wall ahead\nmove\ntake\nend\n".chars {
    unit = u16(Int(char))
    if is_big_endian { bytes.put_be16(unit) } else { bytes.put_le16(unit) }
  }

  with_tool(() => {
    write_file("wide.robot", bytes)
    expected = CommandResult { exit_code: 2, stderr: utf16_refusal }
    expect run_command("-e corridor wide.robot") == expected
    expect run_command("-e corridor", input: bytes) == expected
  })
}

test "the first two bytes alone say whether a program is in UTF-16" (rest: [u8]) with scenarios {
  starts: List<List<u8>> = [[], [0xFF], [0xFE], [0xEF, 0xBB, 0xBF], ['#'], ['\n']]
  with_tool(() => {
    for first in starts {
      for second in starts {
        bytes = concat([first, second, rest])
        result = run_command("-e room --worlds 1 --steps {modest_steps}", input: bytes)
        is_refused = result == CommandResult { exit_code: 2, stderr: utf16_refusal }
        expect is_refused == (bytes.be16(0) is some(0xFFFE | 0xFEFF))
      }
    }
  })
}

test "a comment may hold the bytes that begin UTF-16" with scenarios {
  bytes = concat(["#", [0xFF, 0xFE, 0xFF], "\n", cave_source])
  with_tool(() => {
    expect run_command("--worlds 50", input: bytes).exit_code == 0
  })
}

test "what can't be marked exits with 2" with scenarios {
  with_tool(() => {
    expect run_command("x")
      == CommandResult { exit_code: 2, stderr: "robot-marker: \"x\": no such file or folder\n" }
    expect run_command("", input: "move\nrepeat 2\nmove") == CommandResult {
      exit_code: 2,
      stderr: "robot-marker: line 2: this line needs an end further down\n",
    }

    expect run_command("cave.robot --worlds 72057594037927937").exit_code == 2
    for option in ["--worlds 0", "--steps 0", "--steps 4294967296", "--seed -1", "-e moon"] {
      result = run_command("cave.robot {option}")
      expect result.exit_code == 2 and result.stdout == ""
    }
  })
}

// test/reports.sh expects the same reports from the built program.
const saved_reports = embed "../test/reports/"
const homework = embed "../bench/homework/"

test "the saved reports are the ones that are made without vectors" with scenarios {
  set_time_limit(120s)
  (file_name, saved) = saved_reports[each(0..saved_reports.size)]
  name = file_name.trim_suffix(".txt")
  (_, source) = homework.first_where(file => file.0 == "{name}.robot") else panic("no homework")
  with_tool(() => {
    result = run_command("-e {name.cut('-').0} --worlds 20000", input: source.utf8_lossy())
    expect "{result.stdout}exit code {result.exit_code}\n" == saved.utf8_lossy()
  })
}

test "a program is marked in the lesson's example" with scenarios {
  expected = """
    Marked in 1 cave world from lesson.txt.
    Following the wall from the top left corner passes every token.

      collected every token  1
      crashed                0
      left tokens behind     0
      ran out of steps       0

      world 1: collected every token (72 steps)

    """
  with_tool(() => {
    write_file("lesson.txt", lesson)
    expect run_command("--in lesson.txt", input: hasty_source) == CommandResult { stdout: expected }
  })
}

test "each drawn world gets a line, and the first failure is shown as it was drawn" with scenarios {
  second = in_full("......#/..V//..O..#//..#").replace(". . V . . . . .", ".  .  Vo .  .  .  .  .")
  last = in_full("^").replace("^", "^o").trim_end()
  four = "{in_full("//.>.o#")}\n \n{second}\n{in_full("///////......o<")}\n{last}"
  source = "while tokens remain\n  move\n  take\nend\n"
  expected = """
    Marked in 4 corridor worlds from four.txt.
    Every token is under the robot or straight ahead, before the first wall.

      collected every token  2
      crashed                2
      left tokens behind     0
      ran out of steps       0

      world 1: collected every token (7 steps)
      world 2: crashed (11 steps)
      world 3: collected every token (4 steps)
      world 4: crashed (2 steps)

    Here is world 2, where it crashed.

    {expected_replay("crash_in_a_drawn_corridor")}

    Line 2: the robot moves south from C5, and hits a wall.

    """
  with_tool(() => {
    write_file("four.txt", four.replace("\n", "\r\n"))
    expect run_command("-e corridor --in four.txt --worlds 7 --seed 9", input: source)
      == CommandResult { exit_code: 1, stdout: expected }
  })
}

test "drawn worlds have the same step limit and exit codes" with scenarios {
  n = modest_steps
  (options, source, line, exit_code) = each(
    ("", "take", "collected every token (1 step)", 0),
    ("", "", "left tokens behind (0 steps)", 1),
    ("", "while tokens remain\nend", "ran out of steps (10,000 steps)", 3),
    ("--steps {n}", "repeat {n - 1}\nend\ntake", "collected every token ({n} steps)", 0),
    ("--steps {n}", "repeat {n}\nend\ntake", "ran out of steps ({n} steps)", 3),
  )
  with_tool(() => {
    write_file("one.txt", in_full(">").replace(">", ">o"))
    result = run_command("--in ./one.txt {options}", input: source)
    expect result.stdout.starts_with("Marked in 1 cave world from ./one.txt.\n")
    expect result.stdout.lines()[8] == "  world 1: {line}" and result.exit_code == exit_code
  })
}

test "a file of worlds is refused by name, with the line of its first mistake" with scenarios {
  island = "the cave exercise: the wall on D4 isn't joined to the edge. Join it or remove it"
  row = ". . . . . . . .\n"
  cases: List<(List<u8>, Text)> = [
    (concat([lesson, "\n", in_full(">o///...#")]), ", line 10: this world doesn't fit {island}"),
    (
      concat([lesson, "\n> o . . . . . .\n{row.repeat(3)}. . . . . . .\n{row.repeat(3)}"]),
      ", line 14: this row has 7 squares, and needs 8",
    ),
    (concat([" \n\n"]), ": this file has no worlds. Draw one as eight lines of eight squares"),
    ([0xFF, 0xFE, '>', 0], ": this file is in UTF-16. Save it as UTF-8"),
  ]
  with_tool(() => {
    for (bytes, message) in cases {
      write_file("bad.txt", bytes)
      expect run_command("--in bad.txt cave.robot")
        == CommandResult { exit_code: 2, stderr: "robot-marker: bad.txt{message}\n" }
    }

    expect run_command("--in x cave.robot") == CommandResult {
      exit_code: 2,
      stderr: "robot-marker: x: this file can't be read: no such file or folder\n",
    }
  })
}

test "the program is checked before the worlds" with scenarios {
  with_tool(() => {
    expect run_command("--in x", input: "jump") == run_command("", input: "jump")
  })
}

test "a file of worlds can't send codes to the terminal" with scenarios {
  with_tool(() => {
    write_file("bad.txt", "\u{1b}[2J")
    result = run_command("--in bad.txt cave.robot")
    expect result.exit_code == 2 and not result.stderr.contains("\u{1b}")
  })
}

test "a report on drawn worlds agrees with the plain interpreter" (seed: u64, exercise: Exercise)
    with scenarios {
  sample = any_program(seed)
  worlds = List.filled_by(6, number => exercise.generate(seed, number))
  endings = worlds.map(world => interpreter.run(sample.statements, world, modest_steps))
  var bytes = List<u8>(), expected = List<Text>()
  for world in worlds { bytes = world_file.with_world(bytes, world) }
  for way in Outcome.all {
    expected.push("  {way.words.pad_end(23)}{endings.count(ending => ending.outcome == way)}")
  }

  expected.push("")
  for i, ending in endings {
    steps = if ending.steps == 1 { "1 step" } else { "{ending.steps} steps" }
    expected.push("  world {i + 1}: {ending.outcome.words} ({steps})")
  }

  failed = endings.find_where(ending => ending.outcome != :collected)
  if failed is some(i) {
    expected.append(["", "Here is world {i + 1}, where it {endings[i].outcome.words}."])
  }

  with_tool(() => {
    write_file("six.txt", bytes)
    options = "-e {exercise.name} --steps {modest_steps} --in six.txt --save shown.txt"
    lines = run_command(options, input: sample.source).stdout.lines()
    expect lines[3..].first_items(13).join("\n") == expected.join("\n")
    expect read_file_bytes("shown.txt") == failed.map(i => world_file.with_world([], worlds[i]))
  })
}

test "the corridor's right answer passes in 23 steps, and not in 22" with scenarios {
  set_time_limit(120s)
  in_23 = """
    Marked in 10,000 corridor worlds.
    Every token is under the robot or straight ahead, before the first wall.

      collected every token  10,000
      crashed                     0
      left tokens behind          0
      ran out of steps            0

    """
  in_22 = """
    Marked in 10,000 corridor worlds.
    Every token is under the robot or straight ahead, before the first wall.

      collected every token   8,680
      crashed                     0
      left tokens behind          0
      ran out of steps        1,320

    Here is the simplest world found where it ran out of steps.

    {expected_replay("corridor_answer_for_22_steps")}

    Line 3: the program is still going after 22 steps. It might end if it had more.

    """
  with_tool(() => {
    expect run_command("-e corridor --steps 23", input: corridor_source)
      == CommandResult { stdout: in_23 }
    expect run_command("-e corridor --steps 22", input: corridor_source)
      == CommandResult { exit_code: 3, stdout: in_22 }
  })
}

test "a program that needs one more step has run out, even with every token taken" with scenarios {
  expected = """
    Marked in 200 cave worlds.
    Following the wall from the top left corner passes every token.

      collected every token  151
      crashed                  0
      left tokens behind       0
      ran out of steps        49

    Here is the simplest world found where it ran out of steps.

    {expected_replay("cave_answer_for_250_steps")}

    Line 5: the program is still going after 250 steps. It might end if it had more.

    """
  with_tool(() => {
    expect run_command("--worlds 200 --steps 250 cave.robot")
      == CommandResult { exit_code: 3, stdout: expected }
  })
}

test "a saved world runs out of steps at 32, and crashes on the last of 33" with scenarios {
  in_32 = """
    Marked in 2 cave worlds from two.txt.
    Following the wall from the top left corner passes every token.

      collected every token  1
      crashed                0
      left tokens behind     0
      ran out of steps       1

      world 1: collected every token (10 steps)
      world 2: ran out of steps (32 steps)

    Here is world 2, where it ran out of steps.

    {expected_replay("hasty_for_32_steps")}

    Line 3: the program is still going after 32 steps. It might end if it had more.

    Saved as world 1 in caught.txt.

    """
  in_33 = """
    Marked in 1 cave world from caught.txt.
    Following the wall from the top left corner passes every token.

      collected every token  0
      crashed                1
      left tokens behind     0
      ran out of steps       0

      world 1: crashed (33 steps)

    Here is world 1, where it crashed.

    {hasty_crash("H5")}

    """
  with_tool(() => {
    write_file("two.txt", "{in_full(">.o")}\n{in_full(">/.......#///.......o")}")
    expect run_command("--in two.txt --steps 32 --save caught.txt", input: hasty_source)
      == CommandResult { exit_code: 3, stdout: in_32 }
    expect run_command("--in caught.txt --steps 33", input: hasty_source)
      == CommandResult { exit_code: 1, stdout: in_33 }
  })
}

test "a limit of 1 is 1 step" with scenarios {
  expected = """
    Marked in 1 cave world from here.txt.
    Following the wall from the top left corner passes every token.

      collected every token  0
      crashed                0
      left tokens behind     0
      ran out of steps       1

      world 1: ran out of steps (1 step)

    Here is world 1, where it ran out of steps.

    {expected_replay("take_for_1_step")}

    Line 1: the program is still going after 1 step. It might end if it had more.

    """
  with_tool(() => {
    write_file("here.txt", in_full(">").replace(">", ">o"))
    expect run_command("--in here.txt --steps 1", input: "take\nturn left\n")
      == CommandResult { exit_code: 3, stdout: expected }
  })
}

test "a limit that's out of range is told the range" with scenarios {
  refusal = "robot-marker: --steps: must be from 1 to 4294967295 (see --help)\n"
  with_tool(() => {
    for steps in ["0", "-1", "4294967296"] {
      expect run_command("--steps {steps}", input: "take\n")
        == CommandResult { exit_code: 2, stderr: refusal }
    }
  })
}

test "a world that can't be solved within the limit is counted, but not shown or saved"
    with scenarios {
  expected = """
    Marked in 2 cave worlds from two.txt.
    Following the wall from the top left corner passes every token.

      collected every token  0
      crashed                0
      left tokens behind     0
      ran out of steps       2

      world 1: ran out of steps (2 steps)
      world 2: ran out of steps (2 steps)

    No world is shown, since no way was found to solve a failing one in 2 steps.

    """
  (far, near) = (in_full(">..o"), in_full(">.o"))
  with_tool(() => {
    write_file("two.txt", "{far}\n{near}")
    expect run_command("--in two.txt --steps 2 --save kept.txt cave.robot")
      == CommandResult { exit_code: 3, stdout: expected }
    expect read_file("kept.txt") is none

    expect run_command("--in two.txt --steps 3 --save kept.txt cave.robot").stdout
      .contains("Here is world 2, where it ran out of steps.")
    expect run_command("--in two.txt --steps 4 --save kept.txt cave.robot").stdout
      .contains("Here is world 1, where it ran out of steps.")
    expect read_file("kept.txt") == "{near}\n{far}"
  })
}

test "at a tight limit, the drawn world that's shown is the first failure that can be solved" (
  seed: u64,
  exercise: Exercise,
  max_steps: TightLimit,
) with scenarios {
  sample = any_program(seed)
  worlds = List.filled_by(6, number => exercise.generate(seed, number))
  var bytes = List<u8>()
  for world in worlds { bytes = world_file.with_world(bytes, world) }
  expected = worlds.first_where(world => {
    interpreter.run(sample.statements, world, max_steps).outcome != :collected
      and fewest_steps(world, max_steps) is not none
  })

  with_tool(() => {
    write_file("six.txt", bytes)
    options = "-e {exercise.name} --steps {max_steps} --in six.txt --save shown.txt"
    _ = run_command(options, input: sample.source)
    expect read_file_bytes("shown.txt") == expected.map(world => world_file.with_world([], world))
  })
}

test "at a tight limit, a program that circles the room is told that it never ends" with scenarios {
  source = """
    # Only goes round the edge.
    while tokens remain
      while not wall ahead
        move
        take
      end
      turn right
    end

    """
  expected = """
    Marked in 200 room worlds.
    There are no walls, apart from the edge.

      collected every token    5
      crashed                  0
      left tokens behind       0
      ran out of steps       195

    Here is the simplest world found where it ran out of steps.

    {expected_replay("round_the_edge")}

    Line 2: the program is still going after 60 steps. More wouldn't help, since this loop would never end.

    """
  with_tool(() => {
    expect run_command("-e room --worlds 200 --steps 60", input: source)
      == CommandResult { exit_code: 3, stdout: expected }
  })
}

test "an endless loop is marked before it has come round, or even been reached" with scenarios {
  source = "repeat 50\n  turn left\nend\nwhile tokens remain\n  turn left\nend\n"
  in_105 = """
    Marked in 1 cave world from lesson.txt.
    Following the wall from the top left corner passes every token.

      collected every token  0
      crashed                0
      left tokens behind     0
      ran out of steps       1

      world 1: ran out of steps (105 steps)

    Here is world 1, where it ran out of steps.

    {expected_replay("dizzy_for_105_steps")}

    Line 4: the program is still going after 105 steps. More wouldn't help, since this loop would never end.

    """
  in_60 = """
    Marked in 1 cave world from lesson.txt.
    Following the wall from the top left corner passes every token.

      collected every token  0
      crashed                0
      left tokens behind     0
      ran out of steps       1

      world 1: ran out of steps (60 steps)

    Here is world 1, where it ran out of steps.

    {expected_replay("dizzy_for_60_steps")}

    Line 4: the program is still going after 60 steps. More wouldn't help, since this loop would never end.

    """
  with_tool(() => {
    write_file("lesson.txt", lesson)
    expect run_command("--in lesson.txt --steps 105", input: source)
      == CommandResult { exit_code: 3, stdout: in_105 }
    expect run_command("--in lesson.txt --steps 60", input: source)
      == CommandResult { exit_code: 3, stdout: in_60 }
  })
}

test "a huge repeat is marked, and not the correct loop inside it" with scenarios {
  source = """
    # Keep going for ever.
    take
    repeat 1000000
      turn left
      while wall ahead
        turn right
      end
      move
      take
    end

    """
  expected = """
    Marked in 1 cave world from lesson.txt.
    Following the wall from the top left corner passes every token.

      collected every token  0
      crashed                0
      left tokens behind     0
      ran out of steps       1

      world 1: ran out of steps (10,000 steps)

    Here is world 1, where it ran out of steps.

    {expected_replay("huge_repeat")}

    Line 3: the program is still going after 10,000 steps. It might end if it had more.

    """
  with_tool(() => {
    write_file("lesson.txt", lesson)
    expect run_command("--in lesson.txt", input: source)
      == CommandResult { exit_code: 3, stdout: expected }
  })
}

test "a wall follower that guesses its rounds is caught in 1,000 caves or more" with scenarios {
  set_time_limit(120s)
  source = """
    take
    repeat 100
      if not wall left
        turn left
      end
      if wall ahead
        turn right
        turn right
      else
        move
        take
      end
    end

    """
  example = """
    Here is the simplest world found where it left tokens behind.

    {expected_replay("guessed_rounds")}

    Line 2: the program ends after this, with a token still on A4.
    """
  in_10000 = """
    Marked in 10,000 cave worlds.
    Following the wall from the top left corner passes every token.

      collected every token   9,999
      crashed                     0
      left tokens behind          1
      ran out of steps            0

    {example}

    Saved as world 1 in caught.txt.

    """
  in_999 = """
    Marked in 999 cave worlds.
    Following the wall from the top left corner passes every token.

      collected every token  999
      crashed                  0
      left tokens behind       0
      ran out of steps         0

    """
  in_1000 = """
    Marked in 1,000 cave worlds.
    Following the wall from the top left corner passes every token.

      collected every token    999
      crashed                    0
      left tokens behind         1
      ran out of steps           0

    {example}

    Already saved as world 1 in caught.txt.

    """
  with_tool(() => {
    expect run_command("--save caught.txt", input: source)
      == CommandResult { exit_code: 1, stdout: in_10000 }
    expect run_command("--worlds 999", input: source) == CommandResult { stdout: in_999 }
    expect run_command("--worlds 1000 --seed 7 --save caught.txt", input: source)
      == CommandResult { exit_code: 1, stdout: in_1000 }
  })
}
