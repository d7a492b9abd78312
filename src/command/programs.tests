// Reading a program: its line ends, its encoding, and what a mistake in it is told.
import random
import server/scenarios { CommandResult, run_command, write_file }
import ../answers { cave_source }
import ../../test/limits { modest_steps }
import ../main { expected_replay, with_tool }
import ../../test/random_programs { any_program }

test "a common slip is told what to change" with scenarios {
  (source, message) = each(
    (
      "take\nMOVE  3 # to the door\nturn around\n",
      "line 2: move goes one square, and has nothing after it. To go further, put it inside a repeat",
    ),
    ("# Pick it up\rtake token\r", "line 2: take has nothing after it: write just take"),
    (
      "move\n\nturn left 2\n",
      "line 3: write turn left or turn right, with nothing after it. Each is a quarter turn",
    ),
    (
      "if wall ahead\n  turn right\nelse if wall left\n  move\nend\n",
      "line 3: else has a line to itself. Put what follows on the next line, and give each if its own end",
    ),
    (
      "while not wall ahead\n  move\nend while\n",
      "line 3: end has a line to itself: write just end",
    ),
    (
      "if token here\n  take\nendif\n",
      "line 3: this isn't a command. The commands are move, turn left, turn right, take, if, else, while, repeat and end",
    ),
  )
  with_tool(() => {
    expect run_command("", input: source)
      == CommandResult { exit_code: 2, stderr: "robot-marker: {message}\n" }
  })
}

test "a file from Notepad is read" with scenarios {
  source = "\u{feff}" + cave_source.utf8_lossy().replace("\n", "\r\n")
  with_tool(() => {
    expect run_command("--worlds 50", input: source).exit_code == 0
  })
}

test "a right answer passes with a CR alone at the end of each line" with scenarios {
  source = "# Walk to the wall\rtake\rwhile not wall ahead\r  move\r  take\rend\r"
  expected = """
    Marked in 10,000 corridor worlds.
    Every token is under the robot or straight ahead, before the first wall.

      collected every token  10,000
      crashed                     0
      left tokens behind          0
      ran out of steps            0

    """
  with_tool(() => {
    write_file("old.robot", source)
    expect run_command("-e corridor old.robot") == CommandResult { stdout: expected }
  })
}

test "line numbers and the listing follow a mix of line ends" with scenarios {
  source = "# I forgot the last square\r\n\rwhile not wall ahead # walk\r  take\n  move\r\nend"
  expected = """
    Marked in 200 corridor worlds.
    Every token is under the robot or straight ahead, before the first wall.

      collected every token  103
      crashed                  0
      left tokens behind      97
      ran out of steps         0

    Here is the simplest world found where it left tokens behind.

    {expected_replay("last_square_forgotten")}

    Line 3: the program ends after this, with a token still on H1.

    """
  with_tool(() => {
    expect run_command("-e corridor --worlds 200", input: source)
      == CommandResult { exit_code: 1, stdout: expected }
  })
}

// Returns a program's lines, with blank ones, comments of any bytes and now and then a mistake.
fn untidy_lines(edit rng: random.Rng) -> List<List<u8>> {
  var lines = List<List<u8>>()
  for line in any_program(rng.next()).source.lines() {
    comment = concat([" #", rng.bytes(rng.below(4)).filter(byte => byte is not '\r' | '\n')])
    lines.push(if rng.chance(0.3) { concat([line, comment]) } else { copy line.bytes })
    while rng.chance(0.3) {
      lines.push(if rng.chance(0.3) { comment } else { [] })
    }
  }

  if rng.chance(0.3) { lines.insert(rng.below(lines.size + 1), copy "jump".bytes) }
  lines
}

// Ends each line in one of these ways. The last may be left without an end, unless it's empty.
fn saved_with(ends: [Str], lines: [List<u8>], edit rng: random.Rng) -> List<u8> {
  var bytes = List<u8>()
  for index, line in lines {
    bytes.extend(line)
    if index == lines.size - 1 and not line.is_empty() and rng.chance(0.5) { break }

    // An LF straight after a CR would be part of the same line end.
    end = ends[rng.below(ends.size)]
    bytes.extend(if end == "\n" and bytes.ends_with("\r") { "\r\n" } else { end })
  }

  bytes
}

test "a program gets the same report or message, whatever its line ends" (seed: u64)
    with scenarios {
  var rng = random.new(seed)
  lines = untidy_lines(edit rng)
  plain = lines.flat_map(line => concat([line, "\n"]))
  others = [
    saved_with(["\r"], lines, edit rng),
    saved_with(["\r\n"], lines, edit rng),
    saved_with(["\n", "\r\n", "\r"], lines, edit rng),
  ]
  options = "-e room --worlds 1 --steps {modest_steps}"
  with_tool(() => {
    expected = run_command(options, input: plain)
    for saved in others { expect run_command(options, input: saved) == expected }
  })
}

const utf16_refusal = "robot-marker: this program is in UTF-16. Save it as UTF-8\n"

test "a right answer in UTF-16 is refused for that, and not for its first line" with scenarios {
  is_big_endian = each(false, true)
  var bytes = List<u8>()
  for char in "\u{feff}# Walk to the wall\ntake\nwhile not wall ahead\nmove\ntake\nend\n".chars {
    unit = u16(Int(char))
    if is_big_endian { bytes.put_be16(unit) } else { bytes.put_le16(unit) }
  }

  with_tool(() => {
    write_file("wide.robot", bytes)
    expected = CommandResult { exit_code: 2, stderr: utf16_refusal }
    expect run_command("-e corridor wide.robot") == expected
    expect run_command("-e corridor", input: bytes) == expected
  })
}

test "the first two bytes alone say whether a program is in UTF-16" (rest: [u8]) with scenarios {
  starts: List<List<u8>> = [[], [0xFF], [0xFE], [0xEF, 0xBB, 0xBF], ['#'], ['\n']]
  with_tool(() => {
    for first in starts {
      for second in starts {
        bytes = concat([first, second, rest])
        result = run_command("-e room --worlds 1 --steps {modest_steps}", input: bytes)
        is_refused = result == CommandResult { exit_code: 2, stderr: utf16_refusal }
        expect is_refused == (bytes.be16(0) is some(0xFFFE | 0xFEFF))
      }
    }
  })
}

test "a comment may hold the bytes that begin UTF-16" with scenarios {
  bytes = concat(["#", [0xFF, 0xFE, 0xFF], "\n", cave_source])
  with_tool(() => {
    expect run_command("--worlds 50", input: bytes).exit_code == 0
  })
}
