import random
import ../test/random_programs { any_program }

test "case, spacing and comments don't matter, and blank lines are counted" {
  expect parse("# Wanjiru\r\n\r\n\tTurn   LEFT  # again\r\n")
    == [Statement { line: 3, kind: :act(:turn_left) }]
  expect parse("").is_empty()
}

test "any kind of space will do, such as the no-break spaces of a web page" {
  space = each("\u{a0}", "\u{2003}", "\u{202f}", "\u{3000}")
  source = "repeat 2\n  turn left # again\n \nend "
  expect parse(source.replace(" ", space)) == parse(source)
}

test "a program reads back as it was written" (seed: u64) {
  sample = any_program(seed)
  expect parse(sample.source) == sample.statements
}

test "each mistake is reported at its line" {
  (source, line, problem) = each(
    ("move\njump", 2, Problem.unknown_command),
    ("move 3", 1, Problem.more_after_move),
    ("turn", 1, Problem.bad_turn),
    ("if\nend", 1, Problem.unknown_question),
    ("while not not wall ahead\nend", 1, Problem.unknown_question),
    ("repeat -1\nend", 1, Problem.bad_count),
    ("repeat\nend", 1, Problem.bad_count),
    ("repeat 4294967296\nend", 1, Problem.bad_count),
    ("repeat 2\nif wall left\nend", 1, Problem.missing_end),
    ("move\nend", 2, Problem.stray_end),
    ("else", 1, Problem.stray_else),
    ("while wall left\nelse\nend", 2, Problem.stray_else),
    ("if wall left\nelse\nelse\nend", 3, Problem.stray_else),
  )
  expect (parse(source).size catch error {
    expect error == SyntaxError { line, problem }
    -1
  }) == -1
}

test "blocks nest 200 deep, and no deeper" {
  expect parse("repeat 1\n".repeat(200) + "end\n".repeat(200)).size == 1
  expect parse("repeat 1\n".repeat(201)) fails SyntaxError { line: 201, problem: :too_deep }
}

test "a damaged program is read or refused" (seed: u64, position: u16, byte: u8) {
  var bytes = copy any_program(seed).source.bytes
  bytes.insert(Int(position) % (bytes.size + 1), byte)
  source = bytes.utf8_lossy()
  _ = parse(source) catch error { expect 1 <= error.line <= source.lines().size }
}

// A model of what's refused and why, which shares nothing with the parser. It leaves out the limit
// on nesting.
fn first_mistake(lines: [Text]) -> (Int, Text)? {
  var open_blocks = List<(Int, Text)>()
  for index, line in lines {
    words = line.words().list()
    if words.is_empty() { continue }
    if mistake_in(words) is some(message) { return (index + 1, message) }

    match words[0] {
      "if" | "while" | "repeat" => open_blocks.push((index + 1, words[0]))
      "else" => {
        (opened, "if") = open_blocks.pop() else return (index + 1, "this else has no if of its own")

        open_blocks.push((opened, "else"))
      }
      "end" => if open_blocks.pop() is none {
        return (index + 1, "this end has no if, while or repeat to close")
      }
      else => {}
    }
  }

  (opened, _) = try open_blocks.last()
  (opened, "this line needs an end further down")
}

// Says what's wrong with a line, wherever it stands.
fn mistake_in(words: [Str]) -> Text? {
  match words {
    ["move" | "take" | "else" | "end"] | ["turn", "left" | "right"] => none
    ["move", ..] =>
      "move goes one square, and has nothing after it. To go further, put it inside a repeat"
    ["take", ..] => "take has nothing after it: write just take"
    ["turn", ..] => "write turn left or turn right, with nothing after it. Each is a quarter turn"
    ["else", ..] =>
      "else has a line to itself. Put what follows on the next line, and give each if its own end"
    ["end", ..] => "end has a line to itself: write just end"
    ["if" | "while", "not", ..] if is_sensor(words[2..]) => none
    ["if" | "while", ..] if is_sensor(words[1..]) => none
    ["if" | "while", ..] =>
      "ask about wall ahead, wall left, wall right, token here or tokens remain"
    ["repeat", count] if count.to_u64() is some(rounds) and rounds <= 4294967295 => none
    ["repeat", ..] => "repeat needs a whole number from 0 to 4294967295, as in: repeat 3"
    else => "this isn't a command. The commands are move, turn left, turn right, take, if, else, while, repeat and end"
  }
}

fn is_sensor(words: [Str]) -> Bool {
  words is ["wall", "ahead" | "left" | "right"] | ["token", "here"] | ["tokens", "remain"]
}

fn refusal(source: Str) -> (Int, Text)? {
  _ = parse(source) catch error { return (error.line, error.problem.message) }
  none
}

const vocabulary: List<Text> = [
  "", "move", "take", "turn", "if", "else", "while", "repeat", "end", "left", "right", "not",
  "wall", "token", "here", "3", "mvoe", "move()", "endif", "else:",
]

test "any short line is read, or refused for what's true of it, wherever it stands" {
  place = each(
    "@",
    "@\nend",
    "if wall left\n@\nend",
    "if wall left\nelse\n@\nend",
    "while wall left\n@",
    "repeat 2\nend\n@",
  )
  for first in vocabulary {
    for second in vocabulary {
      for third in vocabulary {
        source = place.replace("@", "{first} {second} {third}")
        expect refusal(source) == first_mistake(source.lines().map(line => "{line}"))
      }
    }
  }
}

test "a program with slips is refused for the first, however it's typed" (seed: u64) {
  var rng = random.new(seed), lines = any_program(seed).source.lines().map(line => "{line}")
  for _ in 0..rng.between(1, 3) {
    at = rng.below(lines.size + 1)
    if at == lines.size or rng.chance(0.3) { lines.insert(at, "") }
    word = vocabulary[rng.below(vocabulary.size)]
    lines[at] = if rng.chance(0.5) { "{lines[at]} {word}" } else { word }
  }

  typed = lines.map(line => match rng.below(4) {
    0 => line.upper_ascii()
    1 => "\t{line.replace(" ", " \u{a0}")} "
    2 => "{line}# end"
    else => line
  })

  expect refusal(typed.join("\n")) == first_mistake(lines)
}
