import random
import ./drawings { drawn, in_full }

fn mistake_in(bytes: [u8], exercise: Exercise) -> Mistake? {
  _ = parse(bytes, exercise) catch mistake { return mistake }
  none
}

test "worlds are read in order, however many blank lines are around them" {
  text = "\n{in_full(">.o#")}\n \n\u{a0}\t\n{in_full("///////#....o.<").trim_end()}"
  expect parse(text, :wild) == [drawn(">.o#"), drawn("///////#....o.<")]
}

test "a robot may be on a token, and capitals and spaces don't matter" {
  (cell, facing) = each(("^o", Direction.north), (">O", :east), ("Vo", :south), ("<o", :west))
  text = "  .\t{cell}\u{a0}O   . . . . # \n{". . . . . . . .\n".repeat(7)}"
  expect parse(text, :wild) == [World { walls: only(7), tokens: 0b110, start: 1, facing }]
}

test "line ends and a byte-order mark change neither the worlds nor a mistake's line" {
  (start, end) = (each("", "\u{feff}"), each("\n", "\r\n", "\r"))
  text = "{start}{in_full(">o")}\n{in_full("o<")}".replace("\n", end)
  expect parse(text, :room) == [drawn(">o"), drawn("o<")]
  expect mistake_in(text, :cave)?.line == 10
}

test "a blank file has no worlds" {
  expect parse(each("", "\n", " \r\n\u{2003}", "\u{feff}"), :cave).is_empty()
}

test "UTF-16 is refused with no line" {
  expect mistake_in(each([0xFF, 0xFE, '>', 0], [0xFE, 0xFF, 0, '>']), :cave)
    == Mistake { message: "this file is in UTF-16. Save it as UTF-8" }
}

test "a word that isn't a square is quoted, with its row's line" {
  word = each("X", "*", "o>", "oo", ">oo", "#o", ".o", "><", "..", "#mine")
  expect mistake_in(in_full(">o//.?").replace("?", word), :wild) == Mistake {
    line: 3,
    message: "\"{word}\" isn't a square. Put spaces between squares, and write each as "
      + ". # o ^ > v or <, or as ^o >o vo or <o for a robot on a token",
  }
}

test "only the start of a long word is quoted" {
  mistake = mistake_in("x".repeat(1000), :wild) else panic("it has to be refused")
  expect mistake.message.starts_with("\"{"x".repeat(20)}…\" isn't")
}

test "a world needs eight rows of eight, and one robot" {
  fair = in_full(">o")
  cases: List<(Text, Size, Str)> = [
    (in_full(">o/........#"), 2, "this row has 9 squares, and needs 8"),
    ("{fair}\n#", 10, "this row has 1 square, and needs 8"),
    ("\n{fair}{fair}", 2, "this world has 16 rows, and needs 8. Leave blank lines between worlds"),
    (
      fair.replace("\n", "\n\n"),
      1,
      "this world has 1 row, and needs 8. Leave blank lines only between worlds",
    ),
    (in_full(".o"), 1, "this world has no robot. Draw one as ^, >, v or <"),
    (in_full(">o//..^"), 1, "this world has a robot on A1 and another on C3. Keep just one"),
  ]
  for (text, line, message) in cases { expect mistake_in(text, :wild) == Mistake { line, message } }
}

test "a world that doesn't fit is told the exercise, the square and what to change" {
  cases: List<(Exercise, Str, Str)> = [
    (:cave, ".vo", "the robot is on B1, facing south. Draw it as > in the top left corner"),
    (:cave, ">o///...#", "the wall on D4 isn't joined to the edge. Join it or remove it"),
    (:cave, ">/.o", "move the token on B2 to a square that shares a side with a wall or the edge"),
    (:room, ">o/#", "there's a wall on A2. Remove every wall"),
    (:wild, ">#o/#", "the robot can't reach the token on C1. Open a way to it, or move it"),
    (:wild, ">", "it has no token. Draw at least one, as o"),
    (
      :corridor,
      ">/o",
      "move the token on A2 under the robot, or straight ahead before the first wall",
    ),
  ]
  for (exercise, drawing, advice) in cases {
    message = "this world doesn't fit the {exercise.name} exercise: {advice}"
    expect mistake_in("{in_full(">o")}\n{in_full(drawing)}", exercise)
      == Mistake { line: 10, message }
  }
}

test "a world's rows are checked before the whole of it, and that before the next world" {
  expect mistake_in(in_full(">>///////x"), :wild)?.line == 8
  expect mistake_in("{in_full(">o")}. . . . . . . .\n. .", :wild)?.line == 10
  expect mistake_in("{in_full(">")}\n{in_full("x")}", :wild)?.line == 1
}

test "a world is added in the form that a mentor draws, after a blank line" {
  first = "vo . # . . . . .\no . . . . . . .\n{". . . . . . . .\n".repeat(6)}"
  expect with_world([], World { ..drawn("v.#/o"), tokens: 0x101 }) == first.bytes
  expect with_world(first, drawn(">o")) == concat([first, "\n", in_full(">o")])
}

// Writes worlds as a careless mentor might, with any of the ways for a file to begin and end.
fn untidy_file(worlds: [World], edit rng: random.Rng) -> Text {
  spaces = [" ", "  ", "\t", "\u{a0}"]
  end = ["\n", "\r\n", "\r"][rng.below(3)]
  var text = if rng.chance(0.3) { "\u{feff}" } else { "" }
  for world in worlds {
    drawing = drawing_of(world).replace(" ", spaces[rng.below(4)]).replace("\n", end)
    text.add("{end}{if rng.chance(0.5) { drawing.upper_ascii() } else { drawing }}")
  }

  if rng.chance(0.5) { text = text.trim_end() }
  for _ in 0..rng.below(3) { text.add([" ", "\u{a0}", "\n", "\r\n", "\r"][rng.below(5)]) }
  text
}

test "adding a world keeps a file's bytes and its worlds, and the new one reads back last" (
  seed: u64,
  exercise: Exercise,
) {
  var rng = random.new(seed)
  count = rng.below(4)
  worlds = List.filled_by(count + 2, number => exercise.generate(seed, number))
  held = untidy_file(worlds[..count], edit rng)
  expect parse(held, exercise) == worlds[..count]

  longer = with_world(held, worlds[count])
  expect longer.starts_with(held) and parse(longer, exercise) == worlds[..count + 1]
  expect parse(with_world(longer, worlds[count + 1]), exercise) == worlds
}
