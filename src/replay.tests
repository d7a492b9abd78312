import random
import ./code
import ./drawings { drawn }
import ./example
import ./exercise { Exercise }
import ./interpreter { Ending }
import ../test/limits { modest_steps }
import ./marking { Settings, default_steps }
import ../test/random_programs { Sample, any_count, any_patient_program, any_program }
import ./sources { in_lines }
import ./world { Direction, Square, World }

fn replayed(short_source: Str, drawing: Str) -> Text {
  source = in_lines(short_source)
  statements = program.parse(source)
  start = drawn(drawing)
  failure = Failure.of(start, interpreter.run(statements, start, 1000)) else panic("it has to fail")
  text(source, statements, failure)
}

test "each cause has its explanation" {
  (source, drawing, expected) = each(
    ("move;move", ">o#", "Line 2: the robot moves east from B1, and hits a wall."),
    ("move;move", ">o", "Line 2: the robot walks away from the token on B1, and never takes it."),
    ("take", ">o", "Line 1: the program ends after this, with a token still on B1."),
    ("repeat 0;end", ">o/o", "Line 1: the program ends after this, with tokens still on B1, A2."),
    ("# nothing", ">o", "The program has no commands, so the robot takes nothing."),
    (
      "while tokens remain;turn left;end",
      ">o",
      "Line 1: this loop never ends. At step 9, everything is as it was at step 1.",
    ),
    (
      "repeat 5000;end",
      ">o",
      "Line 1: the program is still going after 1,000 steps. It might end if it had more.",
    ),
  )
  expect replayed(source, drawing).lines().last() == expected
}

test "a long run and a long program are cut short, around the mistake" {
  lines = replayed("{"take;".repeat(50)}move{";take".repeat(50)}", ">#/o").lines()
  expect lines.count(line => line.ends_with("nothing here")) == 11
  expect lines.count(line => line.ends_with("| take")) == 24
  expect lines.count(line => line.trim() == "...") == 3
  expect lines.filter(line => line.starts_with("=>"))
    == ["=>   51    51  move                     CRASH", "=>   51 | move"]
}

test "a run of twelve steps is shown whole" {
  expect not replayed("repeat 12;end", ">o").contains("...")
  expect replayed("repeat 13;end", ">o").contains("...")
}

test "a comment can't send codes to the terminal" {
  expect replayed("\ttake # \u{1b}[2J", ">o").contains("1 |     take # \u{fffd}[2J\n")
}

// Reads the first picture, as a learner would.
fn pictured_world(report: Str) -> World {
  var result = World { walls: 0, tokens: 0, start: 0, facing: :north }
  for row, line in report.lines()[5..13] {
    for column in 0..8 {
      cell = line[6 + 3 * column..8 + 3 * column]
      square = 8 * row + column
      if cell.has('#') { result.walls |= only(square) }
      if cell.has('o') { result.tokens |= only(square) }
      if "^>v<".find(cell[0]) is some(way) {
        result = World { ..result, start: square, facing: Direction.all[way] }
      }
    }
  }

  result
}

test "the world that's printed is fair, and the program fails there as the text says" (
  seed: u64,
  exercise: Exercise,
) {
  sample = any_program(seed)
  world_count = Int(seed % 4) + 1
  settings = Settings { exercise, world_count, seed, max_steps: modest_steps }
  marks = marking.mark(code.compile(sample.statements), settings)
  simplest = example.simplest(sample.statements, settings, marks.simplest_failures())
  expect (simplest is none) == (marks.count(:collected) == world_count)

  failure = simplest else return
  report = text(sample.source, sample.statements, failure)
  shown = pictured_world(report)
  outcome = interpreter.run(sample.statements, shown, modest_steps).outcome
  expect exercise.allows(shown)
  expect outcome != :collected and marks.count(outcome) > 0
  expect report.lines()[0].ends_with("where it {outcome.words}.")
  expect report.lines().count(line => line.starts_with("=>") and line.contains(" | "))
    == min(sample.statements.size, 1)
}

// A room with one token can't be stripped, so the program only has to run in that one world.
test "more steps make no difference to a report, and cost nothing, once its mistake has shown" (
  seed: u64,
  token: Square,
) {
  source = "while tokens remain\n{any_program(seed).source}\nend\nrepeat 8\nmove\nend"
  statements = program.parse(source)
  room = World { ..Exercise.room.generate(seed, 0), tokens: only(token) }
  ending = interpreter.run(statements, room, modest_steps)
  early = Failure.of(room, ending) else panic("it can't pass")
  if blame.find(statements, early).cause is :too_slow | :endless_later { return }

  max_steps = u32.max_value()
  steps = if ending.outcome == :out_of_steps { max_steps } else { ending.steps }
  late = Failure.of(room, Ending { ..ending, steps }) else panic("it can't pass")
  settings = Settings { exercise: :room, world_count: 1, seed, max_steps }
  expect example.simplest(statements, settings, [late]) == late
  expect text(source, statements, late) == text(source, statements, early)
}

// Returns the report's last line, or none if the robot doesn't run out of steps.
fn verdict_on_running_out(sample: Sample, start: World, max_steps: u32) -> Text? {
  ending = interpreter.run(sample.statements, start, max_steps)
  if ending.outcome != :out_of_steps { return none }
  "{try text(sample.source, sample.statements, try Failure.of(start, ending)).lines().last()}"
}

test "at any lower limit, a loop is called endless just if the default limit would say so" (
  seed: u64,
  exercise: Exercise,
) {
  var rng = random.stream(seed, 1)
  sample = if rng.chance(0.5) { any_program(seed) } else { any_patient_program(seed) }
  start = exercise.generate(seed, 0)
  max_steps = 1 + any_count(edit rng, 13)
  verdict = verdict_on_running_out(sample, start, max_steps) else return
  by_default = verdict_on_running_out(sample, start, default_steps) else ""

  is_endless = by_default.contains("this loop never ends")
  expect verdict.ends_with("It might end if it had more.") == not is_endless
  if is_endless { expect verdict.cut(':').0 == by_default.cut(':').0 }
}
