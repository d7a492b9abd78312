import ./exercise { Exercise }
import ./interpreter { Ending, Robot }
import ../test/limits { modest_steps }
import ../test/random_programs { any_program }
import ./sources { statements_of }
import ./world { Direction, World, only, shifted }

fn first_rules(source: Str) -> List<Rule> {
  compiled = code.compile(statements_of(source))
  var book = Rulebook.new(compiled)
  book.rules_at(compiled, start)
}

test "a loop that only turns is unrolled, until it comes round to where it began" {
  rules = first_rules("while wall ahead; turn right; end; move")
  expect rules.map(rule => rule.conditions.size) == [1, 1, 1, 1, 0]
  expect rules[..4].map(rule => (rule.turns, rule.steps)) == [(0, 2), (1, 4), (2, 6), (3, 8)]
  expect rules[4].next == :spin
}

test "a repeat that doesn't move needs no counter" {
  expect first_rules("repeat 3; turn left; end") == [Rule { turns: 1, steps: 6, next: :halt }]
}

test "moves that go on alike lead to one place" {
  rules = first_rules("if wall left; move; take; else; turn left; move; take; end")
  expect rules.size == 2 and rules[0].next == rules[1].next
}

test "a long path is cut where its steps would no longer fit" {
  expect first_rules("repeat 1000; end")
    == [Rule { changes: [:start(0, 937)], steps: 63, next: :stay(1) }]
}

fn turned(robot: Robot, turns: Int) -> Direction { Direction.all[(Int(robot.facing) + turns) % 4] }

fn readings_of(robot: Robot, walls: u64, rounds_left: [u32]) -> List<Bool> {
  here = only(robot.square)
  var readings = List.filled_by(4, turns => shifted(here, turned(robot, turns)) & ~walls == 0)
  for squares in [here, ~u64(0), ~here, 0] { readings.push(robot.tokens_left & squares != 0) }
  for rounds in rounds_left { readings.extend([rounds > 0, rounds >= many_rounds]) }
  readings
}

// Runs one robot by the rules.
fn by_rules(compiled: Code, world: World, max_steps: u32) -> Ending {
  var book = Rulebook.new(compiled), place: Size = start, steps: u32 = 0
  var robot = Robot.at_start(world), rounds_left = compiled.counter_widths.map(_ => u32(0))
  loop {
    readings = readings_of(robot, world.walls, rounds_left)
    choices = book.rules_at(compiled, place)
    rule = choices.first_where(candidate => {
      candidate.conditions.all(condition => readings[condition.reading] == condition.answer)
    }) else panic("no rule applies")

    steps += u32(rule.steps)
    if steps > max_steps or rule.next == :spin {
      return Ending { outcome: :out_of_steps, steps: max_steps }
    }

    robot.facing = turned(robot, rule.turns)
    if rule.takes_token { robot.tokens_left &= ~only(robot.square) }
    for change in rule.changes {
      match change {
        :start(counter, rounds) => expect replace(edit rounds_left[counter], rounds) == 0
        :spend(counter, rounds) => rounds_left[counter] -= rounds
      }
    }

    match rule.next {
      :move(next) => {
        if readings[rule.turns] { return Ending { outcome: :crashed, steps } }
        robot.square = shifted(only(robot.square), robot.facing).trailing_zeros()
        place = next
      }
      :stay(next) => place = next
      else => return Ending {
        outcome: if robot.tokens_left == 0 { :collected } else { :left_tokens },
        steps,
      }
    }
  }
}

test "a robot that follows the rules ends as it does in the plain interpreter" (
  seed: u64,
  exercise: Exercise,
  limit: u8,
) {
  sample = any_program(seed)
  trace(sample.source)
  for number in 0..8 {
    world = exercise.generate(seed, number)
    expect by_rules(code.compile(sample.statements), world, 3 * u32(limit))
      == interpreter.run(sample.statements, world, 3 * u32(limit))
  }
}

test "so it does on either side of a repeat's many rounds" {
  statements = program.parse("repeat {each(0..20)}\nif not wall ahead\nmove\nend\ntake\nend")
  for number in 0..20 {
    world = Exercise.corridor.generate(1, number)
    expect by_rules(code.compile(statements), world, modest_steps)
      == interpreter.run(statements, world, modest_steps)
  }
}
