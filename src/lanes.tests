import random
import ./answers { cave_answer, cave_source, room_answer }
import ./blame
import ./exercise { Exercise }
import ./program { Statement }
import ../test/random_programs { any_patient_program, any_program }
import ./sources { statements_of }
import ./world { Direction }

fn expect_same(statements: [Statement], worlds: [World], max_steps: u32) {
  compiled = code.compile(statements)
  endings = worlds.map(world => interpreter.run(statements, world, max_steps))
  var machine = Machine.new(compiled, max_steps)
  expect machine.endings(compiled, worlds) == endings

  // Screening may leave a lane undecided, but is never wrong. The second time, it may have
  // lookouts.
  machine = Machine.new(compiled, max_steps)
  var batch = Batch {}
  for number, world in worlds.first_items(lane_count) { batch.push(world, number) }
  for _ in 0..2 {
    outcomes = machine.screen(compiled, batch)
    for lane in 0..batch.size {
      found = Outcome.all.filter(outcome => has_lane(outcomes.lanes(outcome), lane))
      expect found
        == (if has_lane(outcomes.undecided, lane) { [] } else { [endings[lane].outcome] })
    }

    _ = machine.run(compiled, batch)
  }
}

fn mixed_worlds(seed: u64, count: Size) -> List<World> {
  List.filled_by(count, number => Exercise.all[number % 4].generate(seed, number))
}

test "random programs end as they do in the plain interpreter" (seed: u64, count: u8, limit: u8) {
  sample = any_program(seed)
  trace(sample.source)
  expect_same(sample.statements, mixed_worlds(seed, count), 3 * u32(limit))
}

test "so they do with large repeats, and many more steps" (seed: u64, limit: u16) {
  sample = any_patient_program(seed)
  trace(sample.source)
  expect_same(sample.statements, mixed_worlds(seed, 4), limit)
}

test "so they do in worlds that no exercise would make" (seed: u64, worlds: List<World>) {
  expect_same(any_program(seed).statements, worlds, 300)
}

test "three hundred fixed programs agree, and between them end in every way" {
  set_time_limit(120s)
  worlds = mixed_worlds(1, 70)
  var outcomes = Set<Outcome>()
  for seed in u64(0)..300 {
    statements = any_program(seed).statements
    expect_same(statements, worlds, 100)
    for world in worlds {
      outcomes.add(interpreter.run(statements, world, 100).outcome)
    }
  }

  expect outcomes.size == Outcome.all.size
}

test "every sensor and action agrees on every square, facing every way" {
  walls: u64 = each(0, 0x55aa_55aa_55aa_55aa, 0x1248_8421_3c00_0690)
  worlds = List.filled_by(256, i => World {
    walls,
    tokens: world.only(i / 4),
    start: i / 4,
    facing: Direction.all[i % 4],
  })

  for sensor in program.Sensor.all {
    for action in program.Action.all {
      expect_same(program.parse("{action.words}\nif {sensor.words}\ntake\nend"), worlds, 9)
    }
  }
}

test "long runs agree, whether or not the lanes are all filled" {
  answer = each(cave_answer, room_answer)
  expect_same(answer, mixed_worlds(2, each(0, 1, 64, 65, 200, 512, 513, 1024, 1025)), 1000)
}

test "they agree at every limit on the steps" {
  answer = program.parse(cave_source.utf8_lossy() + "repeat 3\nmove\nend")
  worlds = mixed_worlds(3, 40)
  for max_steps in u32(0)..80 { expect_same(answer, worlds, max_steps) }
}

test "long programs and large repeats agree" {
  padding = "turn left\n".repeat(each(58, 59, 60, 200))
  source = "repeat 300\nif wall ahead\n{padding}else\nmove\nend\nend\ntake"
  expect_same(program.parse(source), mixed_worlds(4, 8), 3000)
  expect_same(program.parse("repeat 2\nrepeat 300\nend\nend"), mixed_worlds(4, 70), 3000)
}

test "the lookouts remember at the turns that their comments give" {
  due = List.filled_by(400, turn => turn).filter(turn => is_due(turn))
  expect due.filter(turn => turn % 2 == 0) == [4, 8, 16, 32, 64, 128, 256]
  expect due.filter(turn => turn % 2 == 1) == [9, 97, 193, 385]
}

// Without the lookouts, each of these would take billions of steps.
test "an endless loop is spotted, however many steps are allowed" {
  body = each(
    "turn left",
    "if wall ahead;turn right;else;move;end",
    "repeat 9;if not wall ahead;move;end;end;turn left",
    "turn left;while wall ahead;turn right;end;move;if token here;turn right;end",
  )
  statements = statements_of("while tokens remain;{body};end")
  compiled = code.compile(statements)
  var machine = Machine.new(compiled, u32.max_value())
  for ending in machine.endings(compiled, mixed_worlds(5, 100)) {
    expect ending == Ending { outcome: :out_of_steps, steps: u32.max_value() }
  }
}

test "a robot that goes round again isn't endless if its tokens or its rounds have changed" {
  lap = "repeat 2;while not wall ahead;move;end;turn left;turn left;end"
  source = each(
    "while tokens remain;while not token here;if wall ahead;turn left;else;move;end;end;take;{lap};end",
    "while tokens remain;{lap};take;if wall ahead;turn left;turn left;else;move;end;end",
    "while tokens remain;if wall ahead;turn left;turn left;else;move;end;take;end;{lap};{lap}",
    "while tokens remain;turn left;while wall ahead;turn right;end;move;if token here;take;end;end",
    "repeat 20;if not wall ahead;move;end;turn left;end",
  )
  expect_same(statements_of(source), mixed_worlds(6, 200), 2000)
}

// Writes that many ifs, with moves among them that can't crash.
fn random_choices(seed: u64, count: Size) -> Text {
  var rng = random.new(seed), body = ""
  for _ in 0..count {
    sensor = program.Sensor.all[rng.below(5)]
    action = program.Action.all[1 + rng.below(3)]
    body.add("if {sensor.words}\n{action.words}\nend\n")
    if rng.chance(0.4) { body.add("if not wall ahead\nmove\nend\n") }
  }

  body
}

test "they agree in a program that's long enough for the robots to spread out" {
  set_time_limit(120s)
  body = random_choices(each(1, 2), 80)
  source = each("{body}move", "while tokens remain\n{body}end", "repeat 2\n{body}end")
  expect_same(program.parse(source), mixed_worlds(7, 150), 700)
}

test "the lanes spot each endless loop that the plain interpreter does, in a program of any length" (
  seed: u64,
  length: u8,
) {
  statements = program.parse("while tokens remain\n{random_choices(seed, length / 2)}end")
  worlds = mixed_worlds(seed, 32).filter(world => {
    blame.first_endless_loop(statements, world, 2000) is not none
  })

  compiled = code.compile(statements)
  var machine = Machine.new(compiled, u32.max_value())
  for ending in machine.endings(compiled, worlds) {
    expect ending == Ending { outcome: :out_of_steps, steps: u32.max_value() }
  }
}
