import ./answers { cave_answer, corridor_answer, room_answer }
import ../test/limits { modest_steps }
import ./program
import ./sources { hasty_source, statements_of }
import ../test/tried_worlds { tried_world }

// It crashes, goes round for ever or leaves tokens in some caves, and works in others.
const unreliable = "take\nif wall right\nwhile tokens remain\nend\nend\nrepeat 4\nmove\ntake\nend"

test "each world is counted once, under the plain interpreter's outcome" {
  world_count = each(1, min_part_size, 2 * min_part_size + 1)
  statements = program.parse(unreliable)
  settings = Settings { exercise: :cave, world_count, seed: 7, max_steps: modest_steps }
  marks = mark(code.compile(statements), settings)
  outcomes = List.filled_by(world_count, number => {
    interpreter.run(statements, tried_world(settings, number), modest_steps).outcome
  })

  for outcome in Outcome.all {
    expect marks.count(outcome) == outcomes.count(found => found == outcome)
    expect marks.count(outcome) > 0 or world_count == 1
  }
}

test "the last world can be marked, however many are asked for" (
  world_count: WorldCount,
  exercise: Exercise,
  seed: u64,
) {
  settings = Settings { exercise, world_count, seed, max_steps: modest_steps }
  marks = mark_part(code.compile([]), settings, :any_failure, world_count - 1, world_count)
  expect marks.simplest_failures().map(failure => failure.world)
    == [tried_world(settings, world_count - 1)]
}

test "only the last of 1,000 caves or more is replaced, at any seed and limit" (
  seed: u64,
  max_steps: StepLimit,
) {
  world_count = each(999, 1000, 1001, min_part_size + 1)
  settings = Settings { exercise: each(Exercise.all), world_count, seed, max_steps }
  for (first, end) in [(0, 10), (world_count - 10, world_count)] {
    marks = mark_part(code.compile([]), settings, :any_failure, first, end)
    expect marks.simplest.sorted_by(failed => failed.number).map(failed => failed.failure.world)
      == List.filled_by(end - first, i => tried_world(settings, first + i))
  }
}

type Guess = Int where 90 <= it <= 130

test "a wall follower is caught at any seed, if it guesses too few rounds for the last cave" (
  rounds: Guess,
  seed: u64,
) {
  set_time_limit(120s)
  source = "take;repeat {rounds};if not wall left;turn left;end;if wall ahead;turn right;"
    + "turn right;else;move;take;end;end"
  statements = statements_of(source)
  settings = Settings { exercise: :cave, world_count: 1000, seed, max_steps: default_steps }
  if interpreter.run(statements, tried_world(settings, 999), default_steps).outcome != :collected {
    expect mark(code.compile(statements), settings).count(:left_tokens) > 0
  }
}

test "the simplest failures are kept, from whichever part" {
  world_count = 2 * min_part_size + 500
  statements = program.parse(unreliable)
  settings = Settings { exercise: :cave, world_count, seed: 7, max_steps: modest_steps }
  var expected = List<(Int, u32, Size)>()
  for number in 0..world_count {
    cave = tried_world(settings, number)
    ending = interpreter.run(statements, cave, modest_steps)
    if ending.outcome != :collected {
      expected.push(((cave.walls | cave.tokens).count_ones(), ending.steps, number))
    }
  }

  marks = mark(code.compile(statements), settings)
  expect marks.simplest_failures().map(failure => failure.world)
    == expected.sorted()[..failures_kept].map(entry => tried_world(settings, entry.2))
}

test "marks are exact whether screening decides most worlds, or hardly any" {
  set_time_limit(120s)
  source = each(
    "take;while tokens remain;if wall ahead;turn right;end;move;take;end",
    "repeat 245;if wall left;take;end;end;take;repeat 2;move;take;end",
    "repeat 120;if not wall ahead;move;end;take;turn left;end",
  )
  statements = statements_of(source)
  settings = Settings {
    exercise: each(:room, :wild),
    world_count: 3200,
    seed: 3,
    max_steps: modest_steps,
  }

  var counts = [0; 4], failures = List<Failure>()
  for number in 0..settings.world_count {
    world = settings.exercise.generate(settings.seed, number)
    ending = interpreter.run(statements, world, settings.max_steps)
    counts[Int(ending.outcome)] += 1
    if Failure.of(world, ending) is some(failure) { failures.push(failure) }
  }

  marks = mark(code.compile(statements), settings)
  expect Outcome.all.all(outcome => marks.count(outcome) == counts[Int(outcome)])
  expect marks.simplest_failures()
    == failures.sorted_by(failure => failure.complexity())[..failures_kept]
}

// Each line has an example's name, an exercise, and the count of each outcome. test/run.sh expects
// the same counts from the built program, since only that uses real vector instructions.
const plain_counts: [u8] = embed "../test/plain_counts.txt"

fn example_named(name: Str) -> List<Statement> {
  match name {
    "corridor" => corridor_answer
    "room" => room_answer
    "cave" => cave_answer
    "hasty" => program.parse(hasty_source.utf8_lossy())
    else => panic("no example")
  }
}

test "the counts that the built program has to match are the plain interpreter's" {
  line = each(plain_counts.utf8_lossy().lines().map(text => "{text}"))
  fields = line.words().list()
  kind = Exercise.from_name(fields[1]) else panic("no exercise")
  statements = example_named(fields[0])
  settings = Settings { exercise: kind, world_count: 3000, seed: 1, max_steps: modest_steps }
  var counts = [0; 4]
  for number in 0..3000 {
    counts[
      Int(interpreter.run(statements, tried_world(settings, number), modest_steps).outcome)
    ] += 1
  }

  expect fields[2..].join(" ") == counts.map(count => "{count}").join(" ")
}
